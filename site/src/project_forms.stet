// The forms with which a researcher starts a project and changes it.
import calls
import editing { Draft }
import widgets/dialog
import widgets/toasts
import ../../share/project_code { code }
import ../../share/reads
import ../../src/projects { Details, Overview }
import ./layout { Field }
import ./reads_field { ReadsField, entered }

pub view NewProjectDialog(on.close) {
  var typed_reads = ""

  <dialog.AlertDialog aria-label="Request reads" on.close={on.close()}>
    <form
      on.submit={
        number = await Server.projects.add(entered(@typed_reads), form)
        toasts.show("{code(number)} is in the queue.", kind: :success)
        on.close()
      }
    >
      <h2>"Request reads"</h2>
      <Field label="Project name" name="name" required autocomplete="off" autofocus/>
      <ReadsField label="Reads" text={edit @typed_reads} placeholder="25M" required/>
      <Field label="Grant to bill (optional)" name="grant"/>
      <label>"Notes for the technician (optional)" <textarea name="note"></textarea></label>
      <p class="muted">
        "You pay only for the reads that arrive, up to this number. You can reduce it until it's placed in a run."
      </p>
      <footer>
        <button type="button" on.click={on.close()}>"Cancel"</button>
        <button class="primary">"Join the queue"</button>
      </footer>
    </form>
  </dialog.AlertDialog>
}

pub view ResizeDialog(project: Overview, on.close) {
  live decision = calls.deciding_on(project.wanted)
  var typed_reads = reads.to_edit(project.wanted.reads)

  <dialog.AlertDialog aria-label="Change the request" on.close={on.close()}>
    <form
      on.submit={
        await Server.projects.resize(@decision.seen, entered(@typed_reads))
        on.close()
      }
    >
      <h2>"Change the request"</h2>
      <p>
        "It's now {project.wanted.reads.with_commas()} reads, and {project.summary.progress.delivered.with_commas()} have been delivered."
      </p>
      <ReadsField label="New total" text={edit @typed_reads} required autofocus/>
      <p class="muted">
        if project.was_placed {
          "It has been placed in a run, so it can only go up, and a raise can't be undone. "
        }
        "Reads that you add join the back of the queue, and the rest keep their place."
      </p>
      <footer>
        <button type="button" on.click={on.close()}>"Cancel"</button>
        <button class="primary">"Save"</button>
      </footer>
    </form>
  </dialog.AlertDialog>
}

pub view DetailsDialog(number: Int, details: Details, on.close) {
  var draft = Draft.of(details)

  <dialog.AlertDialog aria-label="Edit the details" on.close={on.close()}>
    <form
      edits={edit @draft}
      key={number}
      on.submit={
        await Server.projects.describe(number, form)
        on.close()
      }
    >
      <h2>"Edit the details"</h2>
      <Field label="Project name" value={edit @draft.name} required autofocus/>
      <Field label="Grant to bill (optional)" value={edit @draft.grant}/>
      <p class="muted">"Bills that are already out keep their grant."</p>
      <label>
        "Notes for the technician (optional)" <textarea value={edit @draft.note}></textarea>
      </label>
      <footer>
        <button type="button" on.click={on.close()}>"Cancel"</button>
        <button class="primary">"Save"</button>
      </footer>
    </form>
  </dialog.AlertDialog>
}
