// The forms with which a researcher starts a project and changes it.
import widgets/dialog
import widgets/toasts
import ../../share/project_code { code }
import ../../src/projects { Details }
import ./layout { Field }
import ./reads_field { ReadsField, entered }

pub view NewProjectDialog(on.close) {
  var typed_reads = ""

  <dialog.AlertDialog aria-label="Request reads" on.close={on.close()}>
    <form
      on.submit={
        number = await Server.projects.add(entered(@typed_reads), form)
        toasts.show("{code(number)} is in the queue.", kind: :success)
        on.close()
      }
    >
      <h2>"Request reads"</h2>
      <Field label="Project name" name="name" required autocomplete="off" autofocus/>
      <ReadsField label="Reads" text={edit @typed_reads} placeholder="25M" required/>
      <Field label="Grant to bill (optional)" name="grant"/>
      <label>"Notes for the technician (optional)" <textarea name="note"></textarea></label>
      <p class="muted">
        "You pay only for the reads that arrive, up to this number. You can reduce it until it's placed in a run."
      </p>
      <footer>
        <button type="button" on.click={on.close()}>"Cancel"</button>
        <button class="primary">"Join the queue"</button>
      </footer>
    </form>
  </dialog.AlertDialog>
}
