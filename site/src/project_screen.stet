// One project: where its reads are, and what its researcher can do about them.
import calls
import router
import widgets/dialog
import ../../src/account
import ../../src/bills
import ../../src/holds
import ../../src/next_run
import ../../src/projects { Overview }
import ./bill_moves { Moves }
import ./figures { AmountStat, Count, ProjectName, ReadsStat }
import ./layout { Shell }
import ./outlook { Outlook }
import ./progress_bar { ProgressBar, ProgressLegend, StatusBadge }
import ./project_archive { ArchiveButton, ArchivedAlert }
import ./project_forms { DetailsDialog, ResizeDialog }
import ./project_hold { HoldAlert, HoldButton }
import ./project_runs { ProjectRuns }

view ProjectScreen(number: Int) at "/projects/{number}" in Shell {
  live project = await Server.projects.one(number)
  live history = await Server.bills.of_project(number)
  live hold = await Server.holds.of_project(number)
  live draft = await Server.next_run.draft(none)
  live is_technician = await Server.account.is_technician()
  live summary = @project.summary
  live progress = @summary.progress
  live is_archived = @summary.status is :archived

  <title>{@summary.name}</title>
  <header>
    <hgroup>
      <h1><ProjectName code={@summary.code} name={@summary.name}/></h1>
      <p>
        {@summary.researcher}
        if not @summary.grant.is_blank() { " · Grant: {@summary.grant}" }
      </p>
    </hgroup>
    <div class="row">
      if @is_technician and @hold is none and @progress.outstanding > 0 {
        <HoldButton number={number}/>
      }
      if @project.may_change { <OwnerButtons project={@project}/> }
    </div>
  </header>
  if @is_archived { <ArchivedAlert was_placed={@project.was_placed}/> }
  if @hold is some(notice) {
    <HoldAlert notice={notice} may_release={@is_technician} is_archived={@is_archived}/>
  }
  <dl class="stats">
    <ReadsStat label="Requested" count={@progress.requested}/>
    <ReadsStat label="Delivered" count={@progress.delivered}/>
    <ReadsStat label="Outstanding" count={@progress.outstanding}/>
    <AmountStat label="Billed" amount={@history.sum(bill => bill.amount)}/>
  </dl>
  <section class="large">
    <header><h2>"Where the reads are"</h2><StatusBadge status={@summary.status}/></header>
    <ProgressBar progress={@progress}/>
    <ProgressLegend progress={@progress}/>
    if @project.top_up > 0 {
      <p class="muted top-up">
        "It also has a top-up of "
        <Count of={@project.top_up}/>
        " on the machine, to reach that run's smallest share."
      </p>
    }
    <Outlook draft={@draft} project={number}/>
    if @project.was_placed {
      <p class="muted locked">
        "This request has been placed in a run, so it can't be reduced or withdrawn. That holds even if the run was taken back."
      </p>
    }
    if not @project.may_be_archived {
      <p class="muted">"It can be archived once it has all its reads."</p>
    }
  </section>
  if not @history.is_empty() {
    <section><h2>"Runs so far"</h2><ProjectRuns bills={@history}/></section>
  }
  <Moves bills={@history}/>
  if not @project.details.note.is_blank() {
    <section>
      <h2>"Notes for the technician"</h2>
      <p class="note">{@project.details.note}</p>
    </section>
  }
}

view OwnerButtons(project: Overview) {
  live decision = calls.deciding_on(project.wanted)
  live is_archived = project.summary.status is :archived
  var is_resizing = false
  var is_describing = false

  if not project.was_placed and not @is_archived {
    <button
      class="ghost"
      on.click={
        if await dialog.confirm(
          "Withdraw {project.summary.name}?",
          detail: "The project is deleted, and loses its place in the queue.",
          accept: "Withdraw it",
          is_destructive: true,
        ) {
          await Server.projects.withdraw(@decision.seen)
          router.push("/")
        }
      }
    >
      "Withdraw"
    </button>
  }
  if project.may_be_archived and not @is_archived { <ArchiveButton project={project}/> }
  <button class="ghost" on.click={@is_describing = true}>"Edit details"</button>
  if @is_archived {
    <button class="primary" on.click={await Server.projects.restore(project.summary.number)}>
      "Restore"
    </button>
  } else {
    <button class="primary" on.click={@is_resizing = true}>
      if project.was_placed { "Ask for more" } else { "Change request" }
    </button>
  }
  if @is_resizing {
    <ResizeDialog project={project} on.close={@is_resizing = false}/>
  }
  if @is_describing {
    <DetailsDialog
      number={project.summary.number}
      details={project.details}
      on.close={@is_describing = false}
    />
  }
}
