// The first screen. A researcher gets a card for each of their projects, and a technician a table
// of everyone's. Archived projects have a screen of their own.
import icons { Icon }
import extra/data_table { DataTable, FilterOption, column }
import ../../share/reads
import ../../src/account
import ../../src/next_run { NextRun }
import ../../src/progress { Status }
import ../../src/projects { Summary }
import ./figures { Count, ProjectName }
import ./layout { Shell }
import ./outlook { LabBanner, Outlook }
import ./progress_bar { ProgressBar, ProgressLegend, StatusBadge, status_label }
import ./project_forms { NewProjectDialog }

view ProjectsScreen() at "/" in Shell {
  live summaries = await Server.projects.list()
  live archived_count = await Server.projects.archived_count()
  live draft = await Server.next_run.draft(none)
  live is_technician = await Server.account.is_technician()
  var is_adding = false

  <title>"Projects"</title>
  <header>
    <h1>
      if @is_technician { "All projects" } else { "Your projects" }
    </h1>
    <div class="row">
      if @archived_count > 0 {
        <a class="button ghost" href="/projects/archived">"Archived ({@archived_count})"</a>
      }
      <button class.primary={not @is_technician} on.click={@is_adding = true}>
        <Icon name={icons.plus}/>"Request reads"
      </button>
    </div>
  </header>
  if @is_adding { <NewProjectDialog on.close={@is_adding = false}/> }
  <LabBanner draft={@draft} is_technician={@is_technician}/>
  if @summaries.is_empty() {
    <p class="empty">
      if @archived_count > 0 { "Every project is archived." } else { "No projects yet." }
      " Request some reads, and they'll be drafted into a run."
    </p>
  } else if @is_technician {
    <ProjectTable summaries={@summaries}/>
  } else {
    <div class="cards">
      for project in @summaries { <ProjectCard project={project} draft={@draft}/> }
    </div>
  }
}

// These pile up, so a researcher gets the table too, with its search.
view ArchivedScreen() at "/projects/archived" in Shell {
  live summaries = await Server.projects.list(is_archived: true)

  <title>"Archived projects"</title>
  <header>
    <hgroup>
      <h1>"Archived projects"</h1>
      <p>"These aren't in the queue. A project's researcher can restore it from its screen."</p>
    </hgroup>
  </header>
  if @summaries.is_empty() {
    <p class="empty">"No projects are archived."</p>
  } else {
    <ProjectTable summaries={@summaries} are_archived/>
  }
}

view ProjectCard(project: Summary, draft: NextRun) {
  live progress = project.progress

  <article class="card stack project">
    <header>
      <h2>
        <a href="/projects/{project.number}">
          <ProjectName code={project.code} name={project.name}/>
        </a>
      </h2>
      <StatusBadge status={project.status}/>
    </header>
    <p>
      <strong><Count of={@progress.outstanding}/></strong>
      <span class="muted">" outstanding of {reads.short(@progress.requested)} requested"</span>
    </p>
    <ProgressBar progress={@progress}/>
    <ProgressLegend progress={@progress}/>
    <Outlook draft={draft} project={project.number}/>
  </article>
}

view ProjectTable(summaries: List<Summary>, are_archived: Bool = false) {
  live statuses = Status.all
    .filter(it => it is not :archived)
    .map(it => FilterOption { value: it.name, label: status_label(it) })
  live columns = [
    column("name", "Project", cell_class: "wrap", also_shows: ["code", "grant"]),
    column("researcher", "Researcher", filter: true),
    column("status", "Status", options: if are_archived { none } else { @statuses }),
    column("bar", "Progress", cell_class: "wide-only", has_data: false),
    column("progress.requested", "Requested"),
    column("progress.delivered", "Delivered"),
    column("progress.outstanding", "Outstanding"),
  ]
  live table = data_table.table(summaries, project => project.code, @columns)

  <DataTable table={@table} label="Projects">
    view cell(project, field) {
      match field {
        "name" => <a class="row-link" href="/projects/{project.number}">
          <ProjectName code={project.code} name={project.name}/>
        </a>
        "status" => <StatusBadge status={project.status}/>
        "bar" => <ProgressBar progress={project.progress}/>
        "progress.requested" => <Count of={project.progress.requested}/>
        "progress.delivered" => <Count of={project.progress.delivered}/>
        "progress.outstanding" => <Count of={project.progress.outstanding}/>
        else => "{project.researcher}"
      }
    }
  </DataTable>
}
