// The queue, and how much of it fits in the next run.
import locale
import extra/data_table { column }
import ../../share/reads
import ../../src/account
import ../../src/next_run { Line }
import ../../src/queue { Place }
import ./figures { Count, ProjectLabel, ReadsStat, TopUp, top_up_column }
import ./flow_cell { FlowCell }
import ./layout { Shell }
import ./list_table { ListTable }
import ./place_dialog { PlaceDialog }
import ./pool_settings { SettingField, SettingsList, choices, unreadable }
import ./reads_field { ReadsField, hint, parse_some }

// The parameters are what a technician has typed for the run's capacity and its settings.
view NextRunScreen(
  edit size: Text = "",
  edit controls: Text = "",
  edit smallest: Text = "",
  edit fair: Text = "",
) at "/next-run" in Shell {
  live draft = await Server.next_run.draft(parse_some(@size), choices(@controls, @smallest, @fair))
  live is_technician = await Server.account.is_technician()
  live planned = @draft.lines.sum(line => line.planned)
  live left_over = @draft.lines.sum(line => line.reads) - @planned
  live settings = @draft.plan.settings
  live is_size_wrong = not @size.is_blank() and parse_some(@size) is none
  live mistake: Text? = if @is_size_wrong {
    hint
  } else {
    unreadable(@controls, @smallest, @fair) else @draft.refusal
  }

  var is_placing = false

  <title>"Next run"</title>
  <header>
    <hgroup>
      <h1>"Draft of run {@draft.plan.number}"</h1>
      <p>
        "Shortfalls go first, oldest first. Then requests, in the order that they were made."
        if @settings.fair_share is not none { " Those beyond a project's fair share go last." }
      </p>
    </hgroup>
    if @is_technician and @draft.on_machine is none and not @draft.lines.is_empty() {
      <button class="primary" disabled={@mistake is not none} on.click={@is_placing = true}>
        "Place this run"
      </button>
    }
  </header>
  if @is_placing {
    <PlaceDialog plan={@draft.plan} on.close={@is_placing = false}/>
  }
  if @draft.on_machine is some(number) {
    <p class="alert">
      <span>
        <a href="/runs/{number}">"Run {number}"</a>
        " is on the machine. Any shortfalls from it will join this draft, ahead of the requests."
      </span>
    </p>
  }
  if @is_technician {
    <div class="columns draft-fields">
      <ReadsField
        label="Reads that this run should give"
        text={edit @size}
        placeholder={reads.to_edit(@draft.plan.capacity)}
      />
      <SettingField label="Controls" text={edit @controls} drafted={@settings.controls}/>
      <SettingField
        label="Smallest share"
        text={edit @smallest}
        drafted={@settings.smallest_share}
      />
      <SettingField label="Fair share" text={edit @fair} drafted={@settings.fair_share}/>
    </div>
  }
  if @mistake is some(message) { <p class="alert warning" role="status">{message}</p> }
  <dl class="stats">
    <ReadsStat label="Capacity" count={@draft.plan.capacity}/>
    <ReadsStat label="Drafted" count={@planned}/>
    <ReadsStat label="Left for later" count={@left_over}/>
  </dl>
  <SettingsList settings={@settings}/>
  if @draft.lines.is_empty() {
    <p class="empty">"Nobody is waiting for reads."</p>
  } else {
    if @draft.refusal is none {
      <FlowCell
        lines={@draft.lines}
        capacity={@draft.plan.capacity}
        controls={@settings.controls else 0}
      />
    }
    <QueueTable lines={@draft.lines}/>
  }
  if not @draft.held.is_empty() {
    <section>
      <h2>"On hold"</h2>
      <p class="muted">
        "These are left out until a technician releases them. They keep their place."
      </p>
      <ul class="list held">
        for label in @draft.held key label.number {
          <li><div><ProjectLabel label={label}/></div></li>
        }
      </ul>
    </section>
  }
}

// It can't be sorted, since its order is the point.
view QueueTable(lines: List<Line>) {
  live columns = [
    column("project.code", "Project", sortable: false, cell_class: "wrap"),
    column("why", "Place in the queue", has_data: false),
    column("reads", "Waiting for", sortable: false),
    column("planned", "In this run", sortable: false),
    top_up_column(lines.sum(line => line.top_up), sortable: false),
  ]

  <ListTable rows={lines} id_of={line => "{line.position}"} columns={@columns} label="Queue">
    view cell(line, field) {
      match field {
        "project.code" => <ProjectLabel label={line.project}/>
        "why" => {
          <PlaceInQueue position={line.position} place={line.place}/>
          if line.behind > 0 and line.planned < line.reads {
            " " <span class="badge">"Cut by the fair share"</span>
          }
        }
        "top_up" => <TopUp of={line.top_up}/>
        "reads" => <Count of={line.reads}/>
        else => <Fit line={line}/>
      }
    }
  </ListTable>
}

view PlaceInQueue(position: Int, place: Place) {
  <span class="position">"{position}."</span>" "
  match place {
    :shortfall(run) => <span class="badge warning">"Shortfall from run {run}"</span>
    :requested(stamp) => "Requested {locale.moment_date(stamp.at)}"
  }
}

view Fit(line: Line) {
  if line.planned == 0 {
    <span class="muted left-out">"Doesn't fit"</span>
  } else {
    if line.planned < line.reads { <span class="muted">"Only "</span> }
    <strong><Count of={line.planned}/></strong>
  }
}
