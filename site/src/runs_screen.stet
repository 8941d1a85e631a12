// Every run, newest first.
import locale
import extra/data_table { column }
import ../../src/runs { RunSummary, Totals }
import ./figures { Amount, Count }
import ./layout { Shell }
import ./list_table { ListTable }

view RunsScreen() at "/runs" in Shell {
  live summaries = await Server.runs.list()
  live columns = [
    column("number", "Run", cell_class: "wrap"),
    column("placed_at", "Placed"),
    column("project_count", "Projects"),
    column("planned", "Planned"),
    column("totals.total_reads", "Yield"),
    column("totals.cost", "Cost"),
    column("totals.per_million", "Per million"),
    column("totals.lab_pays", "The lab pays"),
  ]

  <title>"Runs"</title>
  <h1>"Runs"</h1>
  if @summaries.is_empty() {
    <p class="empty">"No run has been placed yet."</p>
  } else {
    <ListTable rows={@summaries} id_of={run => "{run.number}"} columns={@columns} label="Runs">
      view cell(run, field) { <RunCell run={run} field={field}/> }
    </ListTable>
  }
}

view RunCell(run: RunSummary, field: Str) {
  match field {
    "number" => {
      <a class="row-link" href="/runs/{run.number}">"Run {run.number}"</a>
      " " <small class="muted">{run.name}</small>
    }
    "placed_at" => "{locale.moment_date(run.placed_at)}"
    "project_count" => "{run.project_count}"
    "planned" => <Count of={run.planned}/>
    else => if run.totals is some(totals) {
      <TotalsCell totals={totals} field={field}/>
    } else if field == "totals.total_reads" {
      <span class="badge primary">"Sequencing"</span>
    }
  }
}

view TotalsCell(totals: Totals, field: Str) {
  match field {
    "totals.total_reads" => <Count of={totals.total_reads}/>
    "totals.cost" => <Amount of={totals.cost}/>
    "totals.per_million" => if totals.total_reads > 0 { <Amount of={totals.per_million}/> }
    else => <Amount of={totals.lab_pays}/>
  }
}
