// What a recorded run gave each project, and who pays for it.
import locale
import extra/data_table { column }
import ../../share/billing { short_of_plan }
import ../../share/money { currency }
import ../../src/runs { RunOverview, Share, Totals }
import ./corrections { Corrections }
import ./figures {
  Amount, AmountStat, Count, Outcome, ProjectLabel, ReadsStat, TopUp, percent, top_up_column,
}
import ./list_table { ListTable }
import ./pool_settings { SettingsList }
import ./segments { Legend, Segment, SegmentBar }

pub view Recorded(run: RunOverview, totals: Totals) {
  <dl class="stats">
    <ReadsStat label="Yield" count={totals.total_reads}/>
    <AmountStat label="Cost" amount={totals.cost}/>
    <AmountStat label="Projects pay" amount={totals.projects_pay}/>
    <AmountStat label="The lab pays" amount={totals.lab_pays}/>
  </dl>
  <SettingsList settings={run.settings}/>
  <WhoPays totals={totals}/>
  <section>
    <h2>"What each project got"</h2>
    <SharesTable shares={run.shares}/>
  </section>
  if not run.corrections.is_empty() { <Corrections corrections={run.corrections}/> }
}

// The reads that the cost is divided by. The lab pays for all but the first segment.
fn priced_segments(totals: Totals) -> List<Segment> {
  surplus = totals.total_reads - totals.unassigned - totals.billed_reads
  [
    Segment { label: "Billed to projects", tone: "delivered", count: totals.billed_reads },
    Segment { label: "Beyond requests", tone: "lab", count: surplus },
    Segment { label: "Unassigned", tone: "unassigned", count: totals.unassigned },
    Segment { label: "Never produced", tone: "waiting", count: totals.missing },
  ]
}

view WhoPays(totals: Totals) {
  live priced = totals.total_reads + totals.missing
  live segments = priced_segments(totals)

  <section class="who-pays large">
    <h2>"Who pays"</h2>
    if totals.total_reads == 0 {
      <p>"This run gave no reads, so the lab pays for all of it."</p>
    } else {
      <p class="muted">
        "The cost is spread over {@priced.with_commas()} reads, at {locale.money(totals.per_million, currency)} a million. Each project pays for those that it requested and received, and the lab pays for the rest."
      </p>
      <SegmentBar label="How the run's cost is split" segments={@segments} whole={@priced}/>
      <Legend segments={@segments}/>
    }
  </section>
}

view SharesTable(shares: List<Share>) {
  live scale = shares.map(share => max(share.planned, share.received else 0)).max() else 1
  live columns = [
    column("project.number", "Project", cell_class: "wrap"),
    column("planned", "Planned"),
    top_up_column(shares.sum(share => share.top_up)),
    column("received", "Received"),
    column("outcome", "Outcome", has_data: false),
    column("chart", "Against the plan", cell_class: "wide-only", has_data: false),
    column("bill.reads", "Billed for"),
    column("bill.amount", "Bill"),
  ]

  <ListTable rows={shares} id_of={share => share.project.code} columns={@columns} label="Shares">
    view cell(share, field) {
      received = share.received else 0

      // Someone who can't see a project's bill isn't told how much of this was beyond its request.
      owed = share.bill?.owed else (received + share.short)
      match field {
        "project.number" => <ProjectLabel label={share.project}/>
        "planned" => <Count of={share.planned}/>
        "top_up" => <TopUp of={share.top_up}/>
        "received" => <Count of={received}/>
        "outcome" => <Outcome planned={share.planned} owed={owed} received={received}/>
        "chart" => <AgainstPlan
          planned={share.planned}
          owed={owed}
          received={received}
          scale={@scale}
        />
        "bill.reads" => if share.bill is some(bill) { <Count of={bill.reads}/> }
        else => if share.bill is some(bill) { <Amount of={bill.amount}/> }
      }
    }
  </ListTable>
}

// A bar of what was received, with a mark at what was planned. It only repeats the row's figures.
view AgainstPlan(planned: Int, owed: Int, received: Int, scale: Int) {
  live short = short_of_plan(planned, owed, received)

  <div class="against-plan" aria-hidden="true">
    <div class="bar">
      <span class="tone-delivered" style.width="{percent(min(received, owed), scale)}%"></span>
      <span class="tone-lab" style.width="{percent(max(0, received - owed), scale)}%"></span>
      <span class="tone-short" style.width="{percent(@short, scale)}%"></span>
    </div>
    <b style.left="{percent(planned, scale)}%"></b>
  </div>
}
