// One run: who is in it, and once it's recorded, what each got and pays.
import calls
import icons { Icon }
import locale
import router
import extra/data_table { column }
import widgets/dialog
import ../../src/account
import ../../src/runs { RunOverview }
import ./figures { Count, ProjectLabel, ReadsStat, TopUp, top_up_column }
import ./layout { Shell }
import ./list_table { ListTable }
import ./pool_settings { SettingsList }
import ./pool_shares { percent_of_pool, whole_pool }
import ./recorded_run { Recorded }
import ./spreadsheets { download_pool }

view RunScreen(number: Int) at "/runs/{number}" in Shell {
  live run = await Server.runs.one(number)
  live is_technician = await Server.account.is_technician()
  live summary = @run.summary

  <title>"Run {number}"</title>
  <header>
    <hgroup>
      <h1>"Run {number}"</h1>
      <p>
        if not @summary.name.is_blank() { "{@summary.name} · " }
        "Placed by {@run.placed_by} on {locale.moment_date(@summary.placed_at)}"
      </p>
    </hgroup>
    if @is_technician and @summary.totals is none {
      <div class="row">
        <TakeBackButton run={@run}/>
        <button class="ghost" on.click={download_pool(@run)}>
          <Icon name={icons.download}/>"Pool sheet"
        </button>
        <a class="button primary" href="/runs/{number}/results">"Record results"</a>
      </div>
    } else if @is_technician {
      <a class="button" href="/runs/{number}/results">"Correct results"</a>
    }
  </header>
  if @summary.totals is some(totals) {
    <Recorded run={@run} totals={totals}/>
  } else {
    <OnMachine run={@run}/>
  }
}

view OnMachine(run: RunOverview) {
  live top_ups = run.shares.sum(share => share.top_up)
  live whole = whole_pool(run)
  live columns = [
    column("project.number", "Project", cell_class: "wrap"),
    column("planned", "Planned"),
    top_up_column(@top_ups),
    column("pool", "Share of the pool", numeric: true, has_data: false),
  ]

  <p class="alert">
    "This run is on the machine. Nobody is billed until its results are recorded."
  </p>
  <dl class="stats">
    <ReadsStat label="Capacity" count={run.summary.capacity}/>
    <ReadsStat label="Planned" count={run.summary.planned}/>
    if @top_ups > 0 { <ReadsStat label="Top-ups" count={@top_ups}/> }
  </dl>
  <SettingsList settings={run.settings}/>
  <ListTable rows={run.shares} id_of={it => it.project.code} columns={@columns} label="Shares">
    view cell(share, field) {
      match field {
        "project.number" => <ProjectLabel label={share.project}/>
        "planned" => <Count of={share.planned}/>
        "top_up" => <TopUp of={share.top_up}/>
        else => "{percent_of_pool(share, @whole).to_fixed(1)}%"
      }
    }
  </ListTable>
}

view TakeBackButton(run: RunOverview) {
  live decision = calls.deciding_on(run.id)

  <button
    class="ghost"
    on.click={
      if await dialog.confirm(
        "Take back run {run.id.number}?",
        detail: "Do this only if it was never sequenced. Every project gets its place in the queue back, and its request stays locked.",
        accept: "Take it back",
        is_destructive: true,
      ) {
        await Server.runs.take_back(@decision.seen)
        router.push("/next-run")
      }
    }
  >
    "Take back"
  </button>
}
