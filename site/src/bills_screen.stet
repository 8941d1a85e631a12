// The bills that the user may see. The totals and the download follow the table's filters.
import icons { Icon }
import locale
import extra/data_table { DataTable, column }
import ../../src/account
import ../../src/bills { Bill }
import ./bill_moves { MoveButton, MoveDialog, Moves }
import ./figures { Amount, AmountStat, Count, ProjectName, ReadsStat }
import ./layout { Shell }
import ./spreadsheets { download_bills }

view BillsScreen() at "/bills" in Shell {
  live all_bills = await Server.bills.list()
  live is_technician = await Server.account.is_technician()

  <title>"Bills"</title>
  <h1>
    if @is_technician { "All bills" } else { "Your bills" }
  </h1>
  if @all_bills.is_empty() {
    <p class="empty">"No bills yet. A project is billed when a run's results are recorded."</p>
  } else {
    <BillTable bills={@all_bills} is_technician={@is_technician}/>
  }
}

fn id_of(bill: Bill) -> Text { "{bill.run} {bill.code}" }

view BillTable(bills: List<Bill>, is_technician: Bool) {
  live figures: List<data_table.Column> = [
    column("name", "Project", cell_class: "wrap", also_shows: ["code"]),
    column("researcher", "Researcher", filter: is_technician, hidden: not is_technician),
    column("grant", "Grant", filter: true),
    column("run", "Run", filter: true),
    column("recorded_at", "Recorded"),
    column("received", "Received", searchable: false),
    column("billed", "Billed for", searchable: false),
    column("amount", "Bill"),
  ]
  live columns = if is_technician {
    @figures + [data_table.actions_column("Move", width: 80)]
  } else {
    @figures
  }

  live table = data_table.table(bills, id_of, @columns)
  live shown = @table.matching_rows()
  var moving: Text? = none

  <dl class="stats">
    <ReadsStat label="Received" count={@shown.sum(bill => bill.received)}/>
    <ReadsStat label="Billed for" count={@shown.sum(bill => bill.billed)}/>
    <AmountStat label="Total" amount={@shown.sum(bill => bill.amount)}/>
  </dl>
  <DataTable table={@table} label="Bills">
    view cell(bill, field) {
      match field {
        "name" => <a class="project-link" href="/projects/{bill.project}">
          <ProjectName code={bill.code} name={bill.name}/>
        </a>
        "run" => <a href="/runs/{bill.run}">"Run {bill.run}"</a>
        "recorded_at" => "{locale.moment_date(bill.recorded_at)}"
        "received" => <Count of={bill.received}/>
        "billed" => <Count of={bill.billed}/>
        "amount" => <Amount of={bill.amount}/>
        "actions" => <MoveButton bill={bill} on.click={@moving = id_of(bill)}/>
        else => "{@table.cell_text(bill, field)}"
      }
    }
    view buttons() {
      <button on.click={download_bills(@shown)}><Icon name={icons.download}/>"Download"</button>
    }
  </DataTable>
  <Moves bills={@shown}/>
  if bills.first_where(bill => @moving == id_of(bill)) is some(bill) {
    <MoveDialog bill={bill} on.close={@moving = none}/>
  }
}
