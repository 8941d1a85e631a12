// The runs that have given a project reads.
import locale
import extra/data_table { column }
import ../../src/bills { Bill }
import ./figures { Amount, Count, Outcome, TopUp, top_up_column }
import ./list_table { ListTable }

pub view ProjectRuns(bills: List<Bill>) {
  live columns = [
    column("run", "Run", cell_class: "wrap"),
    column("planned", "Planned"),
    top_up_column(bills.sum(bill => bill.top_up)),
    column("received", "Received"),
    column("outcome", "Outcome", has_data: false),
    column("billed", "Billed for"),
    column("amount", "Bill"),
  ]

  <ListTable rows={bills} id_of={bill => "{bill.run}"} columns={@columns} label="Runs so far">
    view cell(bill, field) {
      match field {
        "run" => {
          <a class="row-link" href="/runs/{bill.run}">"Run {bill.run}"</a>
          " " <small class="muted">{locale.moment_date(bill.recorded_at)}</small>
        }
        "planned" => <Count of={bill.planned}/>
        "top_up" => <TopUp of={bill.top_up}/>
        "received" => <Count of={bill.received}/>
        "outcome" => <Outcome planned={bill.planned} owed={bill.owed} received={bill.received}/>
        "billed" => <Count of={bill.billed}/>
        else => <Amount of={bill.amount}/>
      }
    }
  </ListTable>
}
