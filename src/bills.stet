// What projects have been billed. A researcher gets their own bills, and a technician everyone's.
import fields
import server/backend { User }
import ../share/money { Money }
import ../share/project_code { code }
import ./access
import ./account
import ./run { Run }
import ./state { State }

// What one run gave one project, and what that cost it.
pub data Bill {
  run: Int,
  recorded_at: Moment,
  project: Int,
  code: Text,
  name: Text,
  grant: Text,
  researcher: Text,
  planned: Int,
  owed: Int,
  received: Int,
  billed: Int,
  amount: Money,
}

pub Bill is fields.Fields

// The newest run comes first.
export query list(user: User, db: State) -> List<Bill> {
  db.runs.all().reversed().to_list().flat_map(((number, run)) => bills_in(db, user, number, run))
}

// The oldest run comes first.
export query of_project(user: User, db: State, number: Int) -> List<Bill> {
  _ = access.project(db, user, number)
  db.request_of(number).deliveries.flat_map(delivery => {
    run = db.runs.get(delivery.run) else panic("runs and requests agree")
    bills_in(db, user, delivery.run, run).filter(bill => bill.project == number)
  })
}

fn bills_in(db: State, user: User, number: Int, run: Run) -> List<Bill> {
  results = run.results else return []
  split = db.bills_for(number, run) else return []
  var bills = List<Bill>()
  for index, delivery in db.deliveries_in(number, run) {
    project = access.find_project(db, user, run.projects[index]) else continue
    bills.push(Bill {
      run: number,
      recorded_at: results.recorded_at,
      project: project.number,
      code: code(project.number),
      name: project.description.name,
      grant: project.description.grant,
      researcher: account.name_of(db, project.owner_id),
      planned: delivery.planned,
      owed: delivery.owed,
      received: delivery.received,
      billed: delivery.billed(),
      amount: split.charges[index],
    })
  }

  bills
}
