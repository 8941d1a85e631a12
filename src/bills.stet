// What projects have been billed. A researcher gets their own bills, and a technician everyone's.
import fields
import server/backend { User }
import ../share/money { Money }
import ../share/project_code { code }
import ./access
import ./account
import ./run { Run }
import ./state { State }

// What one run gave one project, and what that cost it.
pub data Bill {
  run: Int,
  recorded_at: Moment,
  project: Int,
  code: Text,
  name: Text,
  grant: Text,
  researcher: Text,
  planned: Int,
  owed: Int,
  received: Int,
  billed: Int,
  amount: Money,
}

pub Bill is fields.Fields

// Whether a bill's figures are those of its own project, in its own run.
spec fn is_right(db: State, bill: Bill) -> Bool {
  (some(run), some(delivery)) =
    (db.runs.row(bill.run), db.delivery_of(bill.project, bill.run)) else return false
  db.is_due(bill.project, bill.run, run, bill.amount)
    and bill.planned == delivery.planned
    and bill.owed == delivery.owed
    and bill.received == delivery.received
    and bill.billed == min(delivery.owed, delivery.received)
}

// The run and the project of each bill that the user should get from a run.
spec fn billed_in(db: State, user: User, number: Int, run: Run) -> List<(Int, Int)> {
  if run.results is none { return [] }
  run.projects
    .filter(project => access.may_see(db, user, project))
    .map(project => (number, project))
}

// The newest run comes first.
export query list(user: User, db: State) -> List<Bill> {
  claim succeeds and every bill in result {
    is_right(db, bill) and access.may_see(db, user, bill.project)
  }

  // No bill is left out, or listed twice.
  claim succeeds
    and result.map(bill => (bill.run, bill.project))
      == db.runs.entries().reversed().flat_map(((number, run)) => billed_in(db, user, number, run))

  newest_first = db.runs.all().to_list().reversed()
  var bills = List<Bill>()
  for at, (number, run) in newest_first {
    invariant bills.map(bill => (bill.run, bill.project))
      == newest_first[..at].flat_map(((key, row)) => billed_in(db, user, key, row))

    bills.append(bills_in(db, user, number, run))
  }

  bills
}

// The oldest run comes first.
export query of_project(user: User, db: State, number: Int) -> List<Bill> {
  claim succeeds == access.may_see(db, user, number)
  claim if succeeds {
    every bill in result { is_right(db, bill) and bill.project == number }
  }

  _ = access.project(db, user, number)
  db.request_of(number).deliveries.flat_map(delivery => {
    run = db.runs.get(delivery.run) else panic("runs and requests agree")
    bills_in(db, user, delivery.run, run).filter(bill => bill.project == number)
  })
}

fn bills_in(db: State, user: User, number: Int, run: Run) -> List<Bill> {
  proved require identical(db.runs.row(number), some(run))
  claim every bill in result {
    is_right(db, bill) and bill.run == number and access.may_see(db, user, bill.project)
  }

  claim result.map(bill => (bill.run, bill.project)) == billed_in(db, user, number, run)

  results = run.results else return []
  split = db.bills_for(number, run) else return []
  var bills = List<Bill>()
  for index, delivery in db.deliveries_in(number, run) {
    project = access.find_project(db, user, run.projects[index]) else continue
    bills.push(Bill {
      run: number,
      recorded_at: results.recorded_at,
      project: project.number,
      code: code(project.number),
      name: project.description.name,
      grant: project.description.grant,
      researcher: account.name_of(db, project.owner_id),
      planned: delivery.planned,
      owed: delivery.owed,
      received: delivery.received,
      billed: delivery.billed(),
      amount: split.charges[index],
    })
  }

  bills
}
