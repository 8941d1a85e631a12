// What projects have been billed. A researcher gets their own bills, and a technician everyone's.
part proofs/bills

import fields
import server/backend { User }
import ../share/money { Money }
import ../share/project_code { code }
import ./access
import ./account
import ./run { Run }
import ./state { Part, State }

// A move to another grant, with the name of the technician who made it.
pub data MoveNotice { at: Moment, by: Text, reason: Text, from: Text, to: Text }

// What one run gave one project, and what that cost it.
pub data Bill {
  run: Int,
  recorded_at: Moment,
  project: Int,
  code: Text,
  name: Text,
  grant: Text,
  researcher: Text,
  planned: Int,
  top_up: Int,
  owed: Int,
  received: Int,
  billed: Int,
  amount: Money,
  moves: List<MoveNotice>,
}

pub Bill is fields.Fields

// Whether a bill's figures are those of its own project, in its own run.
spec fn is_right(db: State, bill: Bill) -> Bool {
  (some(run), some(receipt)) =
    (db.runs.row(bill.run), db.receipt_of(bill.project, bill.run)) else return false
  db.is_due(bill.project, bill.run, run, bill.amount)
    and bill.planned == receipt.planned
    and bill.owed == receipt.owed
    and bill.received == receipt.received
    and bill.billed == min(receipt.owed, receipt.received)
}

// Whether a bill shows the grant that's saved with it.
spec fn has_its_grant(db: State, user: User, bill: Bill) -> Bool {
  stored = db.grants.row((bill.project, bill.run)) else return false
  access.open(user, stored)?.grant.name == bill.grant
}

// The newest run comes first.
export query list(user: User, db: State) -> List<Bill> {
  claim succeeds and every bill in result {
    is_right(db, bill) and has_its_grant(db, user, bill) and access.may_see(db, user, bill.project)
  }

  // No bill is left out, or listed twice.
  claim succeeds
    and result.map(bill => (bill.run, bill.project))
      == db.runs.entries().reversed().flat_map(((number, run)) => billed_in(db, user, number, run))

  newest_first = db.runs.all().to_list().reversed()
  parts = newest_first.map(((number, run)) => db.parts_of(number, run))
  prove every i in 0..parts.size {
    shown(db, user, parts[i]) == billed_in(db, user, newest_first[i].0, newest_first[i].1)
  } by {
    if newest_first[i].1.results is not none {
      keys_of_run(db, user, newest_first[i].0, newest_first[i].1.projects, parts[i])
    }
  }

  proof keys_of_all(db, user, newest_first, parts)
  bills_of(db, user, parts.flatten())
}

// The run and the project of each bill that the user should get from a run.
spec fn billed_in(db: State, user: User, number: Int, run: Run) -> List<(Int, Int)> {
  if run.results is none { return [] }
  run.projects
    .filter(project => access.may_see(db, user, project))
    .map(project => (number, project))
}

spec fn shown(db: State, user: User, parts: [Part]) -> List<(Int, Int)> {
  parts.filter(part => access.may_see(db, user, part.project)).map(part => (part.run, part.project))
}

// The oldest run comes first.
export query of_project(user: User, db: State, number: Int) -> List<Bill> {
  claim succeeds == access.may_see(db, user, number)
  claim if succeeds {
    every bill in result {
      is_right(db, bill) and has_its_grant(db, user, bill) and bill.project == number
    }
  }

  _ = access.project(db, user, number)
  parts = db.request_of(number).deliveries.map(delivery => {
    run = db.runs.get(delivery.run) else panic("runs and requests agree")
    db.parts_of(delivery.run, run)
  })

  prove every list in parts {
    every part in list { is_saved(db, part) }
  }

  bills_of(db, user, parts.flatten().filter(part => part.project == number))
}

spec fn is_saved(db: State, part: Part) -> Bool {
  run = db.runs.row(part.run) else return false
  db.receipt_of(part.project, part.run) == part.receipt
    and db.is_due(part.project, part.run, run, part.amount)
}

// The bills for those of these parts that the user may see.
fn bills_of(db: State, user: User, parts: [Part]) -> List<Bill> {
  proved require every part in parts { is_saved(db, part) }
  claim every bill in result {
    is_right(db, bill)
      and has_its_grant(db, user, bill)
      and access.may_see(db, user, bill.project)
      and any part in parts { part.project == bill.project }
  }

  claim result.map(bill => (bill.run, bill.project)) == shown(db, user, parts)

  bills = parts.map(part => bill_for(db, user, part))
  proof keys_of_shown(db, user, parts, bills)
  bills.filter_map(bill => bill)
}

// This is none if the user may not see that project.
fn bill_for(db: State, user: User, part: Part) -> Bill? {
  project = try access.find_project(db, user, part.project)
  stored = db.grants.get((part.project, part.run)) else panic("every bill is made out to a grant")
  made_out = access.open(user, stored) else panic("a bill's grant is its researcher's")
  Bill {
    run: part.run,
    recorded_at: part.recorded_at,
    project: project.number,
    code: code(project.number),
    name: project.description.name,
    grant: made_out.grant.name,
    researcher: account.name_of(db, project.owner_id),
    planned: part.receipt.planned,
    top_up: part.top_up,
    owed: part.receipt.owed,
    received: part.receipt.received,
    billed: part.receipt.billed(),
    amount: part.amount,
    moves: made_out.moves.map(it => MoveNotice {
      at: it.at,
      by: account.name_of(db, it.by),
      reason: it.reason,
      from: it.from.name,
      to: it.to.name,
    }),
  }
}
