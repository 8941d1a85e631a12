// What projects have been billed. Bills aren't saved, but are worked out from the figures that were
// recorded, so they can't disagree with those. To follow one, read from the top: a run's receipts
// are priced by share/billing.stet, and each then becomes a `Bill` for whoever may see it.
part proofs/bills

import fields
import server/backend { User }
import ../share/billing
import ../share/billing { Split }
import ../share/money { Money }
import ../share/project_code { code }
import ./access
import ./account
import ./request { Receipt }
import ./run { Run }
import ./state { State }

// ## Pricing a run

// All the reads that a run gave its projects.
pub spec fn received_in(db: State, number: Int, run: Run) -> Int {
  run.projects.sum(project => db.receipt_of(project, number)?.received else 0)
}

// Whether a project owes `amount` for a run, by its own delivery and that run's terms. It's written
// from the rules, and doesn't use share/billing.stet.
pub spec fn is_due(db: State, project: Int, number: Int, run: Run, amount: Money) -> Bool {
  (some(terms), some(receipt)) =
    (run.results?.terms, db.receipt_of(project, number)) else return false
  priced_reads = max(1, max(received_in(db, number, run) + terms.unassigned, terms.guaranteed))
  amount.units == terms.cost.units * min(receipt.owed, receipt.received) / priced_reads
}

// What a recorded run gave each of its projects, in its order.
pub fn receipts_in(db: State, number: Int, run: Run) -> List<Receipt> {
  claim result.size == run.projects.size
  claim every i, project in run.projects { db.receipt_of(project, number) == result[i] }
  claim result.sum(receipt => receipt.received) == received_in(db, number, run)

  run.projects.map(project => {
    db.request_of(project).receipt_in(number) else panic("runs and requests agree")
  })
}

// How a run's cost is split between its projects and the lab. This is none while it's on the
// machine.
pub fn split_of(db: State, number: Int, run: Run) -> Split? {
  claim (result is none) == (run.results is none)
  claim if result is some(split) and run.results is some(results) {
    split.charges.size == run.projects.size
      and (every i, project in run.projects { is_due(db, project, number, run, split.charges[i]) })
      and split.total_reads == received_in(db, number, run) + results.terms.unassigned
      and split.lab >= 0
      and split.charges.sum(charge => charge.units) + split.lab.units == results.terms.cost.units
  }

  terms = try run.results?.terms
  billing.split(terms, receipts_in(db, number, run).map(receipt => receipt.tally()))
}

// A bill's figures, without the names and the grant that not everyone may see.
pub data PricedReceipt {
  run: Int,
  recorded_at: Moment,
  project: Int,
  receipt: Receipt,
  top_up: Int,
  amount: Money,
}

// In the run's order. There are none while it's on the machine.
pub fn priced_receipts(db: State, number: Int, run: Run) -> List<PricedReceipt> {
  claim result.map(it => it.project) == if run.results is none { [] } else { run.projects }
  claim every priced in result {
    priced.run == number
      and db.receipt_of(priced.project, number) == priced.receipt
      and is_due(db, priced.project, number, run, priced.amount)
      and priced.top_up == run.settings.top_up(priced.receipt.planned)
  }

  (some(results), some(split)) = (run.results, split_of(db, number, run)) else return []
  receipts = receipts_in(db, number, run)
  List.filled_by(run.projects.size, i => PricedReceipt {
    run: number,
    recorded_at: results.recorded_at,
    project: run.projects[i],
    receipt: receipts[i],
    top_up: run.settings.top_up(receipts[i].planned),
    amount: split.charges[i],
  })
}

// ## Showing bills. A researcher gets their own, and a technician everyone's.

// A move to another grant, with the name of the technician who made it.
pub data MoveNotice { at: Moment, by: Text, reason: Text, from: Text, to: Text }

// What one run gave one project, and what that cost it.
pub data Bill {
  run: Int,
  recorded_at: Moment,
  project: Int,
  code: Text,
  name: Text,
  grant: Text,
  researcher: Text,
  planned: Int,
  top_up: Int,
  owed: Int,
  received: Int,
  billed: Int,
  amount: Money,
  moves: List<MoveNotice>,
}

pub Bill is fields.Fields

// Whether a bill's figures are those of its own project, in its own run.
spec fn is_right(db: State, bill: Bill) -> Bool {
  (some(run), some(receipt)) =
    (db.runs.row(bill.run), db.receipt_of(bill.project, bill.run)) else return false
  is_due(db, bill.project, bill.run, run, bill.amount)
    and bill.planned == receipt.planned
    and bill.owed == receipt.owed
    and bill.received == receipt.received
    and bill.billed == min(receipt.owed, receipt.received)
}

// Whether a bill shows the grant that's saved with it.
spec fn has_its_grant(db: State, user: User, bill: Bill) -> Bool {
  stored = db.grants.row((bill.project, bill.run)) else return false
  access.open(user, stored)?.grant.name == bill.grant
}

// The newest run comes first.
export query list(user: User, db: State) -> List<Bill> {
  claim succeeds and every bill in result {
    is_right(db, bill) and has_its_grant(db, user, bill) and access.may_see(db, user, bill.project)
  }

  // No bill is left out, or listed twice.
  claim succeeds
    and result.map(bill => (bill.run, bill.project))
      == db.runs.entries().reversed().flat_map(((number, run)) => billed_in(db, user, number, run))

  newest_first = db.runs.all().to_list().reversed()
  receipts = newest_first.map(((number, run)) => priced_receipts(db, number, run))
  prove every i in 0..receipts.size {
    shown(db, user, receipts[i]) == billed_in(db, user, newest_first[i].0, newest_first[i].1)
  } by {
    if newest_first[i].1.results is not none {
      keys_of_run(db, user, newest_first[i].0, newest_first[i].1.projects, receipts[i])
    }
  }

  proof keys_of_all(db, user, newest_first, receipts)
  bills_of(db, user, receipts.flatten())
}

// The run and the project of each bill that the user should get from a run.
spec fn billed_in(db: State, user: User, number: Int, run: Run) -> List<(Int, Int)> {
  if run.results is none { return [] }
  run.projects
    .filter(project => access.may_see(db, user, project))
    .map(project => (number, project))
}

spec fn shown(db: State, user: User, receipts: [PricedReceipt]) -> List<(Int, Int)> {
  receipts
    .filter(priced => access.may_see(db, user, priced.project))
    .map(priced => (priced.run, priced.project))
}

// The oldest run comes first.
export query of_project(user: User, db: State, number: Int) -> List<Bill> {
  claim succeeds == access.may_see(db, user, number)
  claim if succeeds {
    every bill in result {
      is_right(db, bill) and has_its_grant(db, user, bill) and bill.project == number
    }
  }

  _ = access.project(db, user, number)
  receipts = db.request_of(number).deliveries.map(delivery => {
    run = db.runs.get(delivery.run) else panic("runs and requests agree")
    priced_receipts(db, delivery.run, run)
  })

  prove every list in receipts {
    every priced in list { is_saved(db, priced) }
  }

  bills_of(db, user, receipts.flatten().filter(priced => priced.project == number))
}

spec fn is_saved(db: State, priced: PricedReceipt) -> Bool {
  run = db.runs.row(priced.run) else return false
  db.receipt_of(priced.project, priced.run) == priced.receipt
    and is_due(db, priced.project, priced.run, run, priced.amount)
}

// The bills for those of these receipts that the user may see.
fn bills_of(db: State, user: User, receipts: [PricedReceipt]) -> List<Bill> {
  proved require every priced in receipts { is_saved(db, priced) }
  claim every bill in result {
    is_right(db, bill)
      and has_its_grant(db, user, bill)
      and access.may_see(db, user, bill.project)
      and any priced in receipts { priced.project == bill.project }
  }

  claim result.map(bill => (bill.run, bill.project)) == shown(db, user, receipts)

  bills = receipts.map(priced => bill_for(db, user, priced))
  proof keys_of_shown(db, user, receipts, bills)
  bills.filter_map(bill => bill)
}

// This is none if the user may not see that project.
pub fn bill_for(db: State, user: User, priced: PricedReceipt) -> Bill? {
  project = try access.find_project(db, user, priced.project)
  stored =
    db.grants.get((priced.project, priced.run)) else panic("every bill is made out to a grant")
  made_out = access.open(user, stored) else panic("a bill's grant is its researcher's")
  Bill {
    run: priced.run,
    recorded_at: priced.recorded_at,
    project: project.number,
    code: code(project.number),
    name: project.description.name,
    grant: made_out.grant.name,
    researcher: account.name_of(db, project.owner_id),
    planned: priced.receipt.planned,
    top_up: priced.top_up,
    owed: priced.receipt.owed,
    received: priced.receipt.received,
    billed: priced.receipt.billed(),
    amount: priced.amount,
    moves: made_out.moves.map(it => MoveNotice {
      at: it.at,
      by: account.name_of(db, it.by),
      reason: it.reason,
      from: it.from.name,
      to: it.to.name,
    }),
  }
}
