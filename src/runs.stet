// Runs that have been placed.
import calls { Seen }
import fields
import server/backend { Staff, User }
import ../share/billing
import ../share/money { Money }
import ./access
import ./access { Label }
import ./account
import ./bills
import ./bills { PricedReceipt }
import ./pool { Settings }
import ./request { Request }
import ./rules
import ./run { Change, Run }
import ./state { State }

// What a recorded run came to. `missing` is the reads that the lab paid for and the run never gave.
pub data Totals {
  total_reads: Int,
  unassigned: Int,
  missing: Int,
  billed_reads: Int,
  cost: Money,
  per_million: Money,
  projects_pay: Money,
  lab_pays: Money,
}

pub Totals is fields.Fields

pub data RunSummary {
  key number: Int,
  name: Text,
  placed_at: Moment,
  project_count: Int,
  capacity: Int,
  planned: Int,
  totals: Totals?,
}

pub RunSummary is fields.Fields

// One project's part in a run. It has no `received` until the run is recorded, and no `bill` for
// someone who may not see the project. `short` is the shortfall that the run left it with.
pub data Share {
  project: Label,
  planned: Int,
  top_up: Int,
  received: Int? = none,
  short: Int = 0,
  bill: Charge? = none,
}

pub data Charge { owed: Int, reads: Int, amount: Money }

pub Charge is fields.Fields

pub Share is fields.Fields

// Tells a run from a later one that has its number because it was taken back.
pub data RunId { number: Int, placed_at: Moment, turn: Int = 0 }

pub fn RunId.new(number: Int, run: Run) -> RunId {
  RunId { number, placed_at: run.placed_at, turn: run.turn }
}

// A correction, with the name of the technician who made it.
pub data CorrectionNotice { at: Moment, by: Text, reason: Text, changes: List<Change> }

pub data RunOverview {
  id: RunId,
  summary: RunSummary,
  settings: Settings,
  placed_by: Text,
  shares: List<Share>,
  corrections: List<CorrectionNotice>,
}

pub fn find(db: State, number: Int) -> Run {
  db.runs.get(number)
    else fail calls.not_found("There's no run {number}. It may have been taken back.")
}

fn summarize(db: State, number: Int, run: Run) -> RunSummary {
  RunSummary {
    number,
    name: run.name,
    placed_at: run.placed_at,
    project_count: run.projects.size,
    capacity: run.capacity,
    planned: run.projects.sum(project => db.request_of(project).planned_in(number)),
    totals: totals_of(db, number, run),
  }
}

fn totals_of(db: State, number: Int, run: Run) -> Totals? {
  claim result?.cost.units == run.results?.terms.cost.units
  claim if result is some(totals) {
    totals.total_reads == bills.received_in(db, number, run) + totals.unassigned
      and totals.projects_pay.units + totals.lab_pays.units == totals.cost.units
      and totals.lab_pays >= 0
  }

  (terms, split) = (try run.results?.terms, try bills.split_of(db, number, run))
  Totals {
    total_reads: split.total_reads,
    unassigned: terms.unassigned,
    missing: max(0, terms.guaranteed - split.total_reads),
    billed_reads: bills.receipts_in(db, number, run).sum(receipt => receipt.billed()),
    cost: terms.cost,
    per_million: billing.price_per_million(terms.cost, split.priced_reads),
    projects_pay: split.charges.sum(),
    lab_pays: split.lab,
  }
}

// A share has its own project's bill, and has one just if the user may see it.
spec fn is_billed_rightly(db: State, user: User, number: Int, run: Run, share: Share) -> Bool {
  project = share.project.number
  if run.results is none or not access.may_see(db, user, project) { return share.bill is none }
  (some(bill), some(receipt)) = (share.bill, db.receipt_of(project, number)) else return false
  bills.is_due(db, project, number, run, bill.amount)
    and share.received == Int(receipt.received)
    and bill.owed == receipt.owed
    and bill.reads == min(receipt.owed, receipt.received)
}

// A share has its own project's plan, and is topped up to just the smallest share if that's more.
spec fn is_topped_up(db: State, number: Int, run: Run, share: Share) -> Bool {
  request = db.requests.row(share.project.number) else return false
  is_its_plan = if run.is_on_machine() {
    request.planned_in(number) == share.planned
  } else {
    request.receipt_in(number)?.planned == share.planned
  }

  is_its_plan
    and share.planned + share.top_up == max(share.planned, run.settings.smallest_share else 0)
}

pub fn shares_of(db: State, user: User, number: Int, run: Run) -> List<Share> {
  claim result.map(share => share.project.number) == run.projects
  claim every share in result { is_billed_rightly(db, user, number, run, share) }
  claim every share in result { is_topped_up(db, number, run, share) }

  if run.is_on_machine() {
    run.projects.map(project => planned_share(db, user, number, run, project))
  } else {
    bills.priced_receipts(db, number, run).map(priced => recorded_share(db, user, priced))
  }
}

fn planned_share(db: State, user: User, number: Int, run: Run, project: Int) -> Share {
  planned = db.request_of(project).planned_in(number)
  Share { project: access.label(db, user, project), planned, top_up: run.settings.top_up(planned) }
}

fn recorded_share(db: State, user: User, priced: PricedReceipt) -> Share {
  receipt = priced.receipt
  charge = Charge { owed: receipt.owed, reads: receipt.billed(), amount: priced.amount }
  Share {
    project: access.label(db, user, priced.project),
    planned: receipt.planned,
    top_up: priced.top_up,
    received: receipt.received,
    short: billing.short_of_plan(receipt.planned, receipt.owed, receipt.received),
    bill: if access.may_see_bills(db, user, priced.project) { charge } else { none },
  }
}

// The newest comes first.
export query list(_: User, db: State) -> List<RunSummary> {
  db.runs.all().reversed().map(row => summarize(db, row.key(), row.value()))
}

export query one(user: User, db: State, number: Int) -> RunOverview {
  claim succeeds == db.runs.has(number)
  claim if succeeds and db.runs.row(number) is some(saved) {
    result.shares.map(share => share.project.number) == saved.projects
      and every share in result.shares { is_billed_rightly(db, user, number, saved, share) }
  }

  claim if succeeds and db.runs.row(number) is some(saved) {
    result.settings == saved.settings
      and every share in result.shares { is_topped_up(db, number, saved, share) }
  }

  run = find(db, number)
  RunOverview {
    id: RunId(number, run),
    summary: summarize(db, number, run),
    settings: run.settings,
    placed_by: account.name_of(db, run.placed_by),
    shares: shares_of(db, user, number, run),
    corrections: (run.results?.corrections else []).map(it => {
      CorrectionNotice {
        at: it.at,
        by: account.name_of(db, it.by),
        reason: it.reason,
        changes: it.changes,
      }
    }),
  }
}

// For a run that was placed by mistake, or never started. Everyone gets their old place back, and
// their requests stay locked.
export mutation take_back(_: Staff, edit db: State, seen: Seen<RunId>) {
  number = seen.value.number
  run = find(db, number)
  seen.check_unchanged(RunId(number, run))
  if not run.is_on_machine() {
    fail calls.invalid("Run {number} has been recorded, so it can't be taken back.")
  }

  for project in run.projects {
    invariant rules.only_placements_differ(old db, db)

    request = db.request_of(project)
    if request.placement is none { panic("runs and requests agree") }
    db.requests.put(project, Request { ..request, placement: none, was_taken_back: true })
  }

  db.runs.remove(number)
}
