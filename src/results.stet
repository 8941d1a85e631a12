// Recording what a run cost and what each project got, and correcting that later.
import calls { Seen }
import fields
import server/backend { Staff, Tx, User }
import ../share/billing { Figures }
import ../share/reads { Reads }
import ./access
import ./access { Label }
import ./grants
import ./rules
import ./run { Change, Correction, Reason, Results, Run }
import ./runs
import ./runs { RunId }
import ./state { State }

// What the technician's figures and their preview of the bills began from. `saved` is none until
// the run is recorded. Until then a researcher who raises a request changes what's `owed`, and so
// does a correction to an earlier run at any time.
pub data Basis { run: RunId, owed: List<Reads>, saved: Figures? }

pub data SheetLine { index: Size, project: Label, planned: Int }

pub SheetLine is fields.Fields

pub data Sheet { basis: Basis, times_saved: Int, capacity: Reads, lines: List<SheetLine> }

export query sheet(user: User, db: State, number: Int) -> Sheet {
  access.check_may_record(user)
  run = runs.find(db, number)
  var lines = List<SheetLine>()
  for index, project in run.projects {
    lines.push(SheetLine {
      index,
      project: access.label(db, user, project),
      planned: db.request_of(project).planned_in(number),
    })
  }

  times_saved = run.results.map(results => results.times_saved()) else 0
  Sheet { basis: basis_of(db, number, run), times_saved, capacity: run.capacity, lines }
}

fn basis_of(db: State, number: Int, run: Run) -> Basis {
  id = RunId(number, run)
  terms = run.results?.terms else {
    owed = run.projects.map(project => db.request_of(project).outstanding())
    return Basis { run: id, owed, saved: none }
  }

  receipts = db.receipts_in(number, run)
  saved = Figures {
    cost: terms.cost,
    received: receipts.map(receipt => receipt.received),
    unassigned: terms.unassigned,
    lab_pays_missing: terms.guaranteed > 0,
  }

  Basis { run: id, owed: receipts.map(receipt => receipt.owed), saved }
}

// The invariants rule this panic out. Testing for it here lets the proofs below rely on that.
fn linked_run(db: State, number: Int) -> Run {
  run = runs.find(db, number)
  if not rules.is_linked(db, number, run) { panic("runs and requests agree") }
  run
}

spec fn others_are_unchanged(before: State, after: State, projects: [Int]) -> Bool {
  every other: Int {
    projects.has(other) or identical(after.requests.row(other), before.requests.row(other))
  }
}

spec fn has_figures(db: State, number: Int, figures: Figures) -> Bool {
  run = db.runs.row(number) else return false
  run.results?.terms == figures.terms(run.capacity)
    and figures.received.size == run.projects.size
    and every i, project in run.projects {
      db.receipt_of(project, number)?.received == figures.received[i]
    }
}

export mutation record(_: Staff, edit db: State, edit tx: Tx, seen: Seen<Basis>, figures: Figures) {
  // What's saved is what the technician entered, each count for its own project.
  claim if succeeds { has_figures(db, seen.value.run.number, figures) }

  number = seen.value.run.number
  run = linked_run(db, number)
  if not run.is_on_machine() {
    fail calls.invalid("Run {number} has already been recorded.")
  }

  seen.check_unchanged(
    basis_of(db, number, run),
    "A request has changed, or an earlier count has. Check the bills, and save again.",
  )
  check_counts(run, figures)

  deliver(edit db, run, figures.received)
  for project in run.projects { grants.make_out(edit db, project, number) }
  terms = figures.terms(run.capacity)
  results = Results { terms, recorded_at: tx.now, recorded_by: tx.user_id }
  db.runs.put(number, Run { ..run, results })
}

fn deliver(edit db: State, run: Run, counts: [Reads]) {
  proved require rules.has_no_repeats(run.projects) and counts.size == run.projects.size
  claim others_are_unchanged(old db, db, run.projects)
  claim every i, project in run.projects { got_delivery(old db, db, project, counts[i]) }

  for index, project in run.projects {
    invariant others_are_unchanged(old db, db, run.projects[..index])
    invariant every i in 0..index { got_delivery(old db, db, run.projects[i], counts[i]) }

    request = db.request_of(project)
    placement = request.placement else panic("runs and requests agree")
    db.requests.put(project, request.with_delivery(placement, counts[index]))
  }
}

spec fn got_delivery(before: State, after: State, project: Int, received: Reads) -> Bool {
  (some(was), some(now)) =
    (before.requests.row(project), after.requests.row(project)) else return false
  now.is_delivered(was, received)
}

export mutation correct(
  _: Staff,
  edit db: State,
  edit tx: Tx,
  seen: Seen<Basis>,
  figures: Figures,
  reason: Reason,
) {
  claim if succeeds { has_figures(db, seen.value.run.number, figures) }

  number = seen.value.run.number
  run = linked_run(db, number)
  basis = basis_of(db, number, run)
  (some(results), some(saved)) = (run.results, basis.saved)
    else fail calls.invalid("Run {number} has no results to correct yet.")
  seen.check_unchanged(basis, "Someone else has just corrected this run, or an earlier one.")
  check_counts(run, figures)

  changes = changes_between(saved, figures, run.projects)
  if changes.is_empty() {
    fail calls.invalid("These are the figures that are already saved.")
  }

  correction = Correction { at: tx.now, by: tx.user_id, reason, changes }
  rebilled = correct_counts(edit db, number, run, saved.received, figures.received)
  list_in_later_runs(edit db, rebilled, correction)
  corrections = results.corrections + [correction]
  terms = figures.terms(run.capacity)
  db.runs.put(number, Run { ..run, results: Results { ..results, terms, corrections } })
}

// Returns what that changes in later runs, by their numbers.
fn correct_counts(
  edit db: State,
  number: Int,
  run: Run,
  saved: [Reads],
  counts: [Reads],
) -> Map<Int, List<Change>> {
  proved require rules.has_no_repeats(run.projects)
  proved require saved.size == run.projects.size and counts.size == run.projects.size

  var rebilled = Map<Int, List<Change>>()
  for index, project in run.projects {
    if counts[index] == saved[index] { continue }
    request = db.request_of(project)
    corrected = request.with_correction(number, counts[index])
    for later in corrected.rebilled_since(request) {
      if later != number {
        rebilled.get_or_insert(later, []).push(:rebilled(project, number))
      }
    }

    db.requests.put(project, corrected)
  }

  rebilled
}

// Each of those runs gets the same who, when and why, with its own changes.
fn list_in_later_runs(edit db: State, rebilled: Map<Int, List<Change>>, correction: Correction) {
  for number, changes in rebilled {
    run = linked_run(db, number)
    results = run.results else panic("runs and requests agree")
    corrections = results.corrections + [Correction { ..correction, changes }]
    db.runs.put(number, Run { ..run, results: Results { ..results, corrections } })
  }
}

fn changes_between(was: Figures, now: Figures, projects: [Int]) -> List<Change> {
  require was.received.size == projects.size and now.received.size == projects.size
  claim every change: Change {
    result.has(change) == match change {
      :cost(from, to) => from != to and from == was.cost and to == now.cost
      :count(project, from, to) => from != to and any i in 0..projects.size {
        projects[i] == project and was.received[i] == from and now.received[i] == to
      }
      :unassigned(from, to) => from != to and from == was.unassigned and to == now.unassigned
      :lab_pays_missing(to) => to != was.lab_pays_missing and to == now.lab_pays_missing
      :rebilled(_, _) => false
    }
  }

  var changes = List<Change>()
  if was.cost != now.cost { changes.push(:cost(was.cost, now.cost)) }
  for index, project in projects {
    (old_count, new_count) = (was.received[index], now.received[index])
    if old_count != new_count { changes.push(:count(project, old_count, new_count)) }
  }

  if was.unassigned != now.unassigned { changes.push(:unassigned(was.unassigned, now.unassigned)) }
  if was.lab_pays_missing != now.lab_pays_missing {
    changes.push(:lab_pays_missing(now.lab_pays_missing))
  }

  changes
}

fn check_counts(run: Run, figures: Figures) {
  if figures.received.size != run.projects.size {
    fail calls.invalid("Enter one count for each project in the run.")
  }
}
