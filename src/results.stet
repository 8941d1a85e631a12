// Recording what a run cost and what each project got, and correcting that later.
part proofs/results

import calls { Seen }
import fields
import server/backend { Staff, Tx, User }
import ../share/billing { Figures }
import ../share/reads { Reads }
import ./access
import ./access { Label }
import ./bills
import ./grants
import ./rules
import ./run { Change, Correction, Reason, Results, Run }
import ./runs
import ./runs { RunId }
import ./state { State }

// What the technician's figures and their preview of the bills began from. `saved` is none until
// the run is recorded. Until then a researcher who raises a request changes what's `owed`, and so
// does a correction to an earlier run at any time.
pub data Basis { run: RunId, owed: List<Reads>, saved: Figures? }

pub data SheetLine { index: Size, project: Label, planned: Int, top_up: Int }

pub SheetLine is fields.Fields

pub data Sheet {
  basis: Basis,
  times_saved: Int,
  capacity: Reads,
  has_controls: Bool,
  lines: List<SheetLine>,
}

export query sheet(user: User, db: State, number: Int) -> Sheet {
  access.check_may_record(user)
  run = runs.find(db, number)
  var lines = List<SheetLine>()
  for index, project in run.projects {
    planned = db.request_of(project).planned_in(number)
    lines.push(SheetLine {
      index,
      project: access.label(db, user, project),
      planned,
      top_up: run.settings.top_up(planned),
    })
  }

  times_saved = run.results.map(results => results.times_saved()) else 0
  Sheet {
    basis: basis_of(db, number, run),
    times_saved,
    capacity: run.capacity,
    has_controls: (run.settings.controls else 0) > 0,
    lines,
  }
}

fn basis_of(db: State, number: Int, run: Run) -> Basis {
  id = RunId(number, run)
  terms = run.results?.terms else {
    owed = run.projects.map(project => db.request_of(project).outstanding())
    return Basis { run: id, owed, saved: none }
  }

  receipts = bills.receipts_in(db, number, run)
  saved = Figures {
    cost: terms.cost,
    received: receipts.map(receipt => receipt.received),
    unassigned: terms.unassigned,
    lab_pays_missing: terms.guaranteed > 0,
  }

  Basis { run: id, owed: receipts.map(receipt => receipt.owed), saved }
}

// The invariants rule this panic out. Testing for it here lets the proofs below rely on that.
fn linked_run(db: State, number: Int) -> Run {
  run = runs.find(db, number)
  if not rules.is_linked(db, number, run) { panic("runs and requests agree") }
  run
}

spec fn others_are_unchanged(before: State, after: State, projects: [Int]) -> Bool {
  every other: Int {
    projects.has(other) or identical(after.requests.row(other), before.requests.row(other))
  }
}

spec fn has_figures(db: State, number: Int, figures: Figures) -> Bool {
  run = db.runs.row(number) else return false
  run.results?.terms == figures.terms(run.capacity)
    and figures.received.size == run.projects.size
    and every i, project in run.projects {
      db.receipt_of(project, number)?.received == figures.received[i]
    }
}

spec fn has_same_figures(before: State, after: State, number: Int) -> Bool {
  after.runs.row(number)?.results?.terms == before.runs.row(number)?.results?.terms
    and every project: Int {
      after.receipt_of(project, number)?.received == before.receipt_of(project, number)?.received
    }
}

export mutation record(_: Staff, edit db: State, edit tx: Tx, seen: Seen<Basis>, figures: Figures) {
  // What's saved is what the technician entered, each count for its own project.
  claim if succeeds { has_figures(db, seen.value.run.number, figures) }

  number = seen.value.run.number
  run = linked_run(db, number)
  if not run.is_on_machine() {
    fail calls.invalid("Run {number} has already been recorded.")
  }

  seen.check_unchanged(
    basis_of(db, number, run),
    "A request has changed, or an earlier count has. Check the bills, and save again.",
  )
  check_counts(run, figures)

  deliver(edit db, run, figures.received)
  grants.make_out(edit db, run.projects.map(project => (project, number)))
  terms = figures.terms(run.capacity)
  results = Results { terms, recorded_at: tx.now, recorded_by: tx.user_id }
  db.runs.put(number, Run { ..run, results })
}

fn deliver(edit db: State, run: Run, counts: [Reads]) {
  proved require rules.has_no_repeats(run.projects) and counts.size == run.projects.size
  claim others_are_unchanged(old db, db, run.projects)
  claim every i, project in run.projects { got_delivery(old db, db, project, counts[i]) }

  for index, project in run.projects {
    invariant others_are_unchanged(old db, db, run.projects[..index])
    invariant every i in 0..index { got_delivery(old db, db, run.projects[i], counts[i]) }

    request = db.request_of(project)
    placement = request.placement else panic("runs and requests agree")
    db.requests.put(project, request.with_delivery(placement, counts[index]))
  }
}

spec fn got_delivery(before: State, after: State, project: Int, received: Reads) -> Bool {
  (some(was), some(now)) =
    (before.requests.row(project), after.requests.row(project)) else return false
  now.is_delivered(was, received)
}

export mutation correct(
  _: Staff,
  edit db: State,
  edit tx: Tx,
  seen: Seen<Basis>,
  figures: Figures,
  reason: Reason,
) {
  claim if succeeds { has_figures(db, seen.value.run.number, figures) }

  // Every other run keeps its price, since its terms and its counts stay.
  claim fails or every other: Int {
    other == seen.value.run.number or has_same_figures(old db, db, other)
  }

  number = seen.value.run.number
  run = linked_run(db, number)
  basis = basis_of(db, number, run)
  (some(results), some(saved)) = (run.results, basis.saved)
    else fail calls.invalid("Run {number} has no results to correct yet.")
  seen.check_unchanged(basis, "Someone else has just corrected this run, or an earlier one.")
  check_counts(run, figures)

  changes = changes_between(saved, figures, run.projects)
  if changes.is_empty() {
    fail calls.invalid("These are the figures that are already saved.")
  }

  spec projects = run.projects
  correction = Correction { at: tx.now, by: tx.user_id, reason, changes }
  uncorrected = copy db
  correct_counts(edit db, number, run, saved.received, figures.received)
  prove every project: Int {
    only_count_differs(uncorrected, db, number, run.projects, project)
  }

  rebilled = rebilled_projects(uncorrected, db, number, run.projects)
  list_in_later_runs(edit db, rebilled, number, correction)
  corrections = results.corrections + [copy correction]
  terms = figures.terms(run.capacity)
  db.runs.put(number, Run { ..run, results: Results { ..results, terms, corrections } })

  // The rest shows `State.rules` that each bill which has changed is listed, and nothing else is.
  prove every project: Int { only_count_differs(old db, db, number, projects, project) }
  prove every later: Int {
    if rebilled.has(later) { rules.gains_a_correction(old db, db, later) }
  }

  prove every project: Int {
    if (old db).requests.row(project) is some(was) and db.requests.row(project) is some(now) {
      rules.is_explained(old db, db, was, now)
    }
  } by {
    changed_bills_are_explained(old db, db, number, projects, project)
  }

  prove rules.lists_the_counts(correction.changes, old db, db, number, projects)
  prove rules.lists_the_bills(correction.changes, old db, db, number, projects)
  prove is_listed_truly(old db, db, number, correction)
  prove every later, listed in rebilled { is_listed_truly(old db, db, later, correction) } by {
    later_run_is_true(old db, db, number, projects, later, listed, correction)
  }
}

fn correct_counts(edit db: State, number: Int, run: Run, saved: [Reads], counts: [Reads]) {
  proved require rules.has_no_repeats(run.projects)
  proved require saved.size == run.projects.size and counts.size == run.projects.size
  claim others_are_unchanged(old db, db, run.projects)
  claim every i, project in run.projects {
    got_correction(old db, db, number, project, saved[i], counts[i])
  }

  for index, project in run.projects {
    invariant others_are_unchanged(old db, db, run.projects[..index])
    invariant every i in 0..index {
      got_correction(old db, db, number, run.projects[i], saved[i], counts[i])
    }

    if counts[index] == saved[index] { continue }
    db.requests.put(project, db.request_of(project).with_correction(number, counts[index]))
  }
}

spec fn got_correction(
  before: State,
  after: State,
  number: Int,
  project: Int,
  saved: Reads,
  received: Reads,
) -> Bool {
  if received == saved {
    return identical(after.requests.row(project), before.requests.row(project))
  }

  (some(was), some(now)) =
    (before.requests.row(project), after.requests.row(project)) else return false
  now.is_corrected(was, number, received)
}

spec fn is_rebilled(before: State, after: State, project: Int, number: Int) -> Bool {
  (some(was), some(now)) =
    (before.requests.row(project), after.requests.row(project)) else return false
  was.billed_in(number) is not none and now.billed_in(number) != was.billed_in(number)
}

spec fn is_listed(rebilled: Map<Int, List<Int>>, run: Int, project: Int) -> Bool {
  rebilled.get(run) is some(projects) and projects.has(project)
}

// For each other run, the projects whose bills have changed now that run `number` is corrected.
fn rebilled_projects(
  before: State,
  after: State,
  number: Int,
  projects: [Int],
) -> Map<Int, List<Int>> {
  claim every later: Int {
    every project: Int {
      is_listed(result, later, project)
        == (later != number
          and projects.has(project)
          and is_rebilled(before, after, project, later))
    }
  }

  claim every _, listed in result { not listed.is_empty() }

  var rebilled = Map<Int, List<Int>>()
  for index, project in projects {
    invariant every _, listed in rebilled { not listed.is_empty() }
    invariant every later: Int {
      every other: Int {
        is_listed(rebilled, later, other)
          == (later != number
            and projects[..index].has(other)
            and is_rebilled(before, after, other, later))
      }
    }

    spec so_far = rebilled
    later_runs = after.request_of(project).rebilled_since(before.request_of(project))
    for at, later in later_runs {
      invariant every _, listed in rebilled { not listed.is_empty() }
      invariant every key: Int {
        every other: Int {
          is_listed(rebilled, key, other)
            == (is_listed(so_far, key, other)
              or (other == project and key != number and later_runs[..at].has(key)))
        }
      }

      if later != number { rebilled.get_or_insert(later, []).push(project) }
    }
  }

  rebilled
}

// Each of those runs gets the same who, when and why, with its own changes.
fn list_in_later_runs(
  edit db: State,
  rebilled: Map<Int, List<Int>>,
  number: Int,
  correction: Correction,
) {
  claim every other: Int {
    rebilled.has(other) or identical(db.runs.row(other), (old db).runs.row(other))
  }

  claim fails or every later, projects in rebilled {
    got_listing(old db, db, later, correction, projects, number)
  }

  for later, projects in rebilled {
    invariant every other: Int {
      (rebilled.has(other) and not _rest.has(other))
        or identical(db.runs.row(other), (old db).runs.row(other))
    }

    invariant every done, listed in rebilled {
      _rest.has(done) or got_listing(old db, db, done, correction, listed, number)
    }

    run = linked_run(db, later)
    results = run.results else panic("runs and requests agree")
    changes = projects.map(project => Change.rebilled(project, number))
    corrections = results.corrections + [Correction { ..correction, changes }]
    db.runs.put(later, Run { ..run, results: Results { ..results, corrections } })
  }
}

// Whether a later run has gained the same who, when and why, for these projects' bills.
spec fn got_listing(
  before: State,
  after: State,
  later: Int,
  correction: Correction,
  projects: [Int],
  number: Int,
) -> Bool {
  (some(was), some(now)) = (before.runs.row(later), after.runs.row(later)) else return false
  (some(had), some(has)) = (was.results, now.results) else return false
  added = has.corrections.last() else return false
  identical(now, Run { ..was, results: Results { ..had, corrections: has.corrections } })
    and identical(has.corrections, had.corrections + [added])
    and identical(added, Correction { ..correction, changes: added.changes })
    and (every project in projects { added.changes.has(:rebilled(project, number)) })
    and (every change in added.changes {
      change is :rebilled(project, run) and projects.has(project) and run == number
    })
    and every project in was.projects { before.receipt_of(project, later) is not none }
}

fn changes_between(was: Figures, now: Figures, projects: [Int]) -> List<Change> {
  require was.received.size == projects.size and now.received.size == projects.size
  claim every change: Change {
    result.has(change) == match change {
      :cost(from, to) => from != to and from == was.cost and to == now.cost
      :count(project, from, to) => from != to and any i in 0..projects.size {
        projects[i] == project and was.received[i] == from and now.received[i] == to
      }
      :unassigned(from, to) => from != to and from == was.unassigned and to == now.unassigned
      :lab_pays_missing(to) => to != was.lab_pays_missing and to == now.lab_pays_missing
      :rebilled(_, _) => false
    }
  }

  var changes = List<Change>()
  if was.cost != now.cost { changes.push(:cost(was.cost, now.cost)) }
  for index, project in projects {
    (old_count, new_count) = (was.received[index], now.received[index])
    if old_count != new_count { changes.push(:count(project, old_count, new_count)) }
  }

  if was.unassigned != now.unassigned { changes.push(:unassigned(was.unassigned, now.unassigned)) }
  if was.lab_pays_missing != now.lab_pays_missing {
    changes.push(:lab_pays_missing(now.lab_pays_missing))
  }

  changes
}

fn check_counts(run: Run, figures: Figures) {
  if figures.received.size != run.projects.size {
    fail calls.invalid("Enter one count for each project in the run.")
  }
}
