// The results form's sheet, and recording what a run cost and what each project got.
part corrections, proofs/corrections, proofs/results

import calls { Seen }
import fields
import server/backend { Staff, Tx, User }
import ../share/billing { Figures }
import ../share/reads { Reads }
import ./access
import ./access { Label }
import ./bills
import ./grants
import ./rules
import ./run { Change, Correction, Reason, Results, Run }
import ./runs
import ./runs { RunId }
import ./state { State }

// What the technician's figures and their preview of the bills began from. `saved` is none until
// the run is recorded. Until then a researcher who raises a request changes what's `owed`, and so
// does a correction to an earlier run at any time.
pub data Basis { run: RunId, owed: List<Reads>, saved: Figures? }

pub data SheetLine { index: Size, project: Label, planned: Int, top_up: Int }

pub SheetLine is fields.Fields

pub data Sheet {
  basis: Basis,
  times_saved: Int,
  capacity: Reads,
  has_controls: Bool,
  lines: List<SheetLine>,
}

export query sheet(user: User, db: State, number: Int) -> Sheet {
  access.check_may_record(user)
  run = runs.find(db, number)
  var lines = List<SheetLine>()
  for index, project in run.projects {
    planned = db.request_of(project).planned_in(number)
    lines.push(SheetLine {
      index,
      project: access.label(db, user, project),
      planned,
      top_up: run.settings.top_up(planned),
    })
  }

  times_saved = run.results.map(results => results.times_saved()) else 0
  Sheet {
    basis: basis_of(db, number, run),
    times_saved,
    capacity: run.capacity,
    has_controls: (run.settings.controls else 0) > 0,
    lines,
  }
}

fn basis_of(db: State, number: Int, run: Run) -> Basis {
  id = RunId(number, run)
  terms = run.results?.terms else {
    owed = run.projects.map(project => db.request_of(project).outstanding())
    return Basis { run: id, owed, saved: none }
  }

  receipts = bills.receipts_in(db, number, run)
  saved = Figures {
    cost: terms.cost,
    received: receipts.map(receipt => receipt.received),
    unassigned: terms.unassigned,
    lab_pays_missing: terms.guaranteed > 0,
  }

  Basis { run: id, owed: receipts.map(receipt => receipt.owed), saved }
}

// The invariants rule this panic out. Testing for it here lets the proofs below rely on that.
fn linked_run(db: State, number: Int) -> Run {
  run = runs.find(db, number)
  if not rules.is_linked(db, number, run) { panic("runs and requests agree") }
  run
}

export mutation record(_: Staff, edit db: State, edit tx: Tx, seen: Seen<Basis>, figures: Figures) {
  // What's saved is what the technician entered, each count for its own project.
  claim if succeeds { has_figures(db, seen.value.run.number, figures) }

  number = seen.value.run.number
  run = linked_run(db, number)
  if not run.is_on_machine() {
    fail calls.invalid("Run {number} has already been recorded.")
  }

  seen.check_unchanged(
    basis_of(db, number, run),
    "A request has changed, or an earlier count has. Check the bills, and save again.",
  )
  check_counts(run, figures)

  deliver(edit db, run, figures.received)
  grants.make_out(edit db, run.projects.map(project => (project, number)))
  terms = figures.terms(run.capacity)
  results = Results { terms, recorded_at: tx.now, recorded_by: tx.user_id }
  db.runs.put(number, Run { ..run, results })
}

fn deliver(edit db: State, run: Run, counts: [Reads]) {
  proved require rules.has_no_repeats(run.projects) and counts.size == run.projects.size
  claim others_are_unchanged(old db, db, run.projects)
  claim every i, project in run.projects { got_delivery(old db, db, project, counts[i]) }

  for index, project in run.projects {
    invariant others_are_unchanged(old db, db, run.projects[..index])
    invariant every i in 0..index { got_delivery(old db, db, run.projects[i], counts[i]) }

    request = db.request_of(project)
    placement = request.placement else panic("runs and requests agree")
    db.requests.put(project, request.with_delivery(placement, counts[index]))
  }
}

fn check_counts(run: Run, figures: Figures) {
  if figures.received.size != run.projects.size {
    fail calls.invalid("Enter one count for each project in the run.")
  }
}
