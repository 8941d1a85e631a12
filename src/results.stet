// Recording what a run cost and what each project got.
import calls { Seen }
import fields
import server/backend { Staff, Tx, User }
import ../share/billing { Terms }
import ../share/money { Cost }
import ../share/reads { Reads }
import ./access
import ./access { Label }
import ./run { Results, Run }
import ./runs
import ./runs { RunId }
import ./state { State }

// What a technician enters. `received` has a count for each of the run's projects, in its order.
pub data Figures {
  cost: Cost,
  received: List<Reads>,
  unassigned: Reads = 0,
  lab_pays_missing: Bool = false,
}

// What the technician's preview of the bills was worked out from. A researcher who raises a request
// changes what's `owed`.
pub data Basis { run: RunId, owed: List<Reads> }

pub data SheetLine { index: Size, project: Label, planned: Int }

pub SheetLine is fields.Fields

pub data Sheet { basis: Basis, capacity: Reads, lines: List<SheetLine> }

export query sheet(user: User, db: State, number: Int) -> Sheet {
  access.check_may_record(user)
  run = runs.find(db, number)
  var lines = List<SheetLine>()
  for index, project in run.projects {
    planned = db.request_of(project).planned_in(number)
    lines.push(SheetLine { index, project: access.label(db, user, project), planned })
  }

  Sheet { basis: basis_of(db, number, run), capacity: run.capacity, lines }
}

fn basis_of(db: State, number: Int, run: Run) -> Basis {
  Basis {
    run: RunId { number, placed_at: run.placed_at },
    owed: run.projects.map(project => db.request_of(project).outstanding()),
  }
}

export mutation record(_: Staff, edit db: State, edit tx: Tx, seen: Seen<Basis>, figures: Figures) {
  number = seen.value.run.number
  run = runs.find(db, number)
  if not run.is_on_machine() {
    fail calls.invalid("Run {number} has already been recorded.")
  }

  seen.check_unchanged(
    basis_of(db, number, run),
    "A request has changed. Check the bills, and save again.",
  )
  check_counts(run, figures)

  for index, project in run.projects {
    request = db.request_of(project)
    placement = request.placement else panic("runs and requests agree")
    db.requests.put(project, request.with_delivery(placement, figures.received[index]))
  }

  results = Results { terms: terms_of(run, figures), recorded_at: tx.now, recorded_by: tx.user_id }
  db.runs.put(number, Run { ..run, results })
}

fn check_counts(run: Run, figures: Figures) {
  if figures.received.size != run.projects.size {
    fail calls.invalid("Enter one count for each project in the run.")
  }
}

fn terms_of(run: Run, figures: Figures) -> Terms {
  guaranteed = if figures.lab_pays_missing { run.capacity } else { 0 }
  Terms { cost: figures.cost, unassigned: figures.unassigned, guaranteed }
}
