// Runs that have been placed.
import calls { Seen }
import fields
import server/backend { Staff, User }
import ./access
import ./access { Label }
import ./account
import ./request { Request }
import ./run { Run }
import ./state { State }

pub data RunSummary {
  key number: Int,
  name: Text,
  placed_at: Moment,
  project_count: Int,
  capacity: Int,
  planned: Int,
}

pub RunSummary is fields.Fields

// One project's part in a run.
pub data Share { project: Label, planned: Int }

pub Share is fields.Fields

// Tells a run from a later one that has its number because it was taken back.
pub data RunId { number: Int, placed_at: Moment }

pub data RunReport { id: RunId, summary: RunSummary, placed_by: Text, shares: List<Share> }

pub fn find(db: State, number: Int) -> Run {
  db.runs.get(number)
    else fail calls.not_found("There's no run {number}. It may have been taken back.")
}

fn summarize(db: State, number: Int, run: Run) -> RunSummary {
  RunSummary {
    number,
    name: run.name,
    placed_at: run.placed_at,
    project_count: run.projects.size,
    capacity: run.capacity,
    planned: run.projects.sum(project => db.request_of(project).planned_in(number)),
  }
}

// The newest comes first.
export query list(_: User, db: State) -> List<RunSummary> {
  db.runs.all().reversed().map(row => summarize(db, row.key(), row.value()))
}

export query one(user: User, db: State, number: Int) -> RunReport {
  run = find(db, number)
  RunReport {
    id: RunId { number, placed_at: run.placed_at },
    summary: summarize(db, number, run),
    placed_by: account.name_of(db, run.placed_by),
    shares: run.projects.map(project => Share {
      project: access.label(db, user, project),
      planned: db.request_of(project).planned_in(number),
    }),
  }
}

// For a run that was placed by mistake, or never started. Everyone gets their old place back.
export mutation take_back(_: Staff, edit db: State, seen: Seen<RunId>) {
  number = seen.value.number
  run = find(db, number)
  seen.check_unchanged(RunId { number, placed_at: run.placed_at })
  if not run.is_on_machine() {
    fail calls.invalid("Run {number} has been recorded, so it can't be taken back.")
  }

  for project in run.projects {
    db.requests.put(project, Request { ..db.request_of(project), placement: none })
  }

  db.runs.remove(number)
}
