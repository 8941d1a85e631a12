// What the claims about recording and correcting a run mean. None of this runs.
part of results

// Whether a run's saved terms and counts are these figures.
spec fn has_figures(db: State, number: Int, figures: Figures) -> Bool {
  run = db.runs.row(number) else return false
  run.results?.terms == figures.terms(run.capacity)
    and figures.received.size == run.projects.size
    and every i, project in run.projects {
      db.receipt_of(project, number)?.received == figures.received[i]
    }
}

spec fn has_same_figures(before: State, after: State, number: Int) -> Bool {
  after.runs.row(number)?.results?.terms == before.runs.row(number)?.results?.terms
    and every project: Int {
      after.receipt_of(project, number)?.received == before.receipt_of(project, number)?.received
    }
}

spec fn others_are_unchanged(before: State, after: State, projects: [Int]) -> Bool {
  every other: Int {
    projects.has(other) or identical(after.requests.row(other), before.requests.row(other))
  }
}

spec fn got_delivery(before: State, after: State, project: Int, received: Reads) -> Bool {
  (some(was), some(now)) =
    (before.requests.row(project), after.requests.row(project)) else return false
  now.is_delivered(was, received)
}
