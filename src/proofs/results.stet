// Lemmas for the proofs that a correction is listed in each run whose bills it changes.
part of results

// Whether a request is as it was, or else is one of `projects` and has another count in this run.
spec fn only_count_differs(
  before: State,
  after: State,
  number: Int,
  projects: [Int],
  project: Int,
) -> Bool {
  (had, has) = (before.requests.row(project), after.requests.row(project))
  if identical(has, had) { return true }
  (some(was), some(now)) = (had, has) else return false
  received = now.delivery_in(number)?.received else return false
  projects.has(project)
    and was.delivery_in(number)?.received != received
    and now.is_corrected(was, number, received)
}

proof fn changed_bills_are_explained(
  before: State,
  after: State,
  number: Int,
  projects: [Int],
  project: Int,
) {
  require only_count_differs(before, after, number, projects, project)
  require rules.gains_a_correction(before, after, number)
  require every later: Int {
    if projects.has(project) and is_rebilled(before, after, project, later) {
      rules.gains_a_correction(before, after, later)
    }
  }

  claim if before.requests.row(project) is some(was) and after.requests.row(project) is some(now) {
    rules.is_explained(before, after, was, now)
  }
}

proof fn later_run_lists_its_bills(
  before: State,
  after: State,
  number: Int,
  projects: [Int],
  later: Int,
  members: [Int],
  changes: [Change],
) {
  require later != number
  require every project: Int { only_count_differs(before, after, number, projects, project) }
  require every project in members { before.receipt_of(project, later) is not none }
  require every change in changes {
    change is :rebilled(project, run)
      and run == number
      and is_rebilled(before, after, project, later)
  }

  require every project in projects {
    if is_rebilled(before, after, project, later) { changes.has(:rebilled(project, number)) }
  }

  claim rules.lists_the_counts(changes, before, after, later, members)
  claim rules.lists_the_bills(changes, before, after, later, members)
}

spec fn is_listed_truly(before: State, after: State, number: Int, correction: Correction) -> Bool {
  (some(was), some(now)) = (before.runs.row(number), after.runs.row(number)) else return false
  rules.is_truly_corrected(before, after, number, was, now, correction.by, correction.at)
}

proof fn later_run_is_true(
  before: State,
  after: State,
  number: Int,
  projects: [Int],
  later: Int,
  listed: [Int],
  correction: Correction,
) {
  require later != number and not listed.is_empty()
  require every project: Int { only_count_differs(before, after, number, projects, project) }
  require got_listing(before, after, later, correction, listed, number)
  require every project: Int {
    listed.has(project) == (projects.has(project) and is_rebilled(before, after, project, later))
  }

  claim is_listed_truly(before, after, later, correction)

  if after.runs.row(later) is some(run) and run.results?.corrections.last() is some(added) {
    prove every project in listed { added.changes.has(:rebilled(project, number)) }
    later_run_lists_its_bills(before, after, number, projects, later, run.projects, added.changes)
  }
}
