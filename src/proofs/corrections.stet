// What each step of a correction does, and lemmas for the proof that it's listed in each run whose
// bills it changes. None of this runs.
part of results

spec fn got_correction(
  before: State,
  after: State,
  number: Int,
  project: Int,
  saved: Reads,
  received: Reads,
) -> Bool {
  if received == saved {
    return identical(after.requests.row(project), before.requests.row(project))
  }

  (some(was), some(now)) =
    (before.requests.row(project), after.requests.row(project)) else return false
  now.is_corrected(was, number, received)
}

spec fn is_rebilled(before: State, after: State, project: Int, number: Int) -> Bool {
  (some(was), some(now)) =
    (before.requests.row(project), after.requests.row(project)) else return false
  was.billed_in(number) is not none and now.billed_in(number) != was.billed_in(number)
}

spec fn is_listed(rebilled: Map<Int, List<Int>>, run: Int, project: Int) -> Bool {
  rebilled.get(run) is some(projects) and projects.has(project)
}

// Whether `rebilled` has just those of these projects whose bills have changed, under each run but
// `number`, and has no run without one.
spec fn is_all_rebilled(
  rebilled: Map<Int, List<Int>>,
  before: State,
  after: State,
  number: Int,
  projects: [Int],
) -> Bool {
  (every _, listed in rebilled { not listed.is_empty() }) and every later: Int {
    every project: Int {
      is_listed(rebilled, later, project)
        == (later != number
          and projects.has(project)
          and is_rebilled(before, after, project, later))
    }
  }
}

// Whether a project has been listed under each of these runs but `number`, and nothing else has.
spec fn gains_project(
  was: Map<Int, List<Int>>,
  now: Map<Int, List<Int>>,
  project: Int,
  later_runs: [Int],
  number: Int,
) -> Bool {
  (every _, listed in now { not listed.is_empty() }) and every later: Int {
    every other: Int {
      is_listed(now, later, other)
        == (is_listed(was, later, other)
          or (other == project and later != number and later_runs.has(later)))
    }
  }
}

// Whether a later run has gained the same who, when and why, for these projects' bills.
spec fn got_listing(
  before: State,
  after: State,
  later: Int,
  correction: Correction,
  projects: [Int],
  number: Int,
) -> Bool {
  (some(was), some(now)) = (before.runs.row(later), after.runs.row(later)) else return false
  (some(had), some(has)) = (was.results, now.results) else return false
  added = has.corrections.last() else return false
  identical(now, Run { ..was, results: Results { ..had, corrections: has.corrections } })
    and identical(has.corrections, had.corrections + [added])
    and identical(added, Correction { ..correction, changes: added.changes })
    and (every project in projects { added.changes.has(:rebilled(project, number)) })
    and (every change in added.changes {
      change is :rebilled(project, run) and projects.has(project) and run == number
    })
    and every project in was.projects { before.receipt_of(project, later) is not none }
}

// Whether a request is as it was, or else is one of `projects` and has another count in this run.
spec fn only_count_differs(
  before: State,
  after: State,
  number: Int,
  projects: [Int],
  project: Int,
) -> Bool {
  (had, has) = (before.requests.row(project), after.requests.row(project))
  if identical(has, had) { return true }
  (some(was), some(now)) = (had, has) else return false
  received = now.delivery_in(number)?.received else return false
  projects.has(project)
    and was.delivery_in(number)?.received != received
    and now.is_corrected(was, number, received)
}

proof fn changed_bills_are_explained(
  before: State,
  after: State,
  number: Int,
  projects: [Int],
  project: Int,
) {
  require only_count_differs(before, after, number, projects, project)
  require rules.gains_a_correction(before, after, number)
  require every later: Int {
    if projects.has(project) and is_rebilled(before, after, project, later) {
      rules.gains_a_correction(before, after, later)
    }
  }

  claim if before.requests.row(project) is some(was) and after.requests.row(project) is some(now) {
    rules.is_explained(before, after, was, now)
  }
}

proof fn later_run_lists_its_bills(
  before: State,
  after: State,
  number: Int,
  projects: [Int],
  later: Int,
  members: [Int],
  changes: [Change],
) {
  require later != number
  require every project: Int { only_count_differs(before, after, number, projects, project) }
  require every project in members { before.receipt_of(project, later) is not none }
  require every change in changes {
    change is :rebilled(project, run)
      and run == number
      and is_rebilled(before, after, project, later)
  }

  require every project in projects {
    if is_rebilled(before, after, project, later) { changes.has(:rebilled(project, number)) }
  }

  claim rules.lists_the_counts(changes, before, after, later, members)
  claim rules.lists_the_bills(changes, before, after, later, members)
}

spec fn is_listed_truly(before: State, after: State, number: Int, correction: Correction) -> Bool {
  (some(was), some(now)) = (before.runs.row(number), after.runs.row(number)) else return false
  rules.is_truly_corrected(before, after, number, was, now, correction.by, correction.at)
}

proof fn later_run_is_true(
  before: State,
  after: State,
  number: Int,
  projects: [Int],
  later: Int,
  listed: [Int],
  correction: Correction,
) {
  require later != number and not listed.is_empty()
  require every project: Int { only_count_differs(before, after, number, projects, project) }
  require got_listing(before, after, later, correction, listed, number)
  require every project: Int {
    listed.has(project) == (projects.has(project) and is_rebilled(before, after, project, later))
  }

  claim is_listed_truly(before, after, later, correction)

  if after.runs.row(later) is some(run) and run.results?.corrections.last() is some(added) {
    prove every project in listed { added.changes.has(:rebilled(project, number)) }
    later_run_lists_its_bills(before, after, number, projects, later, run.projects, added.changes)
  }
}

// What `State.rules` asks of a correction to run `number`, from what its steps have done.
proof fn every_change_is_listed(
  before: State,
  after: State,
  number: Int,
  projects: [Int],
  rebilled: Map<Int, List<Int>>,
  correction: Correction,
) {
  require every project: Int { only_count_differs(before, after, number, projects, project) }
  require is_all_rebilled(rebilled, before, after, number, projects)
  require rules.gains_a_correction(before, after, number)
  require every later, listed in rebilled {
    got_listing(before, after, later, correction, listed, number)
  }

  claim every later: Int {
    if rebilled.has(later) { rules.gains_a_correction(before, after, later) }
  }

  claim every project: Int {
    if before.requests.row(project) is some(was) and after.requests.row(project) is some(now) {
      rules.is_explained(before, after, was, now)
    }
  }

  claim every later, _ in rebilled { is_listed_truly(before, after, later, correction) }

  prove every project: Int {
    if before.requests.row(project) is some(was) and after.requests.row(project) is some(now) {
      rules.is_explained(before, after, was, now)
    }
  } by {
    changed_bills_are_explained(before, after, number, projects, project)
  }

  prove every later, listed in rebilled { is_listed_truly(before, after, later, correction) } by {
    later_run_is_true(before, after, number, projects, later, listed, correction)
  }
}
