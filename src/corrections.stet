// Correcting a recorded run. This is a part of results.stet, since the page calls it as
// `results.correct`.
part of results

export mutation correct(
  _: Staff,
  edit db: State,
  edit tx: Tx,
  seen: Seen<Basis>,
  figures: Figures,
  reason: Reason,
) {
  claim if succeeds { has_figures(db, seen.value.run.number, figures) }

  // Every other run keeps its price, since its terms and its counts stay.
  claim fails or every other: Int {
    other == seen.value.run.number or has_same_figures(old db, db, other)
  }

  number = seen.value.run.number
  run = linked_run(db, number)
  basis = basis_of(db, number, run)
  (some(results), some(saved)) = (run.results, basis.saved)
    else fail calls.invalid("Run {number} has no results to correct yet.")
  seen.check_unchanged(basis, "Someone else has just corrected this run, or an earlier one.")
  check_counts(run, figures)

  changes = changes_between(saved, figures, run.projects)
  if changes.is_empty() {
    fail calls.invalid("These are the figures that are already saved.")
  }

  // A correction saves the counts, is listed in any later runs whose bills those change, and then
  // saves this run's terms. The bills and the queue follow from that.
  spec projects = run.projects
  uncorrected = copy db
  correction = Correction { at: tx.now, by: tx.user_id, reason, changes }
  correct_counts(edit db, number, run, saved.received, figures.received)
  rebilled = rebilled_projects(uncorrected, db, number, run.projects)
  list_in_later_runs(edit db, rebilled, number, correction)
  corrections = results.corrections + [copy correction]
  terms = figures.terms(run.capacity)
  db.runs.put(number, Run { ..run, results: Results { ..results, terms, corrections } })

  // The rest never runs. It shows `State.rules` that just what has changed is listed.
  prove every project: Int { only_count_differs(old db, db, number, projects, project) }
  proof every_change_is_listed(old db, db, number, projects, rebilled, correction)
  prove rules.lists_the_counts(correction.changes, old db, db, number, projects)
  prove rules.lists_the_bills(correction.changes, old db, db, number, projects)
  prove is_listed_truly(old db, db, number, correction)
}

fn changes_between(was: Figures, now: Figures, projects: [Int]) -> List<Change> {
  require was.received.size == projects.size and now.received.size == projects.size
  claim every change: Change {
    result.has(change) == match change {
      :cost(from, to) => from != to and from == was.cost and to == now.cost
      :count(project, from, to) => from != to and any i in 0..projects.size {
        projects[i] == project and was.received[i] == from and now.received[i] == to
      }
      :unassigned(from, to) => from != to and from == was.unassigned and to == now.unassigned
      :lab_pays_missing(to) => to != was.lab_pays_missing and to == now.lab_pays_missing
      :rebilled(_, _) => false
    }
  }

  var changes = List<Change>()
  if was.cost != now.cost { changes.push(:cost(was.cost, now.cost)) }
  for index, project in projects {
    (old_count, new_count) = (was.received[index], now.received[index])
    if old_count != new_count { changes.push(:count(project, old_count, new_count)) }
  }

  if was.unassigned != now.unassigned { changes.push(:unassigned(was.unassigned, now.unassigned)) }
  if was.lab_pays_missing != now.lab_pays_missing {
    changes.push(:lab_pays_missing(now.lab_pays_missing))
  }

  changes
}

fn correct_counts(edit db: State, number: Int, run: Run, saved: [Reads], counts: [Reads]) {
  proved require rules.has_no_repeats(run.projects)
  proved require saved.size == run.projects.size and counts.size == run.projects.size
  claim others_are_unchanged(old db, db, run.projects)
  claim every i, project in run.projects {
    got_correction(old db, db, number, project, saved[i], counts[i])
  }

  for index, project in run.projects {
    invariant others_are_unchanged(old db, db, run.projects[..index])
    invariant every i in 0..index {
      got_correction(old db, db, number, run.projects[i], saved[i], counts[i])
    }

    if counts[index] == saved[index] { continue }
    db.requests.put(project, db.request_of(project).with_correction(number, counts[index]))
  }
}

// ## Listing it in the later runs whose bills it changes

// For each other run, the projects whose bills have changed now that run `number` is corrected.
fn rebilled_projects(
  before: State,
  after: State,
  number: Int,
  projects: [Int],
) -> Map<Int, List<Int>> {
  claim is_all_rebilled(result, before, after, number, projects)

  var rebilled = Map<Int, List<Int>>()
  for index, project in projects {
    invariant is_all_rebilled(rebilled, before, after, number, projects[..index])

    spec so_far = rebilled
    later_runs = after.request_of(project).rebilled_since(before.request_of(project))
    for at, later in later_runs {
      invariant gains_project(so_far, rebilled, project, later_runs[..at], number)

      if later != number { rebilled.get_or_insert(later, []).push(project) }
    }
  }

  rebilled
}

// Each of those runs gets the same who, when and why, with its own changes.
fn list_in_later_runs(
  edit db: State,
  rebilled: Map<Int, List<Int>>,
  number: Int,
  correction: Correction,
) {
  claim every other: Int {
    rebilled.has(other) or identical(db.runs.row(other), (old db).runs.row(other))
  }

  claim fails or every later, projects in rebilled {
    got_listing(old db, db, later, correction, projects, number)
  }

  for later, projects in rebilled {
    invariant every other: Int {
      (rebilled.has(other) and not _rest.has(other))
        or identical(db.runs.row(other), (old db).runs.row(other))
    }

    invariant every done, listed in rebilled {
      _rest.has(done) or got_listing(old db, db, done, correction, listed, number)
    }

    run = linked_run(db, later)
    results = run.results else panic("runs and requests agree")
    changes = projects.map(project => Change.rebilled(project, number))
    corrections = results.corrections + [Correction { ..correction, changes }]
    db.runs.put(later, Run { ..run, results: Results { ..results, corrections } })
  }
}
