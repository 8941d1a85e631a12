// The tests behind `State.rules` and `State.invariants`, which name them. Each compares the saved
// data before a change with the data after it.
import server/members { Members }
import server/private_rows
import ./access
import ./drafting
import ./queue
import ../share/billing { Terms }
import ../share/reads { Reads }
import ./request { Ask, Delivery, Placement, Request, Stamp }
import ./roles { Role }
import ./run { Change, Results, Run }
import ./state { State }

// ## Who may change what

// Accounts aren't in State, so this can't tell which have changed, and tests every open invitation.
pub fn invitations_are_backed(db: State, members: Members) -> Bool {
  db.invitations.all().to_list().all(((id, owner_id)) => {
    (some(invitee), some(owner)) = (members.get(id), members.get(owner_id)) else return false
    not owner.disabled and owner.role >= max(invitee.role, Role.technician.rank())
  })
}

pub fn only_own_projects(before: State, after: State, user_id: Str) -> Bool {
  after.projects.all_old_rows(before.projects, row => row.owner == user_id)
    and after.projects.all_new_values(before.projects, row => row.owner, id => id == user_id)
}

pub fn only_own_requests(before: State, after: State, user_id: Str) -> Bool {
  after.requests.all_changes(before.requests, (number, old_row, new_row) => {
    asked_for(old_row) == asked_for(new_row)
      or is_owner(before, user_id, number)
      or is_owner(after, user_id, number)
  })
}

fn is_owner(db: State, user_id: Str, number: Int) -> Bool {
  db.projects.get(number) is some(project) and project.owner == user_id
}

// The part of a request that's the researcher's to change.
fn asked_for(row: Request?) -> (Ask, List<Ask>)? {
  found = try row
  (found.latest(), found.earlier)
}

pub fn leaves_runs_alone(before: State, after: State) -> Bool {
  after.runs.all_changes(before.runs, (_, _, _) => false)
    and after.requests.all_changes(before.requests, (_, old_row, new_row) => {
      match (old_row, new_row) {
        (some(was), some(now)) => was.placement == now.placement
          and was.deliveries == now.deliveries
          and was.was_taken_back == now.was_taken_back
        (none, some(now)) => not now.was_placed()
        (some(was), none) => not was.was_placed()
        (none, none) => true
      }
    })
}

// A hold goes when its project is withdrawn.
pub fn leaves_holds_alone(before: State, after: State) -> Bool {
  after.holds.all_changes(before.holds, (number, _, new_row) => {
    new_row is none and not after.projects.has(number)
  })
}

// ## Requests and the queue

// It also has to stay placed, or it could be reduced by the next change.
pub fn never_reduced(before: State, after: State) -> Bool {
  after.requests.all_changes(before.requests, (_, old_row, new_row) => {
    previous = old_row else return true
    is_placed =
      previous.placement is not none or previous.deliveries.size > 0 or previous.was_taken_back
    not is_placed
      or (new_row is some(current) and current.reads >= previous.reads and current.was_placed())
  })
}

// New reads get a later turn than any that has been given out, and so does a restored request that
// was waiting. Other reads keep theirs.
pub fn turns_are_kept(before: State, after: State, now: Moment) -> Bool {
  taken: Stamp? = if after.last_turn > before.last_turn {
    Stamp { turn: after.last_turn, at: now }
  } else {
    none
  }

  after.last_turn >= before.last_turn
    and after.requests.all_changes(before.requests, (_, old_row, new_row) => {
      if rejoins(old_row, new_row) { return is_stamped_fairly(none, new_row, taken) }
      asked_for(old_row) == asked_for(new_row) or is_stamped_fairly(old_row, new_row, taken)
    })
}

// Whether a request that was archived while it was waiting has been restored.
fn rejoins(old_row: Request?, new_row: Request?) -> Bool {
  (some(was), some(now)) = (old_row, new_row) else return false
  was.is_archived and not now.is_archived and not was.was_placed()
}

fn is_stamped_fairly(old_row: Request?, new_row: Request?, taken: Stamp?) -> Bool {
  current = new_row else return true
  stamp = current.latest().stamp()
  previous = old_row else return taken == stamp and current.earlier.is_empty()
  if current.reads > previous.reads {
    return taken == stamp and current.earlier == previous.earlier + [previous.latest()]
  }

  first_dropped = previous.earlier.get(current.earlier.size) else previous.latest()
  previous.earlier.starts_with(current.earlier)
    and first_dropped.total >= current.reads
    and stamp == previous.stamp_of(current.reads)
}

// A run's shortfalls can take someone past the limit, so this only stops them asking for more.
pub fn places_are_limited(before: State, after: State, user_id: Str) -> Bool {
  asks_no_more = after.requests.all_changes(before.requests, (_, old_row, new_row) => {
    (new_row?.reads else 0) <= (old_row?.reads else 0) and not rejoins(old_row, new_row)
  })

  asks_no_more or drafting.places_of(after, user_id) <= queue.max_places
}

pub fn requests_are_sound(before: State, after: State) -> Bool {
  after.requests.all_changes(before.requests, (_, old_row, new_row) => {
    current = new_row else return true
    current.is_sound() or (old_row is some(previous) and not previous.is_sound())
  })
}

// A plan then stays as it was placed, even if a corrected count leaves less outstanding.
pub fn plans_fit(before: State, after: State) -> Bool {
  after.requests.all_changes(before.requests, (_, old_row, new_row) => {
    (some(current), some(placement)) = (new_row, new_row?.placement) else return true
    old_row?.placement == placement or placement.planned <= current.outstanding()
  })
}

// For proofs: what placing a run, or taking it back, does to the requests.
pub spec fn only_placements_differ(before: State, after: State) -> Bool {
  every number: Int {
    match (before.requests.row(number), after.requests.row(number)) {
      (some(was), some(now)) => identical(now, Request {
        ..was,
        placement: now.placement,
        was_taken_back: now.was_taken_back,
      })
        and (now.was_placed() or not was.was_placed())
        and (was.was_placed() or not now.was_placed() or not was.is_archived)
        and (now.placement == was.placement or (now.placement?.planned else 0) <= was.queued())
      (none, none) => true
      else => false
    }
  }
}

// A project's code is never given to another.
pub fn codes_are_new(before: State, after: State) -> Bool {
  after.last_project >= before.last_project
    and after.projects.all_changes(before.projects, (number, old_row, _) => {
      old_row is not none or before.last_project < number <= after.last_project
    })
}

pub fn one_run_at_a_time(before: State, after: State) -> Bool {
  after.runs.all_changes(before.runs, (number, old_run, _) => {
    latest = before.runs.size()
    is_free = before.runs.get(latest).map(run => run.results is not none) else true
    old_run is not none or (number == latest + 1 and is_free)
  })
}

// This and the next share no code with the draft, so that a slip there can't pass them.
pub fn leaves_out_holds(before: State, after: State) -> Bool {
  after.requests.all_changes(before.requests, (number, old_row, new_row) => {
    placement = new_row?.placement else return true
    old_row?.placement == placement or not before.holds.has(number)
  })
}

// Each project takes its plan or the smallest share, whichever is more.
pub fn fits_the_run(before: State, after: State) -> Bool {
  after.runs.all_changes(before.runs, (_, old_run, new_run) => {
    run = new_run else return true
    if old_run is not none { return true }
    smallest = run.settings.smallest_share else 0
    taken = run.projects.sum(project => {
      max(after.requests.get(project)?.placement?.planned else 0, smallest)
    })

    taken + (run.settings.controls else 0) <= run.capacity
  })
}

// A run's top-ups are worked out from its settings, so this keeps those as they were placed too.
pub fn settings_are_kept(before: State, after: State) -> Bool {
  after.runs.all_changes(before.runs, (_, old_run, new_run) => {
    run = new_run else return true
    was = old_run else return run.settings.suit(run.capacity)
    was.settings == run.settings
  })
}

// A new run has just what the queue gave, and nobody is given room in one afterward.
pub fn follows_the_queue(before: State, after: State) -> Bool {
  after.runs.all_changes(before.runs, (_, old_run, new_run) => {
    run = new_run else return true
    if old_run is some(was) {
      return was.capacity == run.capacity and was.projects == run.projects
    }

    is_as_drafted(before, after, run)
  })
    and after.requests.all_changes(before.requests, (_, old_row, new_row) => {
      placement = new_row?.placement else return true
      old_row?.placement == placement or not before.runs.has(placement.run)
    })
}

fn is_as_drafted(before: State, after: State, run: Run) -> Bool {
  drafted = drafting.shares(before, run.capacity, run.settings)
  run.projects == drafted.keys()
    and drafted.all(
      (project, planned) => after.requests.get(project)?.placement?.planned == planned
    )
}

// ## Archiving

// Someone else's change can only restore a project, and only one that has been placed and now has
// reads outstanding.
pub fn only_own_archiving(before: State, after: State, user_id: Str) -> Bool {
  after.requests.all_changes(before.requests, (number, old_row, new_row) => {
    current = new_row else return true
    current.is_archived == (old_row?.is_archived else false)
      or is_owner(before, user_id, number)
      or (not current.is_archived and is_placed_and_unmet(current))
  })
}

pub fn archived_requests_stay(before: State, after: State) -> Bool {
  after.requests.all_changes(before.requests, (_, old_row, new_row) => {
    old_row?.is_archived != true or new_row?.reads == old_row?.reads
  })
}

pub fn leaves_out_archived(before: State, after: State) -> Bool {
  after.requests.all_changes(before.requests, (_, old_row, new_row) => {
    placement = new_row?.placement else return true
    old_row?.placement == placement or old_row?.is_archived != true
  })
}

// Otherwise archiving would withdraw a placed request, and its shortfalls would be passed.
pub fn archiving_withdraws_nothing(before: State, after: State) -> Bool {
  after.requests.all_changes(before.requests, (_, old_row, new_row) => {
    not is_wrongly_archived(new_row) or is_wrongly_archived(old_row)
  })
}

fn is_wrongly_archived(row: Request?) -> Bool {
  row is some(request) and request.is_archived and is_placed_and_unmet(request)
}

// This doesn't use `Request.may_be_archived`, so that a slip there can't pass it.
fn is_placed_and_unmet(request: Request) -> Bool {
  is_placed = request.placement is not none or request.deliveries.size > 0 or request.was_taken_back
  is_placed and request.outstanding() > 0
}

// ## Results

// A delivery also takes over its placement, since what's short is worked out from that.
pub fn bills_only_what_is_owed(before: State, after: State) -> Bool {
  after.requests.all_changes(before.requests, (_, old_row, new_row) => {
    current = new_row else return true
    previous = old_row else return current.deliveries.is_empty()
    if current.deliveries.size <= previous.deliveries.size { return true }
    added = current.deliveries[previous.deliveries.size]
    current.deliveries.size == previous.deliveries.size + 1
      and added.requested == previous.reads
      and previous.placement == Placement { run: added.run, planned: added.planned }
  })
}

pub fn only_corrected(before: State, after: State) -> Bool {
  after.runs.all_changes(before.runs, (number, old_run, _) => {
    old_run?.results is none or gains_a_correction(before, after, number)
  })
    and after.requests.all_changes(before.requests, (_, old_row, new_row) => {
      previous = old_row else return true
      current = new_row else return previous.deliveries.is_empty()
      current.deliveries.starts_with(previous.deliveries)
        or is_explained(before, after, previous, current)
    })
}

// Only counts have changed, and each run whose count or bill is different gains a correction.
pub fn is_explained(before: State, after: State, previous: Request, current: Request) -> Bool {
  current.deliveries.size == previous.deliveries.size and every i, had in previous.deliveries {
    has = current.deliveries[i]
    is_same = has == had and current.billed_in(had.run) == previous.billed_in(had.run)
    Delivery { ..has, received: had.received } == had
      and (is_same or gains_a_correction(before, after, had.run))
  }
}

pub fn gains_a_correction(before: State, after: State, number: Int) -> Bool {
  had = before.runs.get(number)?.results?.corrections else return false
  has = after.runs.get(number)?.results?.corrections else return false
  has.size == had.size + 1 and has[..had.size] == had
}

// The newest correction says who made it and when, and lists just the figures that have changed.
pub fn corrections_are_true(before: State, after: State, user_id: Str, now: Moment) -> Bool {
  after.runs.all_changes(before.runs, (number, old_run, new_run) => {
    (some(was), some(run)) = (old_run, new_run) else return true
    is_truly_corrected(before, after, number, was, run, user_id, now)
  })
}

pub fn is_truly_corrected(
  before: State,
  after: State,
  number: Int,
  was: Run,
  run: Run,
  user_id: Str,
  now: Moment,
) -> Bool {
  results = run.results else return true
  is_guarantee_right = results.terms.guaranteed == 0 or results.terms.guaranteed == run.capacity
  if not is_guarantee_right and was.results?.terms != results.terms { return false }
  old_results = was.results else return results.corrections.is_empty()
  correction = results.corrections.last() else return false
  kept = Results { ..old_results, terms: results.terms, corrections: results.corrections }
  run == Run { ..was, results: kept }
    and correction.by == user_id
    and correction.at == now
    and not correction.changes.is_empty()
    and lists_the_terms(correction.changes, old_results.terms, results.terms)
    and lists_the_counts(correction.changes, before, after, number, run.projects)
    and lists_the_bills(correction.changes, before, after, number, run.projects)
}

fn lists_the_terms(changes: [Change], was: Terms, now: Terms) -> Bool {
  (lab_paid, lab_pays) = (was.guaranteed > 0, now.guaranteed > 0)
  (was.cost == now.cost or changes.has(:cost(was.cost, now.cost)))
    and (was.unassigned == now.unassigned
      or changes.has(:unassigned(was.unassigned, now.unassigned)))
    and (lab_paid == lab_pays or changes.has(:lab_pays_missing(lab_pays)))
    and changes.all(change => match change {
      :cost(from, to) => from != to and (from, to) == (was.cost, now.cost)
      :unassigned(from, to) => from != to and (from, to) == (was.unassigned, now.unassigned)
      :lab_pays_missing(to) => to != lab_paid and to == lab_pays
      :count(_, _, _) | :rebilled(_, _) => true
    })
}

pub fn lists_the_counts(
  changes: [Change],
  before: State,
  after: State,
  number: Int,
  projects: [Int],
) -> Bool {
  projects.all(project => {
    (some(was), some(now)) =
      (count_in(before, number, project), count_in(after, number, project)) else return false
    was == now or changes.has(:count(project, was, now))
  })
    and changes.all(change => {
      :count(project, from, to) = change else return true
      from != to
        and count_in(before, number, project) == from
        and count_in(after, number, project) == to
    })
}

// A bill that changes though its own count doesn't is listed, with the count that was corrected.
pub fn lists_the_bills(
  changes: [Change],
  before: State,
  after: State,
  number: Int,
  projects: [Int],
) -> Bool {
  projects.all(project => {
    billed_in(before, number, project) == billed_in(after, number, project)
      or count_in(before, number, project) != count_in(after, number, project)
      or changes.any(change => change is :rebilled(it, _) and it == project)
  })
    and changes.all(change => {
      :rebilled(project, corrected_run) = change else return true
      corrected_run != number
        and billed_in(before, number, project) != billed_in(after, number, project)
        and count_in(before, corrected_run, project) != count_in(after, corrected_run, project)
    })
}

fn billed_in(db: State, number: Int, project: Int) -> Reads? {
  (try db.requests.get(project)).billed_in(number)
}

fn count_in(db: State, number: Int, project: Int) -> Reads? {
  (try db.requests.get(project)).delivery_in(number)?.received
}

// ## Grants

pub fn bills_are_made_out(before: State, after: State) -> Bool {
  after.requests.all_changes(before.requests, (project, old_row, new_row) => {
    (had, has) = (old_row?.deliveries.size else 0, new_row?.deliveries else [])
    has.size <= had or has[had..].all(added => after.grants.has((project, added.run)))
  })
    and after.grants.all_changes(before.grants, ((project, number), old_row, new_row) => {
      old_row is not none
        or (count_in(after, number, project) is not none
          and new_row == before.projects.get(project).map(access.grant_for_a_bill))
    })
}

pub fn grants_are_kept(
  before: State,
  after: State,
  is_technician: Bool,
  user_id: Str,
  now: Moment,
) -> Bool {
  after.grants.all_changes(before.grants, (_, old_row, new_row) => {
    previous = old_row else return true
    current = new_row else return false
    reader = private_rows.read_as(previous.owner)
    (some(was), some(moved)) = (previous.read(reader), current.read(reader)) else return false
    latest = moved.moves.last() else return false
    is_technician
      and moved.moves == was.moves + [latest]
      and (latest.by == user_id and latest.at == now)
      and (latest.from == was.grant and latest.to == moved.grant)
  })
}

// ## How the tables agree

pub fn projects_have_requests(before: State, after: State) -> Bool {
  after.projects.all_changes(before.projects, (number, _, _) => is_paired(after, number))
    and after.requests.all_changes(before.requests, (number, _, _) => is_paired(after, number))
}

fn is_paired(db: State, number: Int) -> Bool { db.projects.has(number) == db.requests.has(number) }

pub fn holds_match_projects(before: State, after: State) -> Bool {
  after.holds.all_changes(before.holds, (number, _, _) => hold_fits(after, number))
    and after.projects.all_changes(before.projects, (number, _, _) => hold_fits(after, number))
}

fn hold_fits(db: State, number: Int) -> Bool {
  hold = db.holds.get(number) else return true
  db.projects.get(number)?.owner == hold.owner
}

// Either side can break a link, so this tests every link that a changed row has or had.
pub fn runs_match_requests(before: State, after: State) -> Bool {
  after.runs.all_changes(before.runs, (number, old_run, new_run) => {
    projects = (old_run?.projects else []) + (new_run?.projects else [])
    has_no_repeats(new_run?.projects else [])
      and projects.all(project => agree(after, number, project))
  })
    and after.requests.all_changes(before.requests, (project, old_row, new_row) => {
      (runs_of(old_row) + runs_of(new_row)).all(number => agree(after, number, project))
    })
}

// The same, for one run.
pub fn is_linked(db: State, number: Int, run: Run) -> Bool {
  has_no_repeats(run.projects) and run.projects.all(project => agree(db, number, project))
}

pub fn has_no_repeats(projects: [Int]) -> Bool {
  every j in 0..projects.size {
    every i in 0..j { projects[i] != projects[j] }
  }
}

fn runs_of(row: Request?) -> List<Int> {
  request = row else return []
  var numbers = request.deliveries.map(delivery => delivery.run)
  if request.placement is some(placement) { numbers.push(placement.run) }
  numbers
}

// A project that's in a run has a placement while that's on the machine, and then one delivery.
fn agree(db: State, number: Int, project: Int) -> Bool {
  request = db.requests.get(project)
  is_placed = request?.placement?.run == number
  deliveries = request?.deliveries.count(delivery => delivery.run == number) else 0
  if db.runs.get(number) is some(run) and run.projects.has(project) {
    if run.is_on_machine() {
      is_placed and deliveries == 0
    } else {
      not is_placed and deliveries == 1
    }
  } else {
    not is_placed and deliveries == 0
  }
}
