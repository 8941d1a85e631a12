// Projects, and what their researchers do to them.
import calls { Edit, Seen }
import fields
import server/backend { Tx, User }
import server/private_rows { Private }
import ../share/project_code { code }
import ../share/reads
import ../share/reads { SomeReads }
import ./access
import ./account
import ./drafting
import ./grant_name { Grant, TypedGrant }
import ./progress { Progress, Status }
import ./queue
import ./request { Request, Stamp }
import ./state { Description, Note, ProjectName, State }

// The part of a project that its researcher types.
pub data Details { name: ProjectName, grant: TypedGrant = "", note: Note = "" }

fn Details.new(saved: Description) -> Details {
  Details { name: saved.name, grant: saved.grant.name, note: saved.note }
}

fn Details.to_save(self) -> Description {
  Description { name: @name, grant: Grant(@grant), note: @note }
}

pub data Summary {
  key number: Int,
  code: Text,
  name: Text,
  grant: Text,
  researcher: Text,
  status: Status,
  progress: Progress,
}

pub Summary is fields.Fields

fn summarize(db: State, project: access.Project) -> Summary {
  request = db.request_of(project.number)
  progress = Progress(request)
  Summary {
    number: project.number,
    code: code(project.number),
    name: project.description.name,
    grant: project.description.grant.name,
    researcher: account.name_of(db, project.owner_id),
    status: progress.status(
      is_on_machine: request.placement is not none,
      is_held: db.holds.has(project.number),
      is_archived: request.is_archived,
    ),
    progress,
  }
}

spec fn is_true(db: State, summary: Summary) -> Bool {
  db.requests.row(summary.number) is some(request)
    and summary.progress.is_true_of(request)
    and (summary.status is :archived) == request.is_archived
}

// The projects that aren't archived, or else those that are.
export query list(user: User, db: State, is_archived: Bool = false) -> List<Summary> {
  claim succeeds and every summary in result { is_true(db, summary) }

  // It has every such project that the user may see, and no other.
  claim succeeds and every number: Int {
    (access.may_see(db, user, number) and db.requests.row(number)?.is_archived == is_archived)
      == any summary in result { summary.number == number }
  }

  access.projects(db, user, is_archived).map(project => summarize(db, project))
}

export query archived_count(user: User, db: State) -> Int {
  claim succeeds
    and result == db.requests.entries()
      .count(((number, request)) => request.is_archived and access.may_see(db, user, number))

  db.project_numbers(true)
    .map(number => access.find_project(db, user, number) is not none)
    .count(it => it)
}

// A request as its researcher saw it when they chose to change or withdraw it.
pub data Wanted { number: Int, reads: SomeReads }

// `top_up` is what it has in the run that's on the machine, besides its plan.
pub data Overview {
  summary: Summary,
  details: Details,
  wanted: Wanted,
  may_change: Bool,
  was_placed: Bool,
  may_be_archived: Bool,
  top_up: Int,
}

export query one(user: User, db: State, number: Int) -> Overview {
  claim succeeds == access.may_see(db, user, number)
  claim if succeeds {
    result.summary.number == number and is_true(db, result.summary)
  }

  project = access.project(db, user, number)
  request = db.request_of(number)
  Overview {
    summary: summarize(db, project),
    details: Details(project.description),
    wanted: Wanted { number, reads: request.reads },
    may_change: access.may_change(user, project),
    was_placed: request.was_placed(),
    may_be_archived: request.may_be_archived(),
    top_up: top_up_on_machine(db, request),
  }
}

fn top_up_on_machine(db: State, request: Request) -> Int {
  placement = request.placement else return 0
  run = db.runs.get(placement.run) else panic("runs and requests agree")
  run.settings.top_up(placement.planned)
}

// Returns the new project's number.
export mutation add(edit db: State, edit tx: Tx, total: SomeReads, details: Details) -> Int {
  claim if succeeds { db.requests.row(result)?.reads == total }

  check_has_room(db, tx.user_id)
  Stamp { turn, at } = db.take_turn(tx.now)
  db.last_project += 1
  db.projects.insert(db.last_project, Private(tx.user_id, details.to_save()))
  db.requests.insert(db.last_project, Request { reads: total, asked_at: at, turn })
  db.last_project
}

export mutation describe(
  user: User,
  edit db: State,
  number: Int,
  change: Edit<Details>,
) -> Details {
  project = access.own_project(db, user, number)
  description = change.over(Details(project.description)).to_save()
  db.projects.put(number, Private(user.id, description))
  Details(description)
}

export mutation resize(
  user: User,
  edit db: State,
  edit tx: Tx,
  seen: Seen<Wanted>,
  total: SomeReads,
) {
  claim if succeeds { db.requests.row(seen.value.number)?.reads == total }

  request = own_request(db, user, seen)
  if total > request.reads { check_has_room(db, user.id) }
  resized = request.resized(total, db.take_turn(tx.now)) else fail calls.invalid(
    "This request has been placed in a run, so it can't go below {reads.to_edit(request.reads)}.",
    field: "reads",
  )
  db.requests.put(seen.value.number, resized)
}

export mutation withdraw(user: User, edit db: State, seen: Seen<Wanted>) {
  if own_request(db, user, seen).was_placed() {
    fail calls.invalid("This request has been placed in a run, so it can't be withdrawn.")
  }

  db.projects.remove(seen.value.number)
  db.requests.remove(seen.value.number)
  db.holds.remove(seen.value.number)
}

// Whether nothing has changed but one request's place in the queue. Runs, deliveries and grants are
// as they were, and so the bills are too.
spec fn only_moves_in_the_queue(before: State, after: State, number: Int) -> Bool {
  (was, now) = (before.requests.row(number), after.requests.row(number))
  identical(after, State { ..before, requests: after.requests, last_turn: after.last_turn })
    and after.requests.differs_only_at(before.requests, number)
    and now?.reads == was?.reads
    and identical(now?.placement, was?.placement)
    and identical(now?.deliveries, was?.deliveries)
}

export mutation archive(user: User, edit db: State, number: Int) {
  claim only_moves_in_the_queue(old db, db, number)
  claim if succeeds { db.requests.row(number)?.is_archived == true }

  _ = access.own_project(db, user, number)
  request = db.request_of(number)
  if request.is_archived { fail calls.invalid("{code(number)} is already archived.") }
  if not request.may_be_archived() {
    fail calls.invalid(
      "This request has been placed in a run, so it can't be archived until it has all its reads."
    )
  }

  db.requests.put(number, Request { ..request, is_archived: true })
}

export mutation restore(user: User, edit db: State, edit tx: Tx, number: Int) {
  claim only_moves_in_the_queue(old db, db, number)
  claim if succeeds { db.requests.row(number)?.is_archived == false }

  _ = access.own_project(db, user, number)
  request = db.request_of(number)
  if not request.is_archived { fail calls.invalid("{code(number)} isn't archived.") }
  if not request.was_placed() { check_has_room(db, user.id) }
  restored = request.restored(db.take_turn(tx.now))
  db.requests.put(number, restored)
}

// A new project, a raise or a restored request that was waiting takes one more place.
fn check_has_room(db: State, owner_id: Str) {
  places = drafting.places_of(db, owner_id)
  if places >= queue.max_places {
    fail calls.invalid(
      "You have {places} places in the queue, and can't take another until some are delivered or withdrawn."
    )
  }
}

fn own_request(db: State, user: User, seen: Seen<Wanted>) -> Request {
  number = seen.value.number
  _ = access.own_project(db, user, number)
  request = db.request_of(number)
  if request.is_archived {
    fail calls.invalid("{code(number)} is archived. Restore it to change or withdraw its request.")
  }

  seen.check_unchanged(Wanted { number, reads: request.reads })
  request
}
