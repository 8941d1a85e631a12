// These tests break each rule in `State.rules` on purpose. The mutations never do, so nothing else
// would notice if a rule were weakened or removed.
import server/members
import ../share/billing { Terms }
import ./drafting
import ./grant_name { TypedGrant }
import ./run { Change, Correction, Results }
import ./request { Ask, Delivery, Placement, after_run, asking, changed_to, day }
import ./pool { Settings }

// The time of every change that's tried here.
const today = day(4)

fn project_of(owner_id: Str, name: ProjectName = "Cave bear") -> Private<Description> {
  Private(owner_id, Description { name })
}

// Ann has both projects. The first is waiting for 50 reads, and the second for 100.
fn sample_state() -> State {
  var sample = State { last_project: 2, last_turn: 1 }
  for number in 1..=2 { sample.projects.insert(number, project_of("ann")) }
  sample.requests.insert(1, asking(50))
  sample.requests.insert(2, asking(100, on_day: 1))
  sample
}

// The same, with both projects in run 1, which is on the machine.
fn sequencing() -> State {
  var sample = sample_state()
  force_run(edit sample, 1, [(1, 50), (2, 30)])
  sample
}

// Saves a run of 80 reads, whatever the queue says.
fn force_run(edit db: State, number: Int, shares: [(Int, Int)], settings: Settings = Settings {}) {
  for (project, planned) in shares { force_placement(edit db, project, number, planned) }
  projects = shares.map(share => share.0)
  db.runs.put(number, Run {
    name: "",
    capacity: 80,
    projects,
    placed_at: day(2),
    placed_by: "tess",
    settings,
  })
}

fn force_placement(edit db: State, project: Int, run: Int, planned: Int) {
  db.requests.put(project, Request {
    ..db.request_of(project),
    placement: Placement { run, planned },
  })
}

// Records run 1, in which each project gets 20 reads. The first has `requested` and `planned`.
fn force_results(edit db: State, requested: Int = 50, planned: Int = 50) {
  first = Delivery { run: 1, planned, requested, received: 20 }
  second = Delivery { run: 1, planned: 30, requested: 100, received: 20 }
  db.requests.put(1, Request { ..asking(50), deliveries: [first] })
  db.requests.put(2, Request { ..asking(100, on_day: 1), deliveries: [second] })
  for project in 1..=2 { force_grant(edit db, project, "") }
  results = Results { terms: Terms { cost: 100 }, recorded_at: day(3), recorded_by: "tess" }
  _ = db.runs.update(1, run => { run.results = results })
}

fn force_grant(edit db: State, project: Int, grant: TypedGrant, owner_id: Str = "ann") {
  db.grants.put((project, 1), Private(owner_id, BillGrant { grant: Grant(grant) }))
}

fn recorded() -> State {
  var sample = sequencing()
  force_results(edit sample)
  sample
}

fn force_reads(edit db: State, number: Int, reads: Int) {
  db.requests.put(number, Request { ..db.request_of(number), reads })
}

fn resize(edit db: State, number: Int, reads: Int, on_day: Int = 4) {
  db.requests.put(number, changed_to(db.request_of(number), reads, on_day))
  db.last_turn = max(db.last_turn, on_day)
}

fn force_project(edit db: State, number: Int, request: Request) {
  db.projects.put(number, project_of("ann"))
  db.requests.put(number, request)
  db.last_project = max(db.last_project, number)
  db.last_turn = max(db.last_turn, request.turn)
}

fn force_withdrawal(edit db: State, number: Int) {
  db.projects.remove(number)
  db.requests.remove(number)
}

// Returns the name of the rule that stops this edit, or "" if it's allowed. Tess is a technician.
fn broken_rule(user_id: Str, make_edit: fn(edit State)) -> Text {
  broken_from(sample_state(), user_id, make_edit)
}

fn broken_from(before: State, user_id: Str, make_edit: fn(edit State)) -> Text {
  role = if user_id == "tess" { Role.technician } else { Role.researcher }
  var after = copy before, tx = saved_state.fake_tx(user_id, today, role.rank())
  make_edit(edit after)
  saved_state.run_rules(before, after, edit tx)
  if tx.broken_rule is some(error) { "{error.text()}" } else { "" }
}

test "only a technician can add someone to the lab, or set a name" {
  expect broken_rule("tess", db => db.names.put("ann", "Ann")) == ""
  expect broken_rule(each("ann", "bo", ""), db => db.names.put("ann", "Ann"))
    .contains("add someone to the lab")
}

fn add_member(edit tx: saved_state.Tx, name: Str, role: Role) -> Text {
  member = members.add_account(edit tx, "{name}@example.com", members.no_password(), database)
  members.set_role(edit tx, member.id, role.rank(), members.allowed_by_app(), database)
  copy member.id
}

test "an open invitation's owner could still send it" {
  (owner, invitee, is_disabled, is_allowed) = each(
    (Role.admin, Role.admin, false, true),
    (Role.technician, Role.researcher, false, true),
    (Role.admin, Role.researcher, true, false),
    (Role.technician, Role.admin, false, false),
    (Role.researcher, Role.researcher, false, false),
  )

  var db = State {}, tx = saved_state.fake_tx("tess", today, Role.admin.rank())
  (owner_id, id) = (add_member(edit tx, "eve", owner), add_member(edit tx, "a", invitee))
  db.invitations.put(id, owner_id)
  if is_disabled {
    members.disable(edit tx, owner_id, members.allowed_by_app(), database)
  }

  saved_state.run_rules(db, db, edit tx)
  expect tx.broken_rule.map(it => "{it.text()}".contains("could still send it"))
    == if is_allowed { none } else { some(true) }
}

test "only a technician can remove the name of someone who has an account" {
  var before = State {}, tx = saved_state.fake_tx("", today)
  before.names.put(add_member(edit tx, "ann", :researcher), "Ann")
  saved_state.run_rules(before, State {}, edit tx)
  expect tx.broken_rule is some(error) and "{error.text()}".contains("add someone to the lab")
}

test "only its researcher can add, edit or remove a project" {
  expect broken_rule("ann", db => db.projects.put(1, project_of("ann", "Wolf"))) == ""
  (other, rule) = (each("bo", "tess"), "only its researcher can add")
  expect broken_rule(other, db => db.projects.put(1, project_of("ann", "Wolf"))).contains(rule)
  expect broken_rule(other, db => db.projects.put(1, project_of(other))).contains(rule)
  expect broken_rule(other, db => db.projects.put(3, project_of("ann"))).contains(rule)
  expect broken_rule(other, db => db.projects.remove(1)).contains(rule)
}

test "only its researcher can change what a project asks for" {
  expect broken_rule("ann", db => resize(edit db, 1, each(40, 60))) == ""
  (other, rule) = (each("bo", "tess"), "only its researcher can change")
  expect broken_rule(other, db => force_reads(edit db, 1, 60)).contains(rule)
  expect broken_rule(other, db => db.requests.put(1, asking(50, on_day: 9))).contains(rule)
}

test "a request that has been placed isn't reduced or withdrawn" {
  expect broken_rule("ann", db => force_withdrawal(edit db, 1)) == ""
  expect broken_from(sequencing(), "ann", db => resize(edit db, 2, 101)) == ""
  expect broken_from(sequencing(), "ann", db => force_reads(edit db, 2, 99))
    .contains("isn't reduced")
  expect broken_from(sequencing(), "ann", db => force_withdrawal(edit db, 2))
    .contains("isn't reduced")
}

test "a request stays placed once its run is taken back" {
  var taken_back = sample_state()
  taken_back.requests.put(1, Request { ..asking(50), was_taken_back: true })
  rule = "isn't reduced"
  expect broken_from(taken_back, "ann", db => resize(edit db, 1, 51)) == ""
  expect broken_from(taken_back, "ann", db => force_reads(edit db, 1, 49)).contains(rule)
  expect broken_from(taken_back, "ann", db => force_withdrawal(edit db, 1)).contains(rule)
  expect broken_from(each(taken_back, sequencing()), "tess", db => db.requests.put(1, asking(50)))
    .contains(rule)
}

test "reads wait from when they were asked for" {
  rule = "when they were asked for"
  expect broken_rule("ann", db => force_project(edit db, 3, asking(5, on_day: 4))) == ""
  expect broken_rule("ann", db => force_project(edit db, 3, asking(5, on_day: 3))).contains(rule)
  expect broken_rule("ann", db => db.requests.put(2, asking(each(99, 100)))).contains(rule)
  expect broken_rule("ann", db => force_reads(edit db, 1, 60)).contains(rule)
  expect broken_rule("ann", db => resize(edit db, 1, 60, on_day: 3)).contains(rule)
  expect broken_rule("ann", db => db.requests.put(1, asking(60, on_day: 4))).contains(rule)

  // Giving up a part of a raise doesn't move the rest of it forward.
  var raised = sample_state()
  resize(edit raised, 1, 80, on_day: 2)
  expect broken_from(raised, "ann", db => resize(edit db, 1, each(40, 50, 60))) == ""
  expect broken_from(raised, "ann", db => db.requests.put(1, asking(60))).contains(rule)

  // Nor does it move the reads below the raise back.
  expect broken_from(raised, "ann", db => db.requests.put(1, asking(each(60, 80), on_day: 2)))
    .contains(rule)
}

test "new reads take a later turn than any before them, even if their date is right" {
  rule = "when they were asked for"
  early = Request { ..asking(5, on_day: 4), turn: each(0, 1) }
  expect broken_rule("ann", db => force_project(edit db, 3, early)).contains(rule)
  expect broken_rule("ann", db => { db.last_turn = 0 }).contains(rule)
  expect broken_rule("ann", db => db.requests.put(2, Request { ..db.request_of(2), turn: 0 }))
    .contains(rule)

  // The next turn to be given out would go ahead of this one.
  raised = changed_to(asking(50), 60, 4)
  expect broken_rule("ann", db => db.requests.put(1, raised)).contains(rule)
}

fn force_archived(edit db: State, number: Int, is_archived: Bool = true) {
  db.requests.put(number, Request { ..db.request_of(number), is_archived })
}

fn with_archived(take sample: State, number: Int) -> State {
  var archived = sample
  force_archived(edit archived, number)
  archived
}

fn restore(edit db: State, number: Int) {
  restored = db.request_of(number).restored(db.take_turn(today))
  db.requests.put(number, restored)
}

test "archiving doesn't keep a place" {
  archived = with_archived(sample_state(), 1)
  expect broken_from(archived, "ann", db => restore(edit db, 1)) == ""
  expect broken_from(archived, "ann", db => force_archived(edit db, 1, false))
    .contains("when they were asked for")
}

// Ann has this many projects, which each have one place in the queue.
fn with_places(count: Int) -> State {
  var sample = sample_state()
  for number in 3..=count { force_project(edit sample, number, asking(5)) }
  sample
}

test "nobody asks for more than their share of places in the queue" {
  count = each(399, 400, 401)
  var crowded = with_places(count)
  force_hold(edit crowded, 2)
  for broken in [
    broken_from(crowded, "ann", db => force_project(edit db, 500, asking(5, on_day: 4))),
    broken_from(crowded, "ann", db => resize(edit db, 1, 60)),
    broken_from(with_archived(with_places(count + 1), 1), "ann", db => restore(edit db, 1)),
  ] {
    expect if count < 400 { broken == "" } else { broken.contains("share of places") }
  }

  expect broken_from(crowded, "ann", db => resize(edit db, 1, 40)) == ""
}

test "a project that has all its reads takes no place in the queue" {
  var lab = with_places(3)
  lab.requests.put(1, after_run(asking(50), 1, 50, 50))
  expect drafting.places_of(lab, "ann") == 2 and drafting.places_of(lab, "bo") == 0
}

test "a project's code is never used again" {
  var withdrawn = sample_state()
  force_withdrawal(edit withdrawn, 2)
  expect broken_from(withdrawn, "ann", db => force_project(edit db, 2, asking(5, on_day: 4)))
    .contains("used again")
  expect broken_from(withdrawn, "ann", db => { db.last_project = 1 }).contains("used again")
}

// Other rules stop a change from making such a row, so this test tries it as a start would.
fn saved_with(request: Request) -> State {
  var saved = State {}
  saved.requests.put(1, request)
  saved
}

test "a request's history is sound" {
  for (request, is_sound) in [
    (Request { ..asking(50), earlier: [Ask { total: 49, at: day(0) }] }, true),
    (Request { ..asking(50), earlier: [Ask { total: 50, at: day(0) }] }, false),
  ] {
    expect rules.requests_are_sound(State {}, saved_with(request)) == is_sound
  }
}

test "a project isn't planned for more than is outstanding" {
  planned = each(30, 31)
  broken = broken_from(recorded(), "tess", db => force_run(edit db, 2, [(1, planned)]))
  expect broken.contains("more than is outstanding") == (planned == 31)
}

test "every project has one request" {
  expect broken_rule("ann", db => db.requests.remove(1)).contains("has one request")
  expect broken_rule("ann", db => db.projects.remove(1)).contains("has one request")
}

test "only a technician can change a run or a project's part in it" {
  rule = "only a technician can change a run"
  expect broken_rule("tess", db => force_run(edit db, 1, [(1, 50), (2, 30)])) == ""
  expect broken_rule("ann", db => force_run(edit db, 1, [(1, 50), (2, 30)])).contains(rule)
  expect broken_from(sequencing(), "ann", db => force_placement(edit db, 2, 1, 31)).contains(rule)
  expect broken_from(sequencing(), "ann", db => db.runs.remove(1)).contains(rule)
}

test "one run is on the machine at a time" {
  expect broken_from(sequencing(), "tess", db => force_run(edit db, 2, [(2, 70)]))
    .contains("at a time")
  expect broken_rule("tess", db => force_run(edit db, 2, [(1, 50), (2, 30)])).contains("at a time")
}

test "a run is filled in the queue's order" {
  wrong: List<List<(Int, Int)>> = [[(2, 80)], [(1, 49), (2, 31)], [(2, 30), (1, 50)], [(1, 50)]]
  for shares in wrong {
    expect broken_rule("tess", db => force_run(edit db, 1, shares)).contains("queue's order")
  }

  expect broken_from(sequencing(), "tess", db => force_placement(edit db, 2, 1, 31))
    .contains("queue's order")
}

test "a run isn't planned for more than it holds" {
  expect broken_rule("tess", db => force_run(edit db, 1, [(1, 50), (2, 31)])).contains("it holds")
}

test "controls and top-ups count toward what a run holds" {
  for (settings, most) in [(Settings { controls: 5 }, 25), (Settings { smallest_share: 60 }, 0)] {
    shares = [(1, 50), (2, most)].filter(share => share.1 > 0)
    expect broken_rule("tess", db => force_run(edit db, 1, shares, settings)) == ""
    expect broken_rule("tess", db => force_run(edit db, 1, [(1, 50), (2, most + 1)], settings))
      .contains("it holds")
  }
}

test "a run's settings are within their limits, and stay" {
  rule = "a run's settings"
  refused =
    each(Settings { controls: 80 }, Settings { smallest_share: 81 }, Settings { fair_share: 0 })
  expect broken_rule("tess", db => force_run(edit db, 1, [], refused)).contains(rule)

  changed = broken_from(each(sequencing(), recorded()), "tess", db => {
    _ = db.runs.update(1, run => { run.settings.smallest_share = 10 })
  })

  expect changed.contains(rule)
}

test "a project that's on hold isn't placed" {
  var held = sample_state()
  force_hold(edit held, 1)
  expect broken_from(held, "tess", db => force_run(edit db, 1, [(2, 80)])) == ""
  expect broken_from(held, "tess", db => force_run(edit db, 1, [(1, 50), (2, 30)]))
    .contains("on hold isn't placed")
  expect broken_from(sequencing(), "tess", db => force_hold(edit db, 1)) == ""
}

test "runs and requests agree" {
  expect broken_from(sequencing(), "tess", db => db.runs.remove(1)).contains("agree")
  unplaced = Request { ..asking(50), was_taken_back: true }
  expect broken_from(sequencing(), "tess", db => db.requests.put(1, unplaced)).contains("agree")
  expect broken_rule("tess", db => force_placement(edit db, 1, 7, 50)).contains("agree")

  var twice = sample_state()
  force_run(edit twice, 1, [(1, 40), (1, 40)])
  expect not rules.runs_match_requests(State {}, twice)
}

test "a delivery is billed against what was outstanding" {
  expect broken_from(sequencing(), "tess", db => force_results(edit db)) == ""
  expect broken_from(sequencing(), "tess", db => force_results(edit db, requested: 49))
    .contains("what was outstanding")
  expect broken_from(sequencing(), "tess", db => force_results(edit db, planned: 49))
    .contains("what was outstanding")
}

fn force_count(edit db: State, project: Int, received: Int) {
  db.requests.put(project, db.request_of(project).with_correction(1, received))
}

fn force_edit(edit db: State, make_edit: fn(edit Results), number: Int = 1) {
  var run = db.runs.get(number) else panic("that run is placed")
  if edit run.results is some(results) { make_edit(edit results) }
  db.runs.put(number, run)
}

const true_changes: List<Change> = [
  :cost(100, 50),
  :count(1, 20, 25),
  :unassigned(0, 7),
  :lab_pays_missing(true),
]

// Makes the true changes to run 1, and says that it made `changes`.
fn force_correction(
  edit db: State,
  changes: [Change] = true_changes,
  by: Str = "tess",
  on_day: Int = 4,
) {
  force_count(edit db, 1, 25)
  force_edit(edit db, results => {
    results.terms = Terms { cost: 50, unassigned: 7, guaranteed: 80 }
    results.corrections.push(Correction { at: day(on_day), by, reason: "A typo", changes })
  })
}

test "a recorded run changes only by a correction" {
  rule = "only by a correction"
  expect broken_from(recorded(), "tess", db => force_correction(edit db)) == ""
  expect broken_from(recorded(), "tess", db => force_edit(edit db, it => { it.terms.cost = 50 }))
    .contains(rule)
  expect broken_from(recorded(), "tess", db => force_count(edit db, 1, 25)).contains(rule)
  expect broken_from(recorded(), "tess", db => db.runs.remove(1)).contains(rule)
  undelivered = Request { ..asking(50), was_taken_back: true }
  expect broken_from(recorded(), "tess", db => db.requests.put(1, undelivered)).contains(rule)

  var placed_again = recorded()
  force_run(edit placed_again, 2, [(1, 30), (2, 50)])
  expect broken_from(placed_again, "tess", db => force_correction(edit db)) == ""
}

// Run 2 has then given project 1 the 30 reads that it was short, and project 2 ten more.
fn recorded_twice() -> State {
  var sample = recorded()
  force_run(edit sample, 2, [(1, 30), (2, 50)])
  sample.requests.put(1, after_run(sample.request_of(1), 2, 30, 30))
  sample.requests.put(2, after_run(sample.request_of(2), 2, 50, 10))
  results = Results { terms: Terms { cost: 100 }, recorded_at: day(3), recorded_by: "tess" }
  _ = sample.runs.update(2, run => { run.results = results })
  sample
}

// Corrects project 1's count in run 1, and has run 2 list `changes`.
fn force_late_correction(edit db: State, changes: [Change]) {
  force_correction(edit db)
  correction = Correction { at: today, by: "tess", reason: "A typo", changes }
  force_edit(edit db, results => results.corrections.push(correction), number: 2)
}

test "a later bill changes only by a correction that says whose count was corrected, and where" {
  before = recorded_twice()
  expect broken_from(before, "tess", db => force_late_correction(edit db, [:rebilled(1, 1)])) == ""
  expect broken_from(before, "tess", db => force_correction(edit db))
    .contains("only by a correction")

  untrue: List<List<Change>> = [
    [:rebilled(2, 1)],
    [:rebilled(1, 2)],
    [:rebilled(1, 3)],
    [:rebilled(1, 1), :rebilled(2, 1)],
  ]
  for changes in untrue {
    expect broken_from(before, "tess", db => force_late_correction(edit db, changes))
      .contains("lists the changes")
  }
}

test "a correction can't change a plan, or what had been requested" {
  changes_plan = each(false, true)
  broken = broken_from(recorded(), "tess", db => {
    force_correction(edit db)
    var request = db.request_of(1)
    edit delivery = request.deliveries[0]
    if changes_plan { delivery.planned = 49 } else { delivery.requested = 49 }
    db.requests.put(1, request)
  })

  expect broken.contains("only by a correction")
}

test "a correction can't leave out a change, or list one that it didn't make" {
  var lists = List<List<Change>>()
  for i in 0..true_changes.size { lists.push(true_changes[..i] + true_changes[i + 1..]) }
  untrue: List<Change> = [
    :cost(90, 50), :cost(100, 60), :count(1, 21, 25), :count(1, 20, 26), :count(2, 20, 25),
    :count(2, 20, 20), :count(3, 20, 25), :unassigned(1, 7), :unassigned(0, 8),
    :lab_pays_missing(false),
  ]
  for change in untrue { lists.push(true_changes + [change]) }

  for changes in lists {
    expect broken_from(recorded(), "tess", db => force_correction(edit db, changes))
      .contains("lists the changes")
  }
}

test "a correction says who made it and when, and changes nothing that it can't list" {
  rule = "lists the changes"
  expect broken_from(recorded(), "tess", db => force_correction(edit db, by: "bo")).contains(rule)
  expect broken_from(recorded(), "tess", db => force_correction(edit db, on_day: 3)).contains(rule)
  for quiet_edit in 0..3 {
    broken = broken_from(recorded(), "tess", db => {
      force_correction(edit db)
      match quiet_edit {
        0 => force_edit(edit db, it => { it.terms.guaranteed = 79 })
        1 => force_edit(edit db, it => { it.recorded_at = today })
        else => {
          _ = db.runs.update(1, run => { run.name = "Another" })
        }
      }
    })

    expect broken.contains(rule)
  }

  empty = Correction { at: today, by: "tess", reason: "A typo", changes: [] }
  expect broken_from(
    recorded(),
    "tess",
    db => force_edit(edit db, it => it.corrections.push(empty)),
  ).contains(rule)
}

test "a bill is made out to its project's grant as it's recorded" {
  rule = "as it's recorded"
  mistake = each(0..3)
  broken = broken_from(sequencing(), "tess", db => {
    force_results(edit db)
    match mistake {
      0 => db.grants.remove((1, 1))
      1 => force_grant(edit db, 1, "ERC-1")
      else => force_grant(edit db, 1, "", owner_id: "bo")
    }
  })

  expect broken.contains(rule)
  expect broken_from(sequencing(), "tess", db => force_grant(edit db, 1, "")).contains(rule)
}

test "a bill keeps its grant" {
  (user_id, rule) = (each("ann", "tess"), "keeps its grant")
  expect broken_from(recorded(), user_id, db => force_grant(edit db, 1, "ERC-1")).contains(rule)
  expect broken_from(recorded(), user_id, db => db.grants.remove((1, 1))).contains(rule)
}

fn force_moves(edit db: State, moves: [Move], owner_id: Str = "ann") {
  db.grants.put((1, 1), Private(owner_id, BillGrant { grant: Grant("ERC-1"), moves }))
}

test "only a technician moves a bill, and the move says who, when, from where and to where" {
  rule = "keeps its grant"
  right = Move { at: today, by: "tess", reason: "It had none", from: Grant(""), to: Grant("ERC-1") }
  expect broken_from(recorded(), "tess", db => force_moves(edit db, [right])) == ""
  expect broken_from(recorded(), "tess", db => force_moves(edit db, [right], "bo")).contains(rule)
  expect broken_from(recorded(), "ann", db => force_moves(edit db, [Move { ..right, by: "ann" }]))
    .contains(rule)
  for wrong in [
    Move { ..right, by: "bo" },
    Move { ..right, at: day(3) },
    Move { ..right, from: Grant("DFG-2") },
    Move { ..right, to: Grant("DFG-2") },
  ] {
    expect broken_from(recorded(), "tess", db => force_moves(edit db, [wrong])).contains(rule)
  }

  // Nor can a move take the place of an earlier one.
  var moved = recorded()
  force_moves(edit moved, [right])
  expect broken_from(moved, "tess", db => force_moves(edit db, [
    Move { ..right, from: Grant("ERC-1") },
  ])).contains(rule)
}

fn force_hold(edit db: State, number: Int, owner_id: Str = "ann") {
  db.holds.put(number, Private(owner_id, Hold { reason: "No library", at: day(1), by: "tess" }))
}

test "only a technician can put a project on hold or release it" {
  expect broken_rule("tess", db => force_hold(edit db, 1)) == ""
  expect broken_rule("ann", db => force_hold(edit db, 1)).contains("on hold")

  var held = sample_state()
  force_hold(edit held, 1)
  expect broken_from(held, "ann", db => db.holds.remove(1)).contains("on hold")
  expect broken_from(held, "ann", db => force_withdrawal(edit db, 1)).contains("belongs to its")
}

test "a hold belongs to its project" {
  expect broken_rule("tess", db => force_hold(edit db, 3)).contains("belongs to its")
  expect broken_rule("tess", db => force_hold(edit db, 1, "bo")).contains("belongs to its")
}

// Project 1 has been corrected to all its 50 reads, and then archived.
fn archived_when_complete() -> State {
  var sample = recorded()
  force_count(edit sample, 1, 50)
  with_archived(sample, 1)
}

test "only its researcher can archive a project, or choose to restore it" {
  expect broken_rule("ann", db => force_archived(edit db, 1)) == ""
  (other, rule) = (each("bo", "tess"), "only its researcher can archive")
  expect broken_rule(other, db => force_archived(edit db, 1)).contains(rule)
  for archived in [with_archived(sample_state(), 1), archived_when_complete()] {
    expect broken_from(archived, other, db => force_archived(edit db, 1, false)).contains(rule)
  }
}

test "an archived request isn't changed or withdrawn" {
  (archived, rule) = (with_archived(sample_state(), 1), "an archived request isn't changed")
  expect broken_from(archived, "ann", db => resize(edit db, 1, each(40, 60))).contains(rule)
  expect broken_from(archived, "ann", db => force_withdrawal(edit db, 1)).contains(rule)
}

test "an archived project isn't placed" {
  archived = with_archived(sample_state(), 1)
  expect broken_from(archived, "tess", db => force_run(edit db, 1, [(2, 80)])) == ""
  expect broken_from(archived, "tess", db => force_run(edit db, 1, [(1, 50), (2, 30)]))
    .contains("archived project isn't placed")
}

test "a request that has been placed isn't archived while it has reads outstanding" {
  rule = "while it has reads outstanding"
  expect broken_from(each(sequencing(), recorded()), "ann", db => force_archived(edit db, 1))
    .contains(rule)

  // Nor does it stay archived once a correction has left it short.
  stays_archived = each(false, true)
  broken = broken_from(archived_when_complete(), "tess", db => {
    force_correction(edit db, true_changes[..1] + [:count(1, 50, 25)] + true_changes[2..])
    force_archived(edit db, 1, stays_archived)
  })

  expect if stays_archived { broken.contains(rule) } else { broken == "" }
}
