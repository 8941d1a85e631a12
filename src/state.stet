// What the server saves, and the rules that it follows. Rows are held in memory, and each change is
// synced to a log on disk before the reply is sent.
import server/members
import server/private_rows { Private }
import server/saved_state
import server/store
import ./grant_name { Grant }
import ./request { Receipt, Request, Stamp }
import ./roles { Role }
import ./rules
import ./run { Reason, Run }

// A form shows the message that follows each `where`.
pub type UserName = Text
  where not it.is_blank() and it.char_count() <= 100, "Enter a name of up to 100 characters."

pub type ProjectName = Text
  where not it.is_blank() and it.char_count() <= 80, "Enter a name of up to 80 characters."

pub type Note = Text where it.char_count() <= 1_000, "Keep the notes to 1,000 characters."

// What a researcher writes about a project. It's unpublished work, so it's saved as a private row.
pub data Description { name: ProjectName, grant: Grant = Grant(""), note: Note = "" }

// Why a technician is keeping a project out of the drafts. It's private to the project's
// researcher.
pub data Hold { reason: Reason, at: Moment, by: Text }

// A technician's moving of one bill to another grant.
pub data Move { at: Moment, by: Text, reason: Reason, from: Grant, to: Grant }

// The grant that a bill is made out to, and its moves, oldest first. It's private to the project's
// researcher.
pub data BillGrant { grant: Grant, moves: List<Move> = [] }

pub type State {
  // By user id. Researchers are shown these, and never an email address.
  pub names: store.Table<Text, UserName> = store.Table(),

  // The id of each open invitation's owner, by the invitee's. One from an earlier release has no
  // row.
  pub invitations: store.Table<Text, Text> = store.Table(),

  // By project number. A row's owner is the project's researcher.
  pub projects: store.Table<Int, Private<Description>> = store.Table(),
  pub requests: store.Table<Int, Request> = store.Table(),     // by project number
  pub holds: store.Table<Int, Private<Hold>> = store.Table(),  // by project number
  pub last_project: Int = 0,
  pub last_turn: Int = 0,
  pub runs: store.Table<Int, Run> = store.Table(),  // by run number, from 1

  // By project number and run number.
  pub grants: store.Table<(Int, Int), Private<BillGrant>> = store.Table(),
}

pub State is store.Tables

pub const database = saved_state.Database<State>.new()

// Users sign in with an email address that they've shown is theirs. Their session is in a cookie.
pub const store_options: saved_state.Options = saved_state.Options {
  members: members.Options {
    token_transport: :cookie,
    names: :confirmed_emails,
    // Any admin can demote or disable the rest, so that one who leaves can be removed.
    top_role: Role.admin.rank(),
  },
}

pub State is saved_state.Stored {
  keeps_members = true
  keeps_jobs = true
  staff_role = Role.technician.rank()  // The lowest rank for an export that takes `Staff`.

  // This runs after every change, whichever mutation or job made it. If a rule is broken,
  // nothing is saved. state.tests breaks each one on purpose.
  fn rules(before: State, after: State, edit tx: saved_state.Tx) {
    // A new table won't compile until it's listed here.
    State {
      names,
      invitations: _,
      projects: _,
      requests: _,
      holds: _,
      runs: _,
      grants: _,
      last_project: _,
      last_turn: _,
    } = after

    is_technician = tx.role >= Role.technician.rank()

    // Each account is given its name as it's made, so this stops any way of joining uninvited.
    // A name goes with its account, which the server may remove as it starts.
    tx.guard_rule(
      "only a technician can add someone to the lab, or set a name",
      is_technician
        or names.all_changes(
          before.names,
          (id, _, name) => name is none and tx.members.get(id) is none,
        ),
    )

    tx.guard_rule(
      "an open invitation's owner could still send it",
      rules.invitations_are_backed(after, tx.members),
    )

    kept_own_projects = tx.keeps_rule(
      "only its researcher can add, edit or remove a project",
      rules.only_own_projects(before, after, tx.user_id),
    )
    proved require kept_own_projects

    kept_own_requests = tx.keeps_rule(
      "only its researcher can change what a project asks for",
      rules.only_own_requests(before, after, tx.user_id),
    )
    proved require kept_own_requests

    kept_own_archiving = tx.keeps_rule(
      "only its researcher can archive a project, or choose to restore it",
      rules.only_own_archiving(before, after, tx.user_id),
    )
    proved require kept_own_archiving

    kept_archived_requests = tx.keeps_rule(
      "an archived request isn't changed or withdrawn",
      rules.archived_requests_stay(before, after),
    )
    proved require kept_archived_requests

    kept_never_reduced = tx.keeps_rule(
      "a request that has been placed isn't reduced or withdrawn",
      rules.never_reduced(before, after),
    )
    proved require kept_never_reduced

    kept_turns = tx.keeps_rule(
      "reads wait from when they were asked for",
      rules.turns_are_kept(before, after, tx.now),
    )
    proved require kept_turns

    tx.guard_rule(
      "nobody asks for more than their share of places in the queue",
      rules.places_are_limited(before, after, tx.user_id),
    )

    kept_codes =
      tx.keeps_rule("a project's code is never used again", rules.codes_are_new(before, after))
    proved require kept_codes

    kept_for_technicians = tx.keeps_rule(
      "only a technician can change a run or a project's part in it",
      is_technician or rules.leaves_runs_alone(before, after),
    )
    proved require kept_for_technicians

    kept_holds = tx.keeps_rule(
      "only a technician can put a project on hold or release it",
      is_technician or rules.leaves_holds_alone(before, after),
    )
    proved require kept_holds

    kept_one_run =
      tx.keeps_rule("one run is on the machine at a time", rules.one_run_at_a_time(before, after))
    proved require kept_one_run

    kept_held_out =
      tx.keeps_rule("a project that's on hold isn't placed", rules.leaves_out_holds(before, after))
    proved require kept_held_out

    kept_archived_out =
      tx.keeps_rule("an archived project isn't placed", rules.leaves_out_archived(before, after))
    proved require kept_archived_out

    kept_settings = tx.keeps_rule(
      "a run's settings are within their limits, and stay",
      rules.settings_are_kept(before, after),
    )
    proved require kept_settings

    kept_capacity =
      tx.keeps_rule("a run isn't planned for more than it holds", rules.fits_the_run(before, after))
    proved require kept_capacity

    kept_plans = tx.keeps_rule(
      "a project isn't planned for more than is outstanding",
      rules.plans_fit(before, after),
    )
    proved require kept_plans

    kept_order =
      tx.keeps_rule("a run is filled in the queue's order", rules.follows_the_queue(before, after))
    proved require kept_order

    kept_results = tx.keeps_rule(
      "a recorded run changes only by a correction",
      rules.only_corrected(before, after),
    )
    proved require kept_results

    kept_corrections = tx.keeps_rule(
      "a correction lists the changes that it makes",
      rules.corrections_are_true(before, after, tx.user_id, tx.now),
    )
    proved require kept_corrections

    kept_owed = tx.keeps_rule(
      "a delivery is billed against what was outstanding",
      rules.bills_only_what_is_owed(before, after),
    )
    proved require kept_owed

    kept_first_grants = tx.keeps_rule(
      "a bill is made out to its project's grant as it's recorded",
      rules.bills_are_made_out(before, after),
    )
    proved require kept_first_grants

    kept_grants = tx.keeps_rule(
      "a bill keeps its grant, unless a technician moves it and says why",
      rules.grants_are_kept(before, after, is_technician, tx.user_id, tx.now),
    )
    proved require kept_grants
  }

  // These are also tested on the saved rows when a new release starts.
  fn invariants(before: State, after: State, edit checks: saved_state.Checks) {
    checks.guard_rule("every project has one request", rules.projects_have_requests(before, after))
    checks.guard_rule("a hold belongs to its project", rules.holds_match_projects(before, after))
    checks.guard_rule("runs and requests agree", rules.runs_match_requests(before, after))

    kept_sound =
      checks.keeps_rule("a request's history is sound", rules.requests_are_sound(before, after))
    proved require kept_sound

    kept_placed_reads = checks.keeps_rule(
      "a request that has been placed isn't archived while it has reads outstanding",
      rules.archiving_withdraws_nothing(before, after),
    )
    proved require kept_placed_reads
  }
}

pub fn State.request_of(self, number: Int) -> Request {
  @requests.get(number) else panic("every project has one request")
}

// Those that are archived, or else the rest. The oldest comes first.
pub fn State.project_numbers(self, is_archived: Bool) -> List<Int> {
  claim every number: Int {
    result.has(number) == (@requests.row(number)?.is_archived == is_archived)
  }

  rows = @requests.all().to_list()
  rows.filter(((_, request)) => request.is_archived == is_archived).map(((number, _)) => number)
}

// The back of the queue, for reads that are asked for now.
pub fn State.take_turn(edit self, now: Moment) -> Stamp {
  @last_turn += 1
  Stamp { turn: @last_turn, at: now }
}

pub spec fn State.receipt_of(self, project: Int, number: Int) -> Receipt? {
  (try @requests.row(project)).receipt_in(number)
}

pub fn State.next_run_number(self) -> Int { @runs.size() + 1 }

// The number of the run whose results aren't in yet, which can only be the latest.
pub fn State.on_machine(self) -> Int? {
  latest = @runs.size()
  if (try @runs.get(latest)).is_on_machine() { latest } else { none }
}
