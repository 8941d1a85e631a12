// What the server saves, and the rules that it follows. Rows are held in memory, and each change is
// synced to a log on disk before the reply is sent.
import server/members
import server/private_rows { Private }
import server/saved_state
import server/store
import ../share/reads { SomeReads }
import ./queue
import ./request { Ask, Request }
import ./roles { Role }

// A form shows the message that follows each `where`.
pub type UserName = Text
  where not it.is_blank() and it.char_count() <= 100, "Enter a name of up to 100 characters."

pub type ProjectName = Text
  where not it.is_blank() and it.char_count() <= 80, "Enter a name of up to 80 characters."

pub type Grant = Text where it.char_count() <= 60, "Keep the grant to 60 characters."
pub type Note = Text where it.char_count() <= 1_000, "Keep the notes to 1,000 characters."

// What a researcher writes about a project. It's unpublished work, so it's saved as a private row.
pub data Description { name: ProjectName, grant: Grant = "", note: Note = "" }

pub type State {
  // By user id. Show these to others, and not email addresses.
  pub names: store.Table<Text, UserName> = store.Table(),

  // By project number. A row's owner is the project's researcher.
  pub projects: store.Table<Int, Private<Description>> = store.Table(),
  pub requests: store.Table<Int, Request> = store.Table(),  // by project number
  pub last_project: Int = 0,
}

pub State is store.Tables

pub const database = saved_state.Database<State>.new()

// Users sign in with an email address that they've shown is theirs. Their session is in a cookie.
pub const store_options: saved_state.Options = saved_state.Options {
  members: members.Options {
    token_transport: :cookie,
    names: :confirmed_emails,
    // So that an admin who leaves can be removed by another. Any admin can then demote or disable
    // the rest, so say that in your README.
    top_role: Role.admin.rank(),
  },
}

pub State is saved_state.Stored {
  keeps_members = true
  keeps_jobs = true
  staff_role = Role.technician.rank()  // The lowest rank for an export that takes `Staff`.

  // This runs after every change, whichever mutation, job or sign-up made it. If a rule is broken,
  // nothing is saved. state.tests breaks each one on purpose.
  fn rules(before: State, after: State, edit tx: saved_state.Tx) {
    // A new table won't compile until it's listed here.
    State { names, projects, requests, last_project: _ } = after
    is_technician = tx.role >= Role.technician.rank()

    only_own_name = names.all_changes(before.names, (member_id, _, _) => member_id == tx.user_id)
    tx.guard_rule("only a technician can set someone else's name", only_own_name or is_technician)

    only_own_projects = projects.all_old_rows(before.projects, row => row.owner == tx.user_id)
      and projects.all_new_values(before.projects, row => row.owner, id => id == tx.user_id)
    kept_own_projects =
      tx.keeps_rule("only its researcher can add, edit or remove a project", only_own_projects)
    proved require kept_own_projects

    only_own_requests = requests.all_changes(before.requests, (number, old_row, new_row) => {
      asked_for(old_row) == asked_for(new_row)
        or before.is_owner(tx.user_id, number)
        or after.is_owner(tx.user_id, number)
    })

    kept_own_requests =
      tx.keeps_rule("only its researcher can change what a project asks for", only_own_requests)
    proved require kept_own_requests

    never_reduced = requests.all_changes(before.requests, (_, old_row, new_row) => {
      previous = old_row else return true
      is_placed = previous.placement is not none or previous.deliveries.size > 0
      not is_placed or (new_row is some(current) and current.reads >= previous.reads)
    })

    kept_never_reduced =
      tx.keeps_rule("a request that has been placed isn't reduced or withdrawn", never_reduced)
    proved require kept_never_reduced
  }

  // These are also tested on the saved rows when a new release starts.
  fn invariants(before: State, after: State, edit checks: saved_state.Checks) {
    State { projects, requests, .. } = after
    come_in_pairs = projects.all_changes(before.projects, (number, _, _) => after.is_paired(number))
      and requests.all_changes(before.requests, (number, _, _) => after.is_paired(number))
    checks.guard_rule("every project has one request", come_in_pairs)
  }
}

fn State.is_owner(self, user_id: Str, number: Int) -> Bool {
  @projects.get(number) is some(project) and project.owner == user_id
}

fn State.is_paired(self, number: Int) -> Bool { @projects.has(number) == @requests.has(number) }

// The part of a request that's the researcher's to change.
fn asked_for(row: Request?) -> (Int, Moment, List<Ask>)? {
  found = try row
  (found.reads, found.asked_at, found.earlier)
}

pub fn State.request_of(self, number: Int) -> Request {
  @requests.get(number) else panic("every project has one request")
}

// Everything that's waiting for a run, with the oldest project's entries first.
pub fn State.waiting(self) -> List<queue.Entry> {
  @requests.all().to_list().flat_map(((number, request)) => queue.entries_of(number, request))
}

pub fn State.usual_capacity(self) -> SomeReads { 400_000_000 }
