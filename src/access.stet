// Who may see and do what. Queries and mutations get their rows from these functions, and don't
// test the user themselves. What only a technician may do is an export that takes `Staff`.
import calls
import fields
import server/backend { User }
import server/private_rows { Private }
import ../share/project_code { code }
import ./account
import ./roles { Role }
import ./state { BillGrant, Description, State }

pub fn is_technician(user: User) -> Bool {
  claim result == (user.role >= 1)

  user.role >= Role.technician.rank()
}

// A run's results sheet says what's outstanding for every project in it.
pub fn check_may_record(user: User) {
  if not is_technician(user) {
    fail calls.forbidden("Only a technician can record a run's results.")
  }
}

// Returns what's in a private row, or none if the user may not see it.
pub fn open<T>(user: User, stored: Private<T>) -> read T? {
  from stored

  claim (result is not none) == (stored.owner == user.id or is_technician(user))

  stored.read(private_rows.read_as(if is_technician(user) { stored.owner } else { user.id }))
}

// A project's grant, to save with a bill. It stays private to the same researcher.
pub fn grant_for_a_bill(stored: Private<Description>) -> Private<BillGrant> {
  spec reader = private_rows.read_as(stored.owner)
  claim result.owner == stored.owner
  claim result.read(reader) is some(bill)
    and stored.read(reader)?.grant == bill.grant
    and bill.moves.is_empty()

  description = stored.read(private_rows.read_as(stored.owner)) else panic("its owner can read it")
  Private(stored.owner, BillGrant { grant: description.grant })
}

// A project that someone has been allowed to see.
pub data Project { number: Int, owner_id: Text, description: Description }

// The rule, for claims: a researcher sees their own projects, and a technician everyone's.
pub spec fn may_see(db: State, user: User, number: Int) -> Bool {
  db.projects.row(number) is some(stored) and (stored.owner == user.id or user.role >= 1)
}

pub fn find_project(db: State, user: User, number: Int) -> Project? {
  claim (result is not none) == may_see(db, user, number)
  claim if result is some(found) { found.number == number }

  stored = try db.projects.get(number)
  Project { number, owner_id: stored.owner, description: try open(user, stored) }
}

// A researcher's own projects, or all of them for a technician: either the archived ones, or the
// rest. The newest comes first.
pub fn projects(db: State, user: User, is_archived: Bool) -> List<Project> {
  claim every number: Int {
    (may_see(db, user, number) and db.requests.row(number)?.is_archived == is_archived)
      == any found in result { found.number == number }
  }

  numbers = db.project_numbers(is_archived)
  looked_up = numbers.map(number => find_project(db, user, number))
  prove every number: Int {
    if may_see(db, user, number) and numbers.has(number) {
      any i in 0..numbers.size { numbers[i] == number and looked_up[i]?.number == number }
    }
  }

  looked_up.filter_map(found => found).reversed()
}

// Someone else's project gets the same answer as one that doesn't exist.
pub fn project(db: State, user: User, number: Int) -> Project {
  find_project(db, user, number)
    else fail calls.not_found("That project has been withdrawn, or isn't one of yours.")
}

pub fn may_see_bills(db: State, user: User, number: Int) -> Bool {
  find_project(db, user, number) is not none
}

pub fn may_change(user: User, found: Project) -> Bool { found.owner_id == user.id }

pub fn own_project(db: State, user: User, number: Int) -> Project {
  claim if succeeds { db.projects.row(number)?.owner == user.id }

  found = project(db, user, number)
  if not may_change(user, found) {
    fail calls.forbidden("Only this project's researcher can change it.")
  }

  found
}

// What someone is told about a project that they come across in the queue or in a run. The name and
// the researcher are none unless they may see that project.
pub data Label { number: Int, code: Text, name: Text?, researcher: Text?, is_mine: Bool }

pub Label is fields.Fields

pub fn label(db: State, user: User, number: Int) -> Label {
  found = find_project(db, user, number)
  Label {
    number,
    code: code(number),
    name: found?.description.name,
    researcher: found.map(it => account.name_of(db, it.owner_id)),
    is_mine: found?.owner_id == user.id,
  }
}
