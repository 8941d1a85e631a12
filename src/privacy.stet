// Proves that no query gives away a secret of someone else's project. Nothing calls this code.
import server/backend { User }
import server/private_rows { Private }
import ../share/reads { SomeReads }
import ./access
import ./bills
import ./drafting
import ./holds
import ./next_run
import ./projects
import ./results
import ./runs
import ./state { BillGrant, Description, Hold, State }

// Who a project belongs to, what they wrote about it, why it's on hold, if it is, and the grant and
// the moves of its bill for any one run.
pub data Secret {
  number: Int,
  owner_id: Text,
  description: Description,
  hold: Hold,
  run: Int,
  grant: BillGrant,
}

// Returns false if the user may know this project's secret, either as it was or as it would be.
fn swap_secret(edit db: State, user: User, other: Secret) -> Bool {
  // These are steps toward the proofs below. The body says what's hidden, and from whom.
  claim identical(
    db.projects.entries().map(row => row.0),
    (old db).projects.entries().map(row => row.0),
  )
  claim identical(db.holds.entries().map(row => row.0), (old db).holds.entries().map(row => row.0))
  claim every asked: Int { db.holds.has(asked) == (old db).holds.has(asked) }
  claim every asked: Int {
    identical(access.find_project(db, user, asked), access.find_project(old db, user, asked))
  }

  claim every asked: Int {
    identical(access.label(db, user, asked), access.label(old db, user, asked))
  }

  claim identical(drafting.candidates(db), drafting.candidates(old db))
  claim every bill: (Int, Int) {
    not access.may_see(db, user, bill.0)
      or identical(db.grants.row(bill), (old db).grants.row(bill))
  }

  claim every priced: bills.PricedReceipt {
    identical(bills.bill_for(db, user, priced), bills.bill_for(old db, user, priced))
  }

  number = other.number
  stored = db.projects.get(number) else return false
  if user.role >= 1 or stored.owner == user.id or other.owner_id == user.id { return false }
  db.projects.put(number, Private(other.owner_id, other.description))
  if db.holds.has(number) { db.holds.put(number, Private(other.owner_id, other.hold)) }
  bill = (number, other.run)
  if db.grants.has(bill) { db.grants.put(bill, Private(other.owner_id, other.grant)) }
  true
}

type Outcome<T, E> = replied(T) | refused(E)

fn outcome<T, E>(f: fn() -> T fails E) -> Outcome<T, E> {
  :replied(f() catch failure { return :refused(failure) })
}

// Asks twice, with the secret swapped in between, and compares the replies or the refusals.
fn is_hidden<T: Owned, E: Owned>(
  edit db: State,
  user: User,
  other: Secret,
  ask: fn(State) -> T fails E,
) -> ProofOnly<Bool> fails nothing {
  before = outcome(() => ask(db))
  if not swap_secret(edit db, user, other) { return proof_only(true) }
  after = outcome(() => ask(db))
  proof_only(identical(before, after))
}

// ## One proof for each query that reads a project, a request or a run

pub fn project_list_hides(
  edit db: State,
  user: User,
  other: Secret,
  is_archived: Bool,
) -> ProofOnly<Bool> {
  claim result

  is_hidden(edit db, user, other, it => projects.list(user, it, is_archived))
}

pub fn archived_count_hides(edit db: State, user: User, other: Secret) -> ProofOnly<Bool> {
  claim result

  is_hidden(edit db, user, other, it => projects.archived_count(user, it))
}

pub fn project_hides(edit db: State, user: User, other: Secret, asked: Int) -> ProofOnly<Bool> {
  claim result

  is_hidden(edit db, user, other, it => projects.one(user, it, asked))
}

pub fn hold_hides(edit db: State, user: User, other: Secret, asked: Int) -> ProofOnly<Bool> {
  claim result

  is_hidden(edit db, user, other, it => holds.of_project(user, it, asked))
}

pub fn draft_hides(
  edit db: State,
  user: User,
  other: Secret,
  capacity: SomeReads?,
  choices: next_run.Choices,
) -> ProofOnly<Bool> {
  claim result

  is_hidden(edit db, user, other, it => next_run.draft(user, it, capacity, choices))
}

pub fn run_list_hides(edit db: State, user: User, other: Secret) -> ProofOnly<Bool> {
  claim result

  is_hidden(edit db, user, other, it => runs.list(user, it))
}

pub fn run_hides(edit db: State, user: User, other: Secret, asked: Int) -> ProofOnly<Bool> {
  claim result

  is_hidden(edit db, user, other, it => runs.one(user, it, asked))
}

pub fn results_sheet_hides(
  edit db: State,
  user: User,
  other: Secret,
  asked: Int,
) -> ProofOnly<Bool> {
  claim result

  is_hidden(edit db, user, other, it => results.sheet(user, it, asked))
}

pub fn bill_list_hides(edit db: State, user: User, other: Secret) -> ProofOnly<Bool> {
  claim result

  is_hidden(edit db, user, other, it => bills.list(user, it))
}

pub fn project_bills_hides(
  edit db: State,
  user: User,
  other: Secret,
  asked: Int,
) -> ProofOnly<Bool> {
  claim result

  is_hidden(edit db, user, other, it => bills.of_project(user, it, asked))
}
