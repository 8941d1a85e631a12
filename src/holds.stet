// Keeping a project out of the drafts, as when its library has run out. Its reads keep their turns,
// so it has its old place again once it's released.
import calls { Seen }
import server/backend { Staff, Tx, User }
import server/private_rows { Private }
import ../share/project_code { code }
import ./access
import ./account
import ./run { Reason }
import ./state { Hold, State }

// A hold, with the name of the technician who made it.
pub data HoldNotice { project: Int, reason: Text, at: Moment, by: Text }

export query of_project(user: User, db: State, number: Int) -> HoldNotice? {
  _ = access.project(db, user, number)
  hold = try access.open(user, try db.holds.get(number))
  HoldNotice { project: number, reason: hold.reason, at: hold.at, by: account.name_of(db, hold.by) }
}

export mutation hold(_: Staff, edit db: State, edit tx: Tx, number: Int, reason: Reason) {
  owner_id =
    db.projects.get(number)?.owner else fail calls.not_found("{code(number)} has been withdrawn.")
  if db.holds.has(number) { fail calls.invalid("{code(number)} is already on hold.") }
  if db.request_of(number).outstanding() == 0 {
    fail calls.invalid("{code(number)} has all its reads, so there's nothing to hold.")
  }

  db.holds.insert(number, Private(owner_id, Hold { reason, at: tx.now, by: tx.user_id }))
}

// Releases the hold that the technician saw, and not one that someone has made since.
export mutation release(staff: Staff, edit db: State, seen: Seen<HoldNotice>) {
  number = seen.value.project
  notice = of_project(User.of_staff(staff), db, number)
    else fail calls.invalid("{code(number)} isn't on hold.")
  seen.check_unchanged(notice, "{code(number)} has been put on hold again. Check why.")
  db.holds.remove(number)
}
