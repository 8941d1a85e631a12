// The grant that each bill is made out to.
import calls { Seen }
import server/backend { Staff, Tx, User }
import server/private_rows { Private }
import server/rules { no_caller }
import ./access
import ./run { Reason }
import ./state { BillGrant, database, Grant, Move, State }

// Makes a bill out to its project's grant of today, unless it has been made out already.
pub fn make_out(edit db: State, project: Int, run: Int) {
  if db.grants.has((project, run)) { return }
  stored = db.projects.get(project) else panic("every project has one request")
  db.grants.put((project, run), access.grant_for_a_bill(stored))
}

// Earlier releases saved no grant with a bill, and showed its project's. This runs before anyone
// can edit that.
pub fn make_out_old_bills() {
  database.change(no_caller(), (db, _) => {
    for (project, request) in db.requests.all().to_list() {
      for delivery in request.deliveries { make_out(edit db, project, delivery.run) }
    }
  })
}

// A bill's grant, as the technician saw it when they chose to move it.
pub data MadeOut { project: Int, run: Int, grant: Text }

export mutation move_bill(
  staff: Staff,
  edit db: State,
  edit tx: Tx,
  seen: Seen<MadeOut>,
  grant: Grant,
  reason: Reason,
) {
  spec bill = (seen.value.project, seen.value.run)

  // Just that bill moves, to the grant that was entered and for the reason that was given.
  claim db.grants.differs_only_at((old db).grants, bill)
  claim if succeeds {
    db.grants.row(bill) is some(row)
      and access.open(User.of_staff(staff), row) is some(saved)
      and saved.grant == grant
      and saved.moves.last()?.reason == reason
  }

  (project, run) = (seen.value.project, seen.value.run)
  stored = db.grants.get((project, run)) else fail calls.not_found("There's no such bill.")
  was = access.open(User.of_staff(staff), stored) else panic("a technician sees every bill")
  seen.check_unchanged(
    MadeOut { project, run, grant: was.grant },
    "Someone else has just moved this bill.",
  )
  if grant == was.grant {
    fail calls.invalid("It's already on that grant.", field: "grant")
  }

  moves = was.moves + [Move { at: tx.now, by: tx.user_id, reason, from: was.grant, to: grant }]
  db.grants.put((project, run), Private(stored.owner, BillGrant { grant, moves }))
}
