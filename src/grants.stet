// Making out each new bill to its project's grant, and moving a bill to another.
import calls { Seen }
import server/backend { Staff, Tx, User }
import server/private_rows { Private }
import server/rules { no_caller }
import ./access
import ./grant_name { Grant, TypedGrant }
import ./run { Reason }
import ./state { BillGrant, database, Move, State }

// Makes out each of these bills, by project and run, to its project's grant of today. One that has
// been made out already stays as it is.
pub fn make_out(edit db: State, bills: [(Int, Int)]) {
  claim every bill in bills { db.grants.has(bill) }
  claim only_makes_out(old db, db, bills)

  for at, bill in bills {
    invariant every i in 0..at { db.grants.has(bills[i]) }
    invariant only_makes_out(old db, db, bills)

    if db.grants.has(bill) { continue }
    stored = db.projects.get(bill.0) else panic("every project has one request")
    db.grants.put(bill, access.grant_for_a_bill(stored))
  }
}

spec fn only_makes_out(before: State, after: State, bills: [(Int, Int)]) -> Bool {
  every bill: (Int, Int) {
    identical(after.grants.row(bill), before.grants.row(bill))
      or (before.grants.row(bill) is none
        and bills.has(bill)
        and before.projects.row(bill.0) is some(stored)
        and identical(after.grants.row(bill), some(access.grant_for_a_bill(stored))))
  }
}

// Earlier releases saved no grant with a bill, and showed its project's. This runs before anyone
// can edit that.
pub fn make_out_old_bills() {
  database.change(no_caller(), (db, _) => {
    bills = db.requests.all().to_list().flat_map(((project, request)) => {
      request.deliveries.map(delivery => (project, delivery.run))
    })

    make_out(edit db, bills)
  })
}

// A bill's grant, as the technician saw it when they chose to move it.
pub data MadeOut { project: Int, run: Int, grant: Text }

export mutation move_bill(
  staff: Staff,
  edit db: State,
  edit tx: Tx,
  seen: Seen<MadeOut>,
  grant: TypedGrant,
  reason: Reason,
) {
  spec bill = (seen.value.project, seen.value.run)

  // Just that bill moves, to the grant that was entered and for the reason that was given.
  claim db.grants.differs_only_at((old db).grants, bill)
  claim if succeeds {
    db.grants.row(bill) is some(row)
      and access.open(User.of_staff(staff), row) is some(saved)
      and saved.grant == Grant(grant)
      and saved.moves.last()?.reason == reason
  }

  (project, run) = (seen.value.project, seen.value.run)
  stored = db.grants.get((project, run)) else fail calls.not_found("There's no such bill.")
  was = access.open(User.of_staff(staff), stored) else panic("a technician sees every bill")
  seen.check_unchanged(
    MadeOut { project, run, grant: was.grant.name },
    "Someone else has just moved this bill.",
  )
  to = Grant(grant)
  if to == was.grant {
    fail calls.invalid("It's already on that grant.", field: "grant")
  }

  moves = was.moves + [Move { at: tx.now, by: tx.user_id, reason, from: was.grant, to }]
  db.grants.put((project, run), Private(stored.owner, BillGrant { grant: to, moves }))
}
