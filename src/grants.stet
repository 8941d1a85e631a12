// The grant that each bill is made out to.
import server/rules { no_caller }
import ./access
import ./state { database, State }

// Makes a bill out to its project's grant of today, unless it has been made out already.
pub fn make_out(edit db: State, project: Int, run: Int) {
  if db.grants.has((project, run)) { return }
  stored = db.projects.get(project) else panic("every project has one request")
  db.grants.put((project, run), access.grant_for_a_bill(stored))
}

// Earlier releases saved no grant with a bill, and showed its project's. This runs before anyone
// can edit that.
pub fn make_out_old_bills() {
  database.change(no_caller(), (db, _) => {
    for (project, request) in db.requests.all().to_list() {
      for delivery in request.deliveries { make_out(edit db, project, delivery.run) }
    }
  })
}
