// The queue and the draft of the saved requests. src/queue.stet has the rules for both, and this
// gives it the rows, and proves what its answers mean for them.
import ../share/reads { SomeReads }
import ./pool { Settings }
import ./queue
import ./state { State }

// Everything that's waiting for a run and isn't on hold.
pub fn waiting(db: State) -> List<queue.Entry> {
  claim every entry in result {
    db.requests.row(entry.project)?.is_archived == false and not db.holds.has(entry.project)
  }

  claim every number, request in db.requests.contents() {
    db.holds.has(number) or queue.has_all_of(result, number, request)
  }

  claim result.sum(entry => entry.reads) == reads_waiting(db)

  spec rows = db.requests.entries()
  prove every number, request in db.requests.contents() {
    any i in 0..rows.size { rows[i].0 == number and identical(rows[i].1, request) }
  }

  queue.entries_of_all(candidates(db))
}

// How many entries a researcher has in the queue, counting those that are on hold.
pub fn places_of(db: State, owner_id: Str) -> Int {
  var places = 0
  for row in db.projects.all() {
    if row.value().owner != owner_id { continue }
    places += queue.entries_of(row.key(), db.request_of(row.key())).size
  }

  places
}

pub fn candidates(db: State) -> List<queue.Candidate> {
  rows = db.requests.all().to_list()
  rows.map(((number, request)) => queue.Candidate {
    number,
    request,
    is_held: db.holds.has(number),
  })
}

spec fn reads_waiting(db: State) -> Int {
  db.requests.entries()
    .sum(((number, request)) => if db.holds.has(number) { 0 } else { request.queued() })
}

// What each project is planned for in such a run, in the order of the queue.
pub fn shares(db: State, capacity: SomeReads, settings: Settings) -> Map<Int, Int> {
  // Nobody gets more than is outstanding, and a project that's on hold or archived gets nothing.
  claim every number, planned in result {
    db.requests.row(number) is some(request)
      and not db.holds.has(number)
      and not request.is_archived
      and 0 < planned <= request.queued()
  }

  // The run is never overfilled, and has no smallest share to spare while anyone else waits.
  claim queue.fills(result, reads_waiting(db), capacity, settings)

  // If any project gets a read from past some point in the draft's order, then every project that
  // isn't on hold gets all that it has before that point.
  claim every point: queue.Point {
    every lucky, planned in result {
      every number, _ in db.requests.contents() {
        if planned > reads_before(db, lucky, point, settings) and not db.holds.has(number) {
          (result.get(number) else 0) >= reads_before(db, number, point, settings)
        }
      }
    }
  }

  // Whatever the settings, and holds apart, no read is planned while a shortfall ahead of it goes
  // without.
  claim every mark: queue.Entry {
    every lucky, planned in result {
      every number, _ in db.requests.contents() {
        is_passed = mark.place is :shortfall(_) and planned > reads_ahead(db, lucky, mark)
        if is_passed and not db.holds.has(number) {
          (result.get(number) else 0) >= reads_ahead(db, number, mark)
        }
      }
    }
  }

  queue.shares(waiting(db), capacity, settings)
}

spec fn reads_ahead(db: State, number: Int, mark: queue.Entry) -> Int {
  request = db.requests.row(number) else return 0
  queue.reads_ahead(queue.entries_of(number, request), number, mark)
}

spec fn reads_before(db: State, number: Int, point: queue.Point, settings: Settings) -> Int {
  request = db.requests.row(number) else return 0
  queue.reads_before(queue.entries_of(number, request), number, point, settings.fair_share)
}

// The next run is taken to be as large as the last. The first is an Illumina NextSeq's.
pub fn usual_capacity(db: State) -> SomeReads {
  db.runs.get(db.runs.size())?.capacity else 400_000_000
}

pub fn usual_settings(db: State) -> Settings {
  db.runs.get(db.runs.size())?.settings else Settings {}
}
