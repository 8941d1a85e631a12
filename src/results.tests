import calls { Seen }
import server/scenarios { TestClient }
import ./account { joined, signed_in }
import ./main { play }
import ./next_run { place_run }
import ./projects { add_project, resize_to }

pub fn seen_basis(technician: TestClient, run: Int) -> Seen<Basis> {
  Seen.of(technician.send(Server.results.sheet(run)).basis)
}

pub fn record_run(technician: TestClient, run: Int, cost: Cost, received: List<Reads>) {
  technician.send(Server.results.record(seen_basis(technician, run), Figures { cost, received }))
}

// The next draft, as a project's code and its reads for each entry that gets any.
pub fn drafted(viewer: TestClient, capacity: Int) -> List<Text> {
  lines = viewer.send(Server.next_run.draft(capacity)).lines
  lines.filter(line => line.planned > 0).map(line => "{line.project.code} {line.planned}")
}

test "shortfalls go into the next run ahead of requests, and older ones first" with scenarios {
  play(() => {
    (ann, bo, admin) = (joined("ann"), joined("bo"), signed_in("admin"))
    bear = add_project(ann, "Cave bear", 40)
    _ = (add_project(bo, "Mammoth", 60), add_project(bo, "Wolf", 500))
    record_run(admin, place_run(admin, 100), 1_000, [45, 30])
    resize_to(ann, bear, 100)
    expect drafted(ann, 1_000) == ["P2 30", "P3 500", "P1 55"]

    // Project 1 is the oldest, but its shortfall is newer than project 2's.
    record_run(admin, place_run(admin, 1_000), 1_000, [10, 480, 5])
    expect drafted(ann, 1_000) == ["P2 20", "P1 50", "P3 20"]
    expect drafted(ann, 25) == ["P2 20", "P1 5"]
  })
}

test "a run is recorded once, in full, by a technician, and then can't be taken back"
    with scenarios {
  play(() => {
    (ann, admin) = (joined("ann"), signed_in("admin"))
    bear = add_project(ann, "Cave bear", 40)
    seen = seen_basis(admin, place_run(admin, 100))
    figures = Figures { cost: 100, received: [30] }
    expect ann.send(Server.results.record(seen, figures)) fails e and e.kind is :forbidden
    expect record_run(admin, 1, 100, []) fails e and e.message.contains("one count for each")
    expect record_run(admin, 1, 100, [1, 2]) fails e and e.message.contains("one count for each")

    admin.send(Server.results.record(seen, figures))
    expect admin.send(Server.results.record(seen, figures)) fails e
      and e.message == "Run 1 has already been recorded."
    expect admin.send(Server.runs.take_back(Seen.of(seen.value.run))) fails e
      and e.message.contains("can't be taken back")
    expect ann.send(Server.projects.one(bear)).summary.progress.outstanding == 10
  })
}

test "results aren't saved against a raise that the technician hasn't seen" with scenarios {
  play(() => {
    (ann, admin) = (joined("ann"), signed_in("admin"))
    bear = add_project(ann, "Cave bear", 40)
    stale = seen_basis(admin, place_run(admin, 100))
    resize_to(ann, bear, 70)
    expect admin.send(Server.results.record(stale, Figures { cost: 100, received: [50] })) fails e
      and e.message.contains("A request has changed")
  })
}
