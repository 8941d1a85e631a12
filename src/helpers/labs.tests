// The labs that scenes in several files begin from. One that a single file uses is in that file.
import server/scenarios { TestClient }
import ../../share/billing { Figures }
import ../projects { Details }
import ../results
import ./accounts { joined, signed_in }
import ./lab_calls { add_project, million, place_run, record_run, seen_basis, set_grant }

// The people in a scene. Ann and Bo are researchers, and the admin does the technician's work.
pub data Cast { ann: TestClient, bo: TestClient, admin: TestClient }

pub fn empty_lab() -> Cast {
  Cast { ann: joined("ann"), bo: joined("bo"), admin: signed_in("admin") }
}

// Run 1 holds 100M reads: 30M and 20M for Ann's two projects, and 50M of the 80M that Bo wants.
pub fn lab_with_a_run() -> Cast {
  Cast { ann, bo, admin } = empty_lab()
  _ = (add_project(ann, "Cave bear", 30 * million), add_project(ann, "Wolf", 20 * million))
  _ = add_project(bo, "Mammoth", 80 * million)
  _ = place_run(admin, 100 * million)
  Cast { ann, bo, admin }
}

pub const first_figures = Figures {
  cost: 1_500,
  received: [36 * million, 12 * million, 59 * million],
  unassigned: 13 * million,
}

// The same once that run has given 120M reads, at €12.50 a million.
pub fn recorded_lab() -> Cast {
  Cast { ann, bo, admin } = lab_with_a_run()
  admin.send(Server.results.record(seen_basis(admin, 1), first_figures))
  Cast { ann, bo, admin }
}

// Ann's P1 asks for 20M on grant ERC-1, and Bo's P2 for 100M. Run 1 plans them 20M and 30M, and
// gives them 12M and 38M. Run 2 plans 8M and 42M, and is on the machine.
pub fn second_run_placed() -> Cast {
  Cast { ann, bo, admin } = empty_lab()
  _ = ann.send(Server.projects.add(20 * million, Details { name: "Cave bear", grant: "ERC-1" }))
  _ = add_project(bo, "Mammoth", 100 * million)
  record_run(admin, place_run(admin, 50 * million), 1_000, [12 * million, 38 * million])
  _ = place_run(admin, 50 * million)
  Cast { ann, bo, admin }
}

pub fn record_second_run(technician: TestClient) {
  record_run(technician, 2, 1_000, [10 * million, 40 * million])
}

// Ann changes P1's grant from ERC-1 to DFG-2 while run 2 is on the machine, and then blanks it.
pub fn lab_with_two_grants() -> Cast {
  Cast { ann, bo, admin } = second_run_placed()
  set_grant(ann, "DFG-2")
  record_second_run(admin)
  set_grant(ann, "")
  Cast { ann, bo, admin }
}
