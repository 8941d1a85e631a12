// The fair share, which limits one project while others wait.
import server/scenarios { TestClient }
import ../share/reads { short }
import ./account { joined, signed_in }
import ./holds
import ./main { play }
import ./next_run { Choices, million, place_run }
import ./projects { add_project }
import ./results { queue_of, record_run }
import ./top_ups { pool_of }

const fair_150m = Choices { fair_share: :reads(150 * million) }

// Ann's P1 requests 2,000M, her P2 5M and her P3 300M. Returns her and the admin.
fn lab_with_a_genome() -> (TestClient, TestClient) {
  ann = joined("ann")
  for (name, millions) in [("Genome", 2_000), ("Screening", 5), ("Capture", 300)] {
    _ = add_project(ann, name, millions * million)
  }

  (ann, signed_in("admin"))
}

test "a large project gets its fair share, and then whatever nobody else is waiting for"
    with scenarios {
  play(() => {
    admin = lab_with_a_genome().1
    expect pool_of(admin, 400 * million, fair_150m) == ["P1 245M", "P2 5M", "P3 150M"]
    expect pool_of(admin, 150 * million, fair_150m) == ["P1 150M"]
    admin.send(Server.holds.hold(1, "No library"))
    expect pool_of(admin, 400 * million, fair_150m) == ["P2 5M", "P3 300M"]
  })
}

// The same once a run with that fair share has fallen short, and P4 has requested 120M.
fn lab_after_a_fair_run() -> (TestClient, TestClient) {
  (ann, admin) = lab_with_a_genome()
  run = place_run(admin, 400 * million, fair_150m)
  record_run(admin, run, 1_000, [45 * million, 5 * million, 100 * million])
  _ = add_project(ann, "Wolf", 120 * million)
  (ann, admin)
}

test "shortfalls count toward the fair share but never go behind, and nobody loses a place"
    with scenarios {
  play(() => {
    (ann, admin) = lab_after_a_fair_run()
    expect queue_of(ann) == [
      "P1 200M short from run 1", "P3 50M short from run 1", "P1 1.75B requested",
      "P3 150M requested", "P4 120M requested",
    ]
    expect ann.send(Server.next_run.draft(none)).lines.map(line => short(line.planned))
      == ["200M", "50M", "0", "100M", "50M"]
    expect pool_of(admin, 400 * million, Choices { fair_share: :off }) == ["P1 350M", "P3 50M"]
  })
}
