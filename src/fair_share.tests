// The fair share, which limits one project while others wait.
import test_tabs { css }
import server/scenarios { TestClient }
import ../share/reads { short }
import ./helpers/accounts { joined, signed_in }
import ./helpers/lab_calls { add_project, million, place_run, pool_of, queue_of, record_run }
import ./helpers/screens { rows }
import ./holds
import ./main { play }
import ./next_run { Choices }

const fair_150m = Choices { fair_share: :reads(150 * million) }

// Ann's P1 requests 2,000M, her P2 5M and her P3 300M. Returns her and the admin.
fn lab_with_a_genome() -> (TestClient, TestClient) {
  ann = joined("ann")
  for (name, millions) in [("Genome", 2_000), ("Screening", 5), ("Capture", 300)] {
    _ = add_project(ann, name, millions * million)
  }

  (ann, signed_in("admin"))
}

test "a large project gets its fair share, and then whatever nobody else is waiting for"
    with scenarios {
  play(() => {
    (_, admin) = lab_with_a_genome()
    expect pool_of(admin, 400 * million, fair_150m) == ["P1 245M", "P2 5M", "P3 150M"]
    expect pool_of(admin, 150 * million, fair_150m) == ["P1 150M"]
    admin.send(Server.holds.hold(1, "No library"))
    expect pool_of(admin, 400 * million, fair_150m) == ["P2 5M", "P3 300M"]
  })
}

// The same once a run with that fair share has fallen short, and P4 has requested 120M.
fn lab_after_a_fair_run() -> (TestClient, TestClient) {
  (ann, admin) = lab_with_a_genome()
  run = place_run(admin, 400 * million, fair_150m)
  record_run(admin, run, 1_000, [45 * million, 5 * million, 100 * million])
  _ = add_project(ann, "Wolf", 120 * million)
  (ann, admin)
}

test "shortfalls count toward the fair share but never go behind, and nobody loses a place"
    with scenarios {
  play(() => {
    (ann, admin) = lab_after_a_fair_run()
    expect queue_of(ann) == [
      "P1 200M short from run 1", "P3 50M short from run 1", "P1 1.75B requested",
      "P3 150M requested", "P4 120M requested",
    ]
    expect ann.send(Server.next_run.draft(none)).lines.map(line => short(line.planned))
      == ["200M", "50M", "0", "100M", "50M"]
    expect pool_of(admin, 400 * million, Choices { fair_share: :off }) == ["P1 350M", "P3 50M"]
  })
}

test "the queue marks a line that the fair share has cut, and not one that fits all the same"
    with scenarios, test_tabs {
  play(() => {
    (_, admin) = lab_with_a_genome()
    tab = admin.open_tab("/next-run")
    tab.type("Fair share", "150M")
    expect rows(tab, "Queue") == [
      "P1 Genome ann | 1. Requested Mar 1, 2027 Cut by the fair share | 2B | Only 245M",
      "P2 Screening ann | 2. Requested Mar 1, 2027 | 5M | 5M",
      "P3 Capture ann | 3. Requested Mar 1, 2027 Cut by the fair share | 300M | Only 150M",
    ]

    admin.send(Server.holds.hold(1, "No library"))
    tab.reload()
    expect rows(tab, "Queue") == [
      "P2 Screening ann | 1. Requested Mar 1, 2027 | 5M | 5M",
      "P3 Capture ann | 2. Requested Mar 1, 2027 | 300M | 300M",
    ]
    expect tab.is_visible("Spare 95M")
  })
}

test "a researcher's draft has the latest fair share, and a line that just doesn't fit isn't marked"
    with scenarios, test_tabs {
  play(() => {
    (ann, _) = lab_after_a_fair_run()
    expect rows(ann.open_tab("/next-run"), "Queue") == [
      "P1 Genome Yours | 1. Shortfall from run 1 | 200M | 200M",
      "P3 Capture Yours | 2. Shortfall from run 1 | 50M | 50M",
      "P1 Genome Yours | 3. Requested Mar 1, 2027 Cut by the fair share | 1.75B | Doesn't fit",
      "P3 Capture Yours | 4. Requested Mar 1, 2027 Cut by the fair share | 150M | Only 100M",
      "P4 Wolf Yours | 5. Requested Mar 1, 2027 | 120M | Only 50M",
    ]
  })
}

test "the reads that are ahead of a project leave out those that went behind"
    with scenarios, test_tabs {
  play(() => {
    // A project's screen drafts with the latest run's size and settings, so P1 first has a run
    // alone.
    (ann, admin) = (joined("ann"), signed_in("admin"))
    _ = add_project(ann, "Genome", 2_150 * million)
    record_run(admin, place_run(admin, 150 * million, fair_150m), 1_000, [150 * million])
    _ = (add_project(ann, "Screening", 5 * million), add_project(ann, "Capture", 300 * million))
    expect ann.open_tab("/projects/3").texts(css(".outlook"))
      == ["Not in run 2: 155M reads are ahead of it"]
    expect ann.open_tab("/").texts(css(".outlook")) == [
      "Not in run 2: 155M reads are ahead of it",
      "Not in run 2: 150M reads are ahead of it",
      "150M drafted for run 2",
    ]
  })
}
