import calls { Seen }
import test_tabs { css }
import server/scenarios { wait }
import ../share/reads { short }
import ./helpers/accounts { joined, signed_in }
import ./helpers/lab_calls {
  add_project, amounts, correct_run, drafted, million, place_run, record_run, resize_to, seen_basis,
}
import ./helpers/labs { Cast, empty_lab, first_figures, lab_with_a_run, recorded_lab }
import ./helpers/screens { rows, stats }
import ./main { play }
import ./projects

test "shortfalls go into the next run ahead of requests, and older ones first" with scenarios {
  play(() => {
    Cast { ann, bo, admin } = empty_lab()
    bear = add_project(ann, "Cave bear", 40)
    _ = (add_project(bo, "Mammoth", 60), add_project(bo, "Wolf", 500))
    record_run(admin, place_run(admin, 100), 1_000, [45, 30])
    resize_to(ann, bear, 100)
    expect drafted(ann, 1_000) == ["P2 30", "P3 500", "P1 55"]

    // Project 1 is the oldest, but its shortfall is newer than project 2's.
    record_run(admin, place_run(admin, 1_000), 1_000, [10, 480, 5])
    expect drafted(ann, 1_000) == ["P2 20", "P1 50", "P3 20"]
    expect drafted(ann, 25) == ["P2 20", "P1 5"]
  })
}

test "a run is recorded once, in full, by a technician, and then can't be taken back"
    with scenarios {
  play(() => {
    (ann, admin) = (joined("ann"), signed_in("admin"))
    bear = add_project(ann, "Cave bear", 40)
    seen = seen_basis(admin, place_run(admin, 100))
    figures = Figures { cost: 100, received: [30] }
    expect ann.send(Server.results.record(seen, figures)) fails e and e.kind is :forbidden
    expect record_run(admin, 1, 100, []) fails e and e.message.contains("one count for each")
    expect record_run(admin, 1, 100, [1, 2]) fails e and e.message.contains("one count for each")

    admin.send(Server.results.record(seen, figures))
    expect admin.send(Server.results.record(seen, figures)) fails e
      and e.message == "Run 1 has already been recorded."
    expect admin.send(Server.runs.take_back(Seen.of(seen.value.run))) fails e
      and e.message.contains("can't be taken back")
    expect ann.send(Server.projects.one(bear)).summary.progress.outstanding == 10
  })
}

test "results aren't saved against a raise that the technician hasn't seen" with scenarios {
  play(() => {
    (ann, admin) = (joined("ann"), signed_in("admin"))
    bear = add_project(ann, "Cave bear", 40)
    stale = seen_basis(admin, place_run(admin, 100))
    resize_to(ann, bear, 70)
    expect admin.send(Server.results.record(stale, Figures { cost: 100, received: [50] })) fails e
      and e.message.contains("A request has changed")
  })
}

test "a technician sees the bills as they type, and a blank count is caught"
    with scenarios, test_tabs {
  play(() => {
    Cast { ann, admin, .. } = lab_with_a_run()
    tab = admin.open_tab("/runs/1")
    tab.click("Record results")
    tab.type("Cost of the run (EUR)", "1,500")
    tab.type("Unassigned and control reads", "13M")
    tab.type("Reads for P1", "36,000,000")
    tab.type("Reads for P3", "59M")
    tab.click("Record and bill")
    expect tab.is_visible("Enter a count for P2, such as 12,483,221 or 0.") and stats(tab) == []

    tab.type("Reads for P2", "12M")
    expect rows(tab, "Counts") == [
      "P1 Cave bear ann | 30M |  | 6M free extra | €375.00",
      "P2 Wolf ann | 20M |  | 8M short | €150.00",
      "P3 Mammoth bo | 50M |  | In full | €737.50",
    ]
    expect stats(tab) == [
      "Yield 120M",
      "Per million reads €12.50",
      "Projects pay €1,262.50",
      "The lab pays €237.50",
    ]
    tab.click("Record and bill")
    expect tab.address() == "/runs/1"
    expect drafted(ann, 100 * million) == ["P2 8000000", "P3 21000000"]
    expect ann.open_tab("/runs/1/results")
      .is_visible("Only a technician can record a run's results.")
  })
}

test "a technician is warned of a poor yield, and has the lab pay for it"
    with scenarios, test_tabs {
  play(() => {
    tab = lab_with_a_run().admin.open_tab("/runs/1/results")
    tab.type("Cost of the run (EUR)", "1000")
    for (code, count) in [("P1", "4M"), ("P2", "0"), ("P3", "6M")] {
      tab.type("Reads for {code}", count)
    }

    expect tab.has_text(css(".alert.warning"), "This run gave 10% of the 100M reads")
    expect stats(tab)[1..]
      == ["Per million reads €100.00", "Projects pay €1,000.00", "The lab pays €0.00"]
    tab.click("The lab pays for the missing reads")
    expect stats(tab)[1..]
      == ["Per million reads €10.00", "Projects pay €100.00", "The lab pays €900.00"]
  })
}

test "a correction changes the bills and the shortfalls, and a surplus stays free" with scenarios {
  play(() => {
    Cast { ann, admin, .. } = recorded_lab()
    resize_to(ann, 1, 100 * million)
    received: List<Reads> = [66 * million, 21 * million, 50 * million]
    correct_run(admin, 1, Figures { ..first_figures, received })
    expect amounts(admin) == ["P1 300.00", "P2 200.00", "P3 500.00"]
    expect drafted(ann, 100 * million) == ["P3 30000000", "P1 34000000"]
  })
}

test "a run's cost and a count are corrected together, after a later run" with scenarios {
  play(() => {
    admin = recorded_lab().admin
    record_run(admin, place_run(admin, 8 * million), 80, [8 * million])
    correct_run(admin, 1, Figures { ..first_figures, cost: 1_200 })
    expect amounts(admin) == ["P2 80.00", "P1 300.00", "P2 120.00", "P3 590.00"]

    received: List<Reads> = [36 * million, 17 * million, 59 * million]
    correct_run(admin, 1, Figures { ..first_figures, cost: 1_250, received })
    expect amounts(admin) == ["P2 30.00", "P1 300.00", "P2 170.00", "P3 590.00"]
  })
}

test "a correction needs a technician, a recorded run, a change and the latest figures"
    with scenarios {
  play(() => {
    Cast { ann, admin, .. } = lab_with_a_run()
    expect correct_run(admin, 1, first_figures) fails e and e.message.contains("no results")
    admin.send(Server.results.record(seen_basis(admin, 1), first_figures))
    expect correct_run(admin, 1, first_figures) fails e and e.message.contains("already saved")

    free = Server.results.correct(seen_basis(admin, 1), Figures { ..first_figures, cost: 0 }, "No")
    expect ann.send(free) fails e and e.kind is :forbidden
    correct_run(admin, 1, Figures { ..first_figures, cost: 1_200 })
    expect admin.send(free) fails e and e.message.contains("has just corrected")
  })
}

test "a technician corrects a run, and its researchers see what changed and why"
    with scenarios, test_tabs {
  play(() => {
    Cast { ann, admin, .. } = recorded_lab()
    _ = place_run(admin, 8 * million)
    office = admin.open_tab("/runs/1")
    office.click("Correct results")
    expect office.value("Reads for P1") == "36,000,000" and stats(office)[0] == "Yield 120M"
    expect office.count(css("input[readonly]")) == 0
    office.type("Cost of the run (EUR)", "1200")
    office.type("Reads for P1", "26M")
    office.type("Unassigned and control reads", "23M")
    office.type("What was wrong?", "An index was swapped")
    office.click("Save the correction")

    tab = ann.open_tab("/runs/1")
    expect tab.texts(css(".corrections :is(strong, p)")) == [
      "An index was swapped",
      "Cost: €1,500.00 → €1,200.00",
      "P1: 36,000,000 → 26,000,000 reads",
      "Unassigned: 13,000,000 → 23,000,000 reads",
    ]
    expect rows(tab, "Shares")[0] == "P1 Cave bear Yours | 30M | 26M | 4M short |  | 26M | €260.00"
    expect not tab.is_visible("Correct results")
  })
}

test "each correction is previewed as it's billed, and stays listed under its technician's name"
    with scenarios, test_tabs {
  play(() => {
    Cast { bo, admin, .. } = recorded_lab()
    resize_to(bo, 3, 200 * million)

    // Mammoth was planned 50M and owed 80M, so of 90M it pays for 80M, whatever it wants now.
    office = joined("tess", :technician).open_tab("/runs/1/results")
    office.type("Reads for P3", "90M")
    office.type("Unassigned and control reads", "12M")
    expect rows(office, "Counts")[2].ends_with("10M free extra | €800.00")
    office.type("What was wrong?", "A lane was missed")
    office.click("Save the correction")
    expect amounts(bo) == ["P3 800.00"]

    poor = Figures {
      cost: 1_500,
      received: [36 * million, 12 * million, 30 * million],
      unassigned: 12 * million,
      lab_pays_missing: true,
    }

    correct_run(admin, 1, poor)
    tab = bo.open_tab("/runs/1")
    expect tab.texts(css(".who-pays .legend li")).has("Never produced 10M")
    correct_run(admin, 1, Figures { ..poor, lab_pays_missing: false })
    tab.reload()
    expect tab.texts(css(".corrections :is(strong, p, small)")) == [
      "A lane was missed",
      "P3: 59,000,000 → 90,000,000 reads",
      "Unassigned: 13,000,000 → 12,000,000 reads",
      "tess, Mar 1, 2027",
      "A typo",
      "P3: 90,000,000 → 30,000,000 reads",
      "The lab now pays for the missing reads.",
      "Admin, Mar 1, 2027",
      "A typo",
      "The lab no longer pays for the missing reads.",
      "Admin, Mar 1, 2027",
    ]
  })
}

test "a technician who is still typing can't undo what another has just saved"
    with scenarios, test_tabs {
  play(() => {
    admin = lab_with_a_run().admin
    tab = admin.open_tab("/runs/1/results")
    tab.type("Cost of the run (EUR)", "999")
    admin.send(Server.results.record(seen_basis(admin, 1), first_figures))
    wait(2s)
    expect tab.is_visible("Someone else has saved figures for this run since you began.")
    expect tab.value("Cost of the run (EUR)") == "999"
    expect tab.is_disabled("Record and bill")

    tab.click("Start from theirs")
    expect tab.value("Cost of the run (EUR)") == "1500.00" and tab.is_visible("Save the correction")
  })
}
