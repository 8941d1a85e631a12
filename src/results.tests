import calls { Seen }
import test_tabs { css }
import server/scenarios { wait }
import ./helpers/accounts { joined, signed_in }
import ./helpers/lab_calls {
  add_project, drafted, million, place_run, record_run, resize_to, seen_basis,
}
import ./helpers/labs { Cast, empty_lab, first_figures, lab_with_a_run }
import ./helpers/screens { rows, stats }
import ./main { play }
import ./projects

test "shortfalls go into the next run ahead of requests, and older ones first" with scenarios {
  play(() => {
    Cast { ann, bo, admin } = empty_lab()
    bear = add_project(ann, "Cave bear", 40)
    _ = (add_project(bo, "Mammoth", 60), add_project(bo, "Wolf", 500))
    record_run(admin, place_run(admin, 100), 1_000, [45, 30])
    resize_to(ann, bear, 100)
    expect drafted(ann, 1_000) == ["P2 30", "P3 500", "P1 55"]

    // Project 1 is the oldest, but its shortfall is newer than project 2's.
    record_run(admin, place_run(admin, 1_000), 1_000, [10, 480, 5])
    expect drafted(ann, 1_000) == ["P2 20", "P1 50", "P3 20"]
    expect drafted(ann, 25) == ["P2 20", "P1 5"]
  })
}

test "a run is recorded once, in full, by a technician, and then can't be taken back"
    with scenarios {
  play(() => {
    (ann, admin) = (joined("ann"), signed_in("admin"))
    bear = add_project(ann, "Cave bear", 40)
    seen = seen_basis(admin, place_run(admin, 100))
    figures = Figures { cost: 100, received: [30] }
    expect ann.send(Server.results.record(seen, figures)) fails e and e.kind is :forbidden
    expect record_run(admin, 1, 100, []) fails e and e.message.contains("one count for each")
    expect record_run(admin, 1, 100, [1, 2]) fails e and e.message.contains("one count for each")

    admin.send(Server.results.record(seen, figures))
    expect admin.send(Server.results.record(seen, figures)) fails e
      and e.message == "Run 1 has already been recorded."
    expect admin.send(Server.runs.take_back(Seen.of(seen.value.run))) fails e
      and e.message.contains("can't be taken back")
    expect ann.send(Server.projects.one(bear)).summary.progress.outstanding == 10
  })
}

test "results aren't saved against a raise that the technician hasn't seen" with scenarios {
  play(() => {
    (ann, admin) = (joined("ann"), signed_in("admin"))
    bear = add_project(ann, "Cave bear", 40)
    stale = seen_basis(admin, place_run(admin, 100))
    resize_to(ann, bear, 70)
    expect admin.send(Server.results.record(stale, Figures { cost: 100, received: [50] })) fails e
      and e.message.contains("A request has changed")
  })
}

test "a technician sees the bills as they type, and a blank count is caught"
    with scenarios, test_tabs {
  play(() => {
    Cast { ann, admin, .. } = lab_with_a_run()
    tab = admin.open_tab("/runs/1")
    tab.click("Record results")
    tab.type("Cost of the run (EUR)", "1,500")
    tab.type("Unassigned and control reads", "13M")
    tab.type("Reads for P1", "36,000,000")
    tab.type("Reads for P3", "59M")
    tab.click("Record and bill")
    expect tab.is_visible("Enter a count for P2, such as 12,483,221 or 0.") and stats(tab) == []

    tab.type("Reads for P2", "12M")
    expect rows(tab, "Counts") == [
      "P1 Cave bear ann | 30M |  | 6M free extra | €375.00",
      "P2 Wolf ann | 20M |  | 8M short | €150.00",
      "P3 Mammoth bo | 50M |  | In full | €737.50",
    ]
    expect stats(tab) == [
      "Yield 120M",
      "Per million reads €12.50",
      "Projects pay €1,262.50",
      "The lab pays €237.50",
    ]
    tab.click("Record and bill")
    expect tab.address() == "/runs/1"
    expect drafted(ann, 100 * million) == ["P2 8000000", "P3 21000000"]
    expect ann.open_tab("/runs/1/results")
      .is_visible("Only a technician can record a run's results.")
  })
}

test "a technician is warned of a poor yield, and has the lab pay for it"
    with scenarios, test_tabs {
  play(() => {
    tab = lab_with_a_run().admin.open_tab("/runs/1/results")
    tab.type("Cost of the run (EUR)", "1000")
    for (code, count) in [("P1", "4M"), ("P2", "0"), ("P3", "6M")] {
      tab.type("Reads for {code}", count)
    }

    expect tab.has_text(css(".alert.warning"), "This run gave 10% of the 100M reads")
    expect stats(tab)[1..]
      == ["Per million reads €100.00", "Projects pay €1,000.00", "The lab pays €0.00"]
    tab.click("The lab pays for the missing reads")
    expect stats(tab)[1..]
      == ["Per million reads €10.00", "Projects pay €100.00", "The lab pays €900.00"]
  })
}

test "a technician who is still typing can't undo what another has just saved"
    with scenarios, test_tabs {
  play(() => {
    admin = lab_with_a_run().admin
    tab = admin.open_tab("/runs/1/results")
    tab.type("Cost of the run (EUR)", "999")
    admin.send(Server.results.record(seen_basis(admin, 1), first_figures))
    wait(2s)
    expect tab.is_visible("Someone else has saved figures for this run since you began.")
    expect tab.value("Cost of the run (EUR)") == "999"
    expect tab.is_disabled("Record and bill")

    tab.click("Start from theirs")
    expect tab.value("Cost of the run (EUR)") == "1500.00" and tab.is_visible("Save the correction")
  })
}
