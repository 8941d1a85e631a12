// Correcting a run's figures. late_corrections.tests has those that reach into later runs.
import test_tabs { css }
import server/scenarios
import ../share/billing { Figures }
import ../share/reads { Reads }
import ./helpers/accounts { joined }
import ./helpers/lab_calls {
  amounts, correct_run, drafted, million, place_run, record_run, resize_to, seen_basis,
}
import ./helpers/labs { Cast, first_figures, lab_with_a_run, recorded_lab }
import ./helpers/screens { rows, stats }
import ./main { play }
import ./results

test "a correction changes the bills and the shortfalls, and a surplus stays free" with scenarios {
  play(() => {
    Cast { ann, admin, .. } = recorded_lab()
    resize_to(ann, 1, 100 * million)
    received: List<Reads> = [66 * million, 21 * million, 50 * million]
    correct_run(admin, 1, Figures { ..first_figures, received })
    expect amounts(admin) == ["P1 300.00", "P2 200.00", "P3 500.00"]
    expect drafted(ann, 100 * million) == ["P3 30000000", "P1 34000000"]
  })
}

test "a run's cost and a count are corrected together, after a later run" with scenarios {
  play(() => {
    admin = recorded_lab().admin
    record_run(admin, place_run(admin, 8 * million), 80, [8 * million])
    correct_run(admin, 1, Figures { ..first_figures, cost: 1_200 })
    expect amounts(admin) == ["P2 80.00", "P1 300.00", "P2 120.00", "P3 590.00"]

    received: List<Reads> = [36 * million, 17 * million, 59 * million]
    correct_run(admin, 1, Figures { ..first_figures, cost: 1_250, received })
    expect amounts(admin) == ["P2 30.00", "P1 300.00", "P2 170.00", "P3 590.00"]
  })
}

test "a correction needs a technician, a recorded run, a change and the latest figures"
    with scenarios {
  play(() => {
    Cast { ann, admin, .. } = lab_with_a_run()
    expect correct_run(admin, 1, first_figures) fails e and e.message.contains("no results")
    admin.send(Server.results.record(seen_basis(admin, 1), first_figures))
    expect correct_run(admin, 1, first_figures) fails e and e.message.contains("already saved")

    free = Server.results.correct(seen_basis(admin, 1), Figures { ..first_figures, cost: 0 }, "No")
    expect ann.send(free) fails e and e.kind is :forbidden
    correct_run(admin, 1, Figures { ..first_figures, cost: 1_200 })
    expect admin.send(free) fails e and e.message.contains("has just corrected")
  })
}

test "a technician corrects a run, and its researchers see what changed and why"
    with scenarios, test_tabs {
  play(() => {
    Cast { ann, admin, .. } = recorded_lab()
    _ = place_run(admin, 8 * million)
    office = admin.open_tab("/runs/1")
    office.click("Correct results")
    expect office.value("Reads for P1") == "36,000,000" and stats(office)[0] == "Yield 120M"
    expect office.count(css("input[readonly]")) == 0
    office.type("Cost of the run (EUR)", "1200")
    office.type("Reads for P1", "26M")
    office.type("Unassigned and control reads", "23M")
    office.type("What was wrong?", "An index was swapped")
    office.click("Save the correction")

    tab = ann.open_tab("/runs/1")
    expect tab.texts(css(".corrections :is(strong, p)")) == [
      "An index was swapped",
      "Cost: €1,500.00 → €1,200.00",
      "P1: 36,000,000 → 26,000,000 reads",
      "Unassigned: 13,000,000 → 23,000,000 reads",
    ]
    expect rows(tab, "Shares")[0] == "P1 Cave bear Yours | 30M | 26M | 4M short |  | 26M | €260.00"
    expect not tab.is_visible("Correct results")
  })
}

test "each correction is previewed as it's billed, and stays listed under its technician's name"
    with scenarios, test_tabs {
  play(() => {
    Cast { bo, admin, .. } = recorded_lab()
    resize_to(bo, 3, 200 * million)

    // Mammoth was planned 50M and owed 80M, so of 90M it pays for 80M, whatever it wants now.
    office = joined("tess", :technician).open_tab("/runs/1/results")
    office.type("Reads for P3", "90M")
    office.type("Unassigned and control reads", "12M")
    expect rows(office, "Counts")[2].ends_with("10M free extra | €800.00")
    office.type("What was wrong?", "A lane was missed")
    office.click("Save the correction")
    expect amounts(bo) == ["P3 800.00"]

    poor = Figures {
      cost: 1_500,
      received: [36 * million, 12 * million, 30 * million],
      unassigned: 12 * million,
      lab_pays_missing: true,
    }

    correct_run(admin, 1, poor)
    tab = bo.open_tab("/runs/1")
    expect tab.texts(css(".who-pays .legend li")).has("Never produced 10M")
    correct_run(admin, 1, Figures { ..poor, lab_pays_missing: false })
    tab.reload()
    expect tab.texts(css(".corrections :is(strong, p, small)")) == [
      "A lane was missed",
      "P3: 59,000,000 → 90,000,000 reads",
      "Unassigned: 13,000,000 → 12,000,000 reads",
      "tess, Mar 1, 2027",
      "A typo",
      "P3: 90,000,000 → 30,000,000 reads",
      "The lab now pays for the missing reads.",
      "Admin, Mar 1, 2027",
      "A typo",
      "The lab no longer pays for the missing reads.",
      "Admin, Mar 1, 2027",
    ]
  })
}
