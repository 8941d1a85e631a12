// What the results form brings back when it's reloaded, and what it mustn't.
import calls { Seen }
import test_tabs { BrowserTab }
import server/scenarios { TestClient, move_clock }
import ../share/billing { Figures }
import ./helpers/lab_calls { correct_run, million, place_run, record_run, seen_basis }
import ./helpers/labs { lab_with_a_run, record_second_run, second_run_placed }
import ./helpers/screens { bills_shown, figures_shown, read_report, stats }
import ./main { play }
import ./runs

const lab_pays = "The lab pays for the missing reads"

fn place_again(technician: TestClient) {
  technician.send(Server.runs.take_back(Seen.of(seen_basis(technician, 1).value.run)))
  _ = place_run(technician, 100 * million)
}

test "a reload brings back the cost, a report's counts and the tick, for that placing only"
    with scenarios, test_tabs {
  set_time_limit(2m)
  play(() => {
    admin = lab_with_a_run().admin
    tab = admin.open_tab("/runs/1/results")
    tab.type("Cost of the run (EUR)", "1000")
    read_report(tab, "Sample,Reads\nP1,4M\nP2,0\nP3,6M")
    tab.click(lab_pays)
    tab.reload()
    expect figures_shown(tab) == ["1000", "4,000,000", "0", "6,000,000", "0"]
    expect tab.is_checked(lab_pays) and stats(tab)[3] == "The lab pays €900.00"
    expect bills_shown(tab) == ["€40.00", "€0.00", "€60.00"]

    place_again(admin)
    tab.reload()
    expect figures_shown(tab) == ["", "", "", "", ""]
  })
}

const poor = Figures { cost: 900, received: [1_000, 2_000, 3_000] }

// Begins to record or correct run 1, and returns the technician and their tab.
fn form_with_work(is_correction: Bool) -> (TestClient, BrowserTab) {
  admin = lab_with_a_run().admin
  if is_correction { record_run(admin, 1, poor.cost, poor.received) }
  tab = admin.open_tab("/runs/1/results")
  tab.type("Cost of the run (EUR)", "1,000")
  for code in ["P1", "P2", "P3"] { tab.type("Reads for {code}", "5M") }
  (admin, tab)
}

test "whatever has been entered is back after each reload, even if it can't be saved yet"
    with scenarios, test_tabs {
  set_time_limit(2m)
  is_correction = each(false, true)
  play(() => {
    (_, tab) = form_with_work(is_correction)
    tab.click(lab_pays)
    if is_correction { tab.type("What was wrong?", "A lane was missed") }
    for (label, text) in [
      ("Unassigned and control reads", "2M"),
      ("Reads for P2", "1,5"),
      ("Cost of the run (EUR)", ""),
    ] {
      tab.type(label, text)
      before = figures_shown(tab)
      tab.reload()
      expect figures_shown(tab) == before
    }

    tab.type("Reads for P2", "1.5M")
    tab.type("Cost of the run (EUR)", "1000")
    expect tab.is_checked(lab_pays)
    tab.click(if is_correction { "Save the correction" } else { "Record and bill" })
    expect stats(tab)[2] == "Projects pay €115.00"
    expect tab.is_visible("A lane was missed") == is_correction
  })
}

test "work is never brought back over what someone has saved since, even the same figures"
    with scenarios, test_tabs {
  set_time_limit(2m)
  is_correction = each(false, true)
  play(() => {
    (admin, tab) = form_with_work(is_correction)
    if is_correction {
      correct_run(admin, 1, Figures { ..poor, cost: 800 })
    } else {
      record_run(admin, 1, 800, poor.received)
    }

    correct_run(admin, 1, poor)
    tab.reload()
    expect figures_shown(tab) == ["900.00", "1,000", "2,000", "3,000", "0"]
  })
}

test "work isn't brought back for another placing, even one with the same time"
    with scenarios, test_tabs {
  play(() => {
    admin = lab_with_a_run().admin

    // The store's clock stands still through a short step back.
    move_clock(-50s)
    place_again(admin)
    tab = admin.open_tab("/runs/1/results")
    tab.type("Cost of the run (EUR)", "1000")
    place_again(admin)
    tab.reload()
    expect figures_shown(tab) == ["", "", "", "", ""]
  })
}

test "work that was canceled isn't brought back" with scenarios, test_tabs {
  play(() => {
    (_, tab) = form_with_work(is_correction: false)
    tab.click("Cancel")
    tab.click("Record results")
    expect figures_shown(tab) == ["", "", "", "", ""]
  })
}

test "a correction to an earlier run doesn't lose the work on a later one"
    with scenarios, test_tabs {
  play(() => {
    admin = second_run_placed().admin
    record_second_run(admin)
    tab = admin.open_tab("/runs/2/results")
    tab.type("Cost of the run (EUR)", "900")
    correct_run(admin, 1, Figures { cost: 1_000, received: [2 * million, 38 * million] })
    tab.reload()
    expect tab.value("Cost of the run (EUR)") == "900"
  })
}
