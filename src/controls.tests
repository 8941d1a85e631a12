// Entering the unassigned and control reads of a run that was placed with room for controls.
import test_tabs { BrowserTab, css }
import server/scenarios { TestClient }
import ./account { joined, signed_in }
import ./main { play, stats }
import ./next_run { Choice, Choices, million, place_run }
import ./projects { add_project }
import ./reports { read_report }
import ./results { amounts }

const unassigned = "Unassigned and control reads"
const asking = "Enter the unassigned and control reads, such as 12,483,221 or 0."

// P1 asks for 90M, and a run of 100M is placed. Returns the technician.
fn run_placed(controls: Choice) -> TestClient {
  admin = signed_in("admin")
  _ = add_project(joined("ann"), "Cave bear", 90 * million)
  _ = place_run(admin, 100 * million, Choices { controls })
  admin
}

fn form_without_controls(technician: TestClient) -> BrowserTab {
  tab = technician.open_tab("/runs/1/results")
  tab.type("Cost of the run (EUR)", "1000")
  tab.type("Reads for P1", "90M")
  tab
}

test "a run with room for controls isn't recorded until their reads are entered"
    with scenarios, test_tabs {
  (typed, bill, labs_part) = each(("10M", "900.00", "€100.00"), ("0", "1000.00", "€0.00"))
  play(() => {
    admin = run_placed(:reads(10 * million))
    tab = form_without_controls(admin)
    expect stats(tab) == []
    tab.press_in("Reads for P1", "enter")
    expect tab.is_visible(asking) and tab.is_focused(unassigned)
    tab.click("Record and bill")
    expect amounts(admin) == [] and tab.attribute(unassigned, "aria-invalid") == "true"
    expect tab.attribute(unassigned, "placeholder") is none

    tab.type(unassigned, typed)
    expect stats(tab)[3] == "The lab pays {labs_part}"
    tab.click("Record and bill")
    expect amounts(admin) == ["P1 {bill}"]
  })
}

test "a report with no unassigned sample blanks the control reads, and says to type them"
    with scenarios, test_tabs {
  play(() => {
    tab = form_without_controls(run_placed(:reads(10 * million)))
    tab.type(unassigned, "5M")
    read_report(tab, "one.csv", "SampleID,# Reads\nP1,90000000")
    expect tab.value(unassigned) == "" and stats(tab) == []
    expect tab.texts(css("main .alert")) == [
      "The counts are filled in. The report has no unassigned sample, so type the unassigned and control reads.",
    ]

    read_report(tab, "two.csv", "SampleID,# Reads\nP1,90000000\nPhiX,10000000")
    expect tab.value(unassigned) == "10,000,000" and stats(tab)[3] == "The lab pays €100.00"
    expect tab.texts(css("main .alert"))
      == ["The counts are filled in. Counted as unassigned: PhiX."]
  })
}

test "a blank is still 0 in a run with no room for controls" with scenarios, test_tabs {
  controls = each(Choice.off, Choice.reads(0))
  play(() => {
    admin = run_placed(controls)
    form_without_controls(admin).click("Record and bill")
    expect amounts(admin) == ["P1 1000.00"]
  })
}
