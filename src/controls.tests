// Entering the unassigned and control reads of a run that was placed with room for controls.
import test_tabs { BrowserTab, css }
import server/scenarios { TestClient }
import ../share/billing { Figures }
import ./helpers/accounts { joined, signed_in }
import ./helpers/lab_calls { add_project, amounts, million, place_run, record_run, seen_basis }
import ./helpers/screens { read_report, rows, stats }
import ./main { play }
import ./next_run { Choice, Choices }

const unassigned = "Unassigned and control reads"
const asking = "Enter the unassigned and control reads, such as 12,483,221 or 0."

// P1 asks for 90M, and a run of 100M is placed. Returns the technician.
fn run_placed(controls: Choice) -> TestClient {
  admin = signed_in("admin")
  _ = add_project(joined("ann"), "Cave bear", 90 * million)
  _ = place_run(admin, 100 * million, Choices { controls })
  admin
}

fn form_without_controls(technician: TestClient) -> BrowserTab {
  tab = technician.open_tab("/runs/1/results")
  tab.type("Cost of the run (EUR)", "1000")
  tab.type("Reads for P1", "90M")
  tab
}

test "a run with room for controls isn't recorded until their reads are entered"
    with scenarios, test_tabs {
  (typed, bill, labs_part) = each(("10M", "900.00", "€100.00"), ("0", "1000.00", "€0.00"))
  play(() => {
    admin = run_placed(:reads(10 * million))
    tab = form_without_controls(admin)
    expect stats(tab) == []
    tab.press_in("Reads for P1", "enter")
    expect tab.is_visible(asking) and tab.is_focused(unassigned)
    tab.click("Record and bill")
    expect amounts(admin) == [] and tab.attribute(unassigned, "aria-invalid") == "true"
    expect tab.attribute(unassigned, "placeholder") is none

    tab.type(unassigned, typed)
    expect stats(tab)[3] == "The lab pays {labs_part}"
    tab.click("Record and bill")
    expect amounts(admin) == ["P1 {bill}"]
  })
}

test "a report with no unassigned sample blanks the control reads, and says to type them"
    with scenarios, test_tabs {
  play(() => {
    tab = form_without_controls(run_placed(:reads(10 * million)))
    tab.type(unassigned, "5M")
    read_report(tab, "SampleID,# Reads\nP1,90000000")
    expect tab.value(unassigned) == "" and stats(tab) == []
    expect tab.texts(css("main .alert")) == [
      "The counts are filled in. The report has no unassigned sample, so type the unassigned and control reads.",
    ]

    read_report(tab, "SampleID,# Reads\nP1,90000000\nPhiX,10000000")
    expect tab.value(unassigned) == "10,000,000" and stats(tab)[3] == "The lab pays €100.00"
    expect tab.texts(css("main .alert"))
      == ["The counts are filled in. Counted as unassigned: PhiX."]
  })
}

test "a report that gives the controls 0 reads fills that in" with scenarios, test_tabs {
  play(() => {
    tab = run_placed(:reads(10 * million)).open_tab("/runs/1/results")
    tab.type("Cost of the run (EUR)", "1000")
    read_report(tab, "SampleID,# Reads\nP1,90000000\nPhiX,0")
    expect tab.value(unassigned) == "0"
    expect tab.texts(css("main .alert[role]"))
      == ["The counts are filled in. Counted as unassigned: PhiX."]
    expect rows(tab, "Counts") == ["P1 Cave bear ann | 90M |  | In full | €1,000.00"]
  })
}

test "a blank is still 0 in a run with no room for controls" with scenarios, test_tabs {
  controls = each(Choice.off, Choice.reads(0))
  play(() => {
    admin = run_placed(controls)
    form_without_controls(admin).click("Record and bill")
    expect amounts(admin) == ["P1 1000.00"]
  })
}

// A count that's none is a blank field, or a sample that the report doesn't have.
type Step = type_count(u8?) | type_unassigned(u8?) | read(count: u8, phix: u8?) | reload

fn text_of(count: u8?) -> Text { count.map(it => "{it}") else "" }

test "whatever is typed, cleared or read, a run is saved with just the counts that were given" (
  steps: [Step; 3],
  controls: u8?,
  is_correction: Bool,
) with scenarios, test_tabs {
  set_time_limit(5m)
  play(() => {
    admin = run_placed(if controls is some(room) { :reads(room) } else { :off })
    if is_correction { record_run(admin, 1, 500, [1]) }
    before = seen_basis(admin, 1).value.saved
    tab = form_without_controls(admin)
    var count: Int? = 90 * million, others: Int? = if is_correction { 0 } else { none }
    for step in steps {
      match step {
        :type_count(typed) => {
          tab.type("Reads for P1", text_of(typed))
          count = typed.map(it => Int(it))
        }
        :type_unassigned(typed) => {
          tab.type(unassigned, text_of(typed))
          others = typed.map(it => Int(it))
        }
        :read(reported, phix) => {
          last_row = if phix is some(reads) { "PhiX,{reads}" } else { "" }
          read_report(tab, "Sample,Reads\nP1,{reported}\n{last_row}")
          (count, others) = (Int(reported), phix.map(it => Int(it)))
        }
        :reload => tab.reload()
      }
    }

    is_complete = count is not none and (others is not none or (controls else 0) == 0)
    expect stats(tab).is_empty() != is_complete
    if is_correction { tab.type("What was wrong?", "A typo") }
    tab.click(if is_correction { "Save the correction" } else { "Record and bill" })
    given = Figures { cost: 1_000, received: [count else 0], unassigned: others else 0 }
    expect seen_basis(admin, 1).value.saved == if is_complete { some(given) } else { before }
  })
}
