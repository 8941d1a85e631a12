// Filling in the results form from a demultiplexing report, and refusing one that's damaged.
import test_tabs { BrowserTab, css }
import server/scenarios
import ../share/billing { Figures }
import ../share/reads { Reads }
import ./helpers/lab_calls { amounts, million, place_run, seen_basis }
import ./helpers/labs { Cast, lab_with_a_run, recorded_lab }
import ./helpers/screens { bills_shown, counts_shown, drop_together, read_report, stats, widths }
import ./main { play }
import ./results

test "a technician fills in the counts from a report, and is told what it didn't match"
    with scenarios, test_tabs {
  play(() => {
    tab = lab_with_a_run().admin.open_tab("/runs/1/results")
    read_report(tab, "Lane,Yield\n1,5")
    expect tab.is_visible("The report needs columns called SampleID and # Reads.")

    stats_file = "SampleID,# Reads\nP1_a,30000000\nP3,59000000\nP1_b,6000000\nWolf,12000000"
    read_report(tab, stats_file)
    expect tab.texts(css("main .alert")) == [
      "The counts are filled in. Counted as unassigned: Wolf. The report has nothing for P2, so type its count. If a sample is misnamed, take its reads off the unassigned ones too.",
    ]
    expect ["P1", "P2", "P3"].map(code => tab.value("Reads for {code}"))
      == ["36,000,000", "", "59,000,000"]
    expect tab.value("Unassigned and control reads") == "12,000,000"
  })
}

test "a correction from a report replaces every count, and the lab still pays what it did"
    with scenarios, test_tabs {
  play(() => {
    admin = lab_with_a_run().admin
    received: List<Reads> = [20 * million, 10 * million, 50 * million]
    figures = Figures { cost: 1_000, received, lab_pays_missing: true }
    admin.send(Server.results.record(seen_basis(admin, 1), figures))
    _ = place_run(admin, 10 * million)

    tab = admin.open_tab("/runs/1/results")
    expect tab.is_checked("The lab pays for the missing reads")
    read_report(tab, "Sample,Reads\nP1,5M\nP2,15M\nP3,40M")
    expect tab.has_text(css("main .alert"), "The counts are filled in.")
    tab.type("What was wrong?", "It was demultiplexed again")
    tab.click("Save the correction")
    expect amounts(admin) == ["P1 50.00", "P2 150.00", "P3 400.00"]
    expect tab.texts(css(".who-pays .legend li"))
      == ["Billed to projects 60M", "Never produced 40M"]
    expect widths(tab, ".who-pays .bar > span") == [60, 40]
  })
}

test "a project isn't billed for a count from a report that the technician has since replaced"
    with scenarios, test_tabs {
  play(() => {
    admin = lab_with_a_run().admin
    tab = admin.open_tab("/runs/1/results")
    tab.type("Cost of the run (EUR)", "1000")
    read_report(tab, "Sample,Reads\nP1,10M\nP2,20M\nP3,30M")
    read_report(tab, "Sample,Reads\nP1,30M\nP3,50M\nUndetermined,20M")
    tab.click("Record and bill")
    expect amounts(admin) == []

    tab.type("Reads for P2", "0")
    tab.click("Record and bill")
    expect amounts(admin) == ["P1 300.00", "P2 0.00", "P3 500.00"]
  })
}

// A report with a row for each of these counts of P1, P2 and P3 that isn't none.
fn report_of(counts: [u16?], undetermined: Int) -> Text {
  var text = "Sample,Reads\nUndetermined,{undetermined}\n"
  for index, count in counts {
    if count is some(reads) { text.add("P{index + 1},{reads}\n") }
  }

  text
}

test "whatever the fields had, every count is then the latest report's" (
  reports: [([u16?; 3], u16); 2],
  is_correction: Bool,
) with scenarios, test_tabs {
  set_time_limit(5m)
  play(() => {
    Cast { admin, .. } = if is_correction { recorded_lab() } else { lab_with_a_run() }
    if is_correction { _ = place_run(admin, 8 * million) }  // That has P2 in it.
    tab = admin.open_tab("/runs/1/results")
    tab.type("Reads for P3", "7M")
    for (counts, undetermined) in reports {
      before = counts_shown(tab)
      read_report(tab, report_of(counts, undetermined))

      var reported = counts.map(count => count.map(it => Int(it).with_commas()) else "")
      reported.push(Int(undetermined).with_commas())
      is_refused = counts.all(count => count is none)
      expect counts_shown(tab) == if is_refused { before } else { reported }
    }
  })
}

test "when each lane's report is dropped at once, the run isn't recorded from just the first"
    with scenarios, test_tabs {
  play(() => {
    tab = lab_with_a_run().admin.open_tab("/runs/1/results")
    lane = "Sample,Reads\nP1,15M\nP2,10M\nP3,25M"
    drop_together(tab, [("lane1.csv", lane), ("lane2.csv", lane)])
    expect counts_shown(tab) == ["", "", "", ""]
    expect tab.texts(css("main .alert")) == ["Use one report, which has all of the run's lanes."]
  })
}

data SampleFile { name: Text, text: Text, reads: Int }

test "whatever files are dropped, the counts have all their reads, or the technician is told why not"
    with scenarios, test_tabs {
  set_time_limit(2m)
  play(() => {
    tab = lab_with_a_run().admin.open_tab("/runs/1/results")
    files = [
      SampleFile { name: "a.csv", text: report_of([1, 2, 4], 8), reads: 15 },
      SampleFile { name: "b.csv", text: report_of([16, none, 32], 64), reads: 112 },
      SampleFile { name: "notes.txt", text: "Lane 2 failed", reads: 0 },
    ]

    for first in files {
      var drops: List<List<SampleFile>> = [[first]]
      for second in files { drops.push([first, second]) }
      for dropped in drops {
        before = counts_shown(tab)
        drop_together(tab, dropped.map(file => (file.name[..], file.text[..])))
        if tab.count(css(".alert.danger")) > 0 {
          expect counts_shown(tab) == before and (dropped.size > 1 or first.name == "notes.txt")
        } else {
          expect counts_shown(tab).sum(text => text.to_int() else 0)
            == dropped.sum(file => file.reads)
        }
      }
    }
  })
}

const first_rows = """
  Lane,SampleID,Index,# Reads,# Perfect Index Reads
  1,P1,AAC,30000000,29000000
  1,P2,ACC,20000000,19000000
  """

const third_count = "1,P3,AGG,50000000,49000000"
const whole_report = "{first_rows}\n{third_count}\n1,Undetermined,,25000000,24000000\n"

fn form_with(report: Str) -> BrowserTab {
  tab = lab_with_a_run().admin.open_tab("/runs/1/results")
  tab.type("Cost of the run (EUR)", "1000")
  read_report(tab, report)
  tab
}

fn check_has_the_whole_report(tab: BrowserTab) {
  expect counts_shown(tab) == ["30,000,000", "20,000,000", "50,000,000", "25,000,000"]
  expect bills_shown(tab) == ["€240.00", "€160.00", "€400.00"]
  expect stats(tab)[3] == "The lab pays €200.00"
}

fn check_is_refused(report: Str, why: Str) {
  tab = form_with(whole_report)
  read_report(tab, report)
  check_has_the_whole_report(tab)
  expect tab.texts(css("main .alert")) == [why]
}

test "a whole report is read, with a count in quotes or blank rows at its end"
    with scenarios, test_tabs {
  report = each(
    Text(whole_report),
    whole_report.replace("25000000", `"25,000,000"`),
    "{whole_report},,,,\n\n",
  )

  play(() => check_has_the_whole_report(form_with(report)))
}

test "a report with a row that doesn't fit its header is refused, and the form stays as it was"
    with scenarios, test_tabs {
  (last_rows, why) = each(
    (
      "{third_count}\n1,Undetermined,,250",
      "Row 5 of the report has too few cells: 4, where the header has 5.",
    ),
    ("1,P3,AGG,5000", "Row 4 of the report has too few cells: 4, where the header has 5."),
    (
      "{third_count}\n1,Undetermined,,25,000,000,24000000",
      "Row 5 of the report has too many cells: 7, where the header has 5.",
    ),
  )

  play(() => check_is_refused("{first_rows}\n{last_rows}", why))
}

test "a report with a row that has no sample is refused, and the form stays as it was"
    with scenarios, test_tabs {
  sum = each(",,,125000000,121000000", ", ,,125000000,121000000")
  play(() => check_is_refused("{whole_report}{sum}", "Row 6 of the report has no sample."))
}

const mixed_names = """
  Sample_ID,Reads
  P1.a,10M
  p1 b,20M
  P2-x,20M
  P3,50M
  P1x,5M
  P10,20M
  """

test "a sample is a project's only if its name has the whole code" with scenarios, test_tabs {
  play(() => {
    tab = form_with(mixed_names)
    check_has_the_whole_report(tab)
    expect tab.texts(css("main .alert"))
      == ["The counts are filled in. Counted as unassigned: P1x, P10."]
  })
}

test "a file that's too large, or has no project's sample, leaves the form as it was"
    with scenarios, test_tabs {
  set_time_limit(2m)
  play(() => {
    tab = form_with(mixed_names)
    read_report(tab, "Sample,Reads\nP1,1M".pad_end(5_000_001))
    expect tab.texts(css("main .alert"))
      == ["That file is too large to be a demultiplexing report."]
    check_has_the_whole_report(tab)

    read_report(tab, "Sample,Reads\nWolf,12M")
    expect tab.texts(css("main .alert"))
      == ["No sample in that report starts with the code of a project here."]
    check_has_the_whole_report(tab)
  })
}
