// Reports that are damaged, and what the results form does with them.
import test_tabs { BrowserTab, css }
import server/scenarios
import ./helpers/labs { lab_with_a_run }
import ./main { play, rows, stats }
import ./results { counts_shown }

const first_rows = """
  Lane,SampleID,Index,# Reads,# Perfect Index Reads
  1,P1,AAC,30000000,29000000
  1,P2,ACC,20000000,19000000
  """

const third_count = "1,P3,AGG,50000000,49000000"
const whole_report = "{first_rows}\n{third_count}\n1,Undetermined,,25000000,24000000\n"

pub fn read_report(tab: BrowserTab, name: Str, text: Str) {
  tab.add_file(name, "text/csv", text)
  tab.drop_files(css(".report-drop"), [name])
}

fn form_with(report: Str) -> BrowserTab {
  tab = lab_with_a_run().admin.open_tab("/runs/1/results")
  tab.type("Cost of the run (EUR)", "1000")
  read_report(tab, "first.csv", report)
  tab
}

fn check_has_the_whole_report(tab: BrowserTab) {
  expect counts_shown(tab) == ["30,000,000", "20,000,000", "50,000,000", "25,000,000"]
  expect rows(tab, "Counts").map(row => Text(row.cut_last('|').1 else ""))
    == [" €240.00", " €160.00", " €400.00"]
  expect stats(tab)[3] == "The lab pays €200.00"
}

fn check_is_refused(report: Str, why: Str) {
  tab = form_with(whole_report)
  read_report(tab, "damaged.csv", report)
  check_has_the_whole_report(tab)
  expect tab.texts(css("main .alert")) == [why]
}

test "a whole report is read, with a count in quotes or blank rows at its end"
    with scenarios, test_tabs {
  report = each(
    Text(whole_report),
    whole_report.replace("25000000", `"25,000,000"`),
    "{whole_report},,,,\n\n",
  )

  play(() => check_has_the_whole_report(form_with(report)))
}

test "a report with a row that doesn't fit its header is refused, and the form stays as it was"
    with scenarios, test_tabs {
  (last_rows, why) = each(
    (
      "{third_count}\n1,Undetermined,,250",
      "Row 5 of the report has too few cells: 4, where the header has 5.",
    ),
    ("1,P3,AGG,5000", "Row 4 of the report has too few cells: 4, where the header has 5."),
    (
      "{third_count}\n1,Undetermined,,25,000,000,24000000",
      "Row 5 of the report has too many cells: 7, where the header has 5.",
    ),
  )

  play(() => check_is_refused("{first_rows}\n{last_rows}", why))
}

test "a report with a row that has no sample is refused, and the form stays as it was"
    with scenarios, test_tabs {
  sum = each(",,,125000000,121000000", ", ,,125000000,121000000")
  play(() => check_is_refused("{whole_report}{sum}", "Row 6 of the report has no sample."))
}

const mixed_names = """
  Sample_ID,Reads
  P1.a,10M
  p1 b,20M
  P2-x,20M
  P3,50M
  P1x,5M
  P10,20M
  """

test "a sample is a project's only if its name has the whole code" with scenarios, test_tabs {
  play(() => {
    tab = form_with(mixed_names)
    check_has_the_whole_report(tab)
    expect tab.texts(css("main .alert"))
      == ["The counts are filled in. Counted as unassigned: P1x, P10."]
  })
}

test "a file that's too large, or has no project's sample, leaves the form as it was"
    with scenarios, test_tabs {
  set_time_limit(2m)
  play(() => {
    tab = form_with(mixed_names)
    read_report(tab, "large.csv", "Sample,Reads\nP1,1M".pad_end(5_000_001))
    expect tab.texts(css("main .alert"))
      == ["That file is too large to be a demultiplexing report."]
    check_has_the_whole_report(tab)

    read_report(tab, "wolf.csv", "Sample,Reads\nWolf,12M")
    expect tab.texts(css("main .alert"))
      == ["No sample in that report starts with the code of a project here."]
    check_has_the_whole_report(tab)
  })
}
