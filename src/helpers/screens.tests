// Reads back what a tab shows, and works the results form.
import test_tabs { BrowserTab, css }

// Reads back the table that has this label, with a " | " between the cells of each row.
pub fn rows(tab: BrowserTab, label: Str) -> List<Text> {
  grid = "table[aria-label=\"{label}\"]"
  cells = tab.texts(css("{grid} tbody tr > *"))
  cells.chunks(tab.count(css("{grid} thead th"))).map(row => row.join(" | "))
}

// Reads back the screen's headline figures, as in "Requested 20M".
pub fn stats(tab: BrowserTab) -> List<Text> {
  tab.texts(css(".stats dt, .stats dt + dd")).chunks(2).map(pair => pair.join(" "))
}

// Reads back a run's or a draft's settings, as in "Controls 2M".
pub fn settings_on(tab: BrowserTab) -> List<Text> { tab.texts(css(".settings li")) }

// Reads back the parts of a drawing, as whole percentages of its width.
pub fn widths(tab: BrowserTab, selector: Str) -> List<Int> {
  var found = List<Int>()
  for position in 1..=tab.count(css(selector)) {
    style = tab.attribute(css("{selector}:nth-child({position})"), "style") else ""
    number = style.cut('%').0.cut(':').1?.trim().to_float() else panic("it has no width: {style}")
    found.push(number.round().to_int_clamped(0, 1_000))
  }

  found
}

// ## The results form

// What's in the fields for P1, P2, P3 and the unassigned reads.
pub fn counts_shown(tab: BrowserTab) -> List<Text> {
  ["Reads for P1", "Reads for P2", "Reads for P3", "Unassigned and control reads"].map(
    label => tab.value(label)
  )
}

// The cost, and then those counts.
pub fn figures_shown(tab: BrowserTab) -> List<Text> {
  [tab.value("Cost of the run (EUR)")] + counts_shown(tab)
}

// Each project's bill in the preview.
pub fn bills_shown(tab: BrowserTab) -> List<Text> {
  tab.texts(css("table[aria-label=\"Counts\"] tbody tr > :last-child"))
}

pub fn read_report(tab: BrowserTab, text: Str) { drop_together(tab, [("stats.csv", text)]) }

// Each file is a name and its text.
pub fn drop_together(tab: BrowserTab, files: [(Str, Str)]) {
  for (name, text) in files {
    tab.add_file(name, if name.ends_with(".csv") { "text/csv" } else { "text/plain" }, text)
  }

  tab.drop_files(css(".report-drop"), files.map(file => file.0))
}
