// Scenes run the real main on a simulated network, disk and clock.
import test_tabs { BrowserTab, css }
import server/scenarios
import ./busy_lab { busy_lab }                   // so that stet eval has it
import ./helpers/accounts { joined, signed_in }  // likewise

// Starts the server and runs a scene. Put any settings that the server needs here, as in "LIMIT=5".
pub fn play(scene: fn()) { play_on([], scene) }

// The same, with these files already on the disk.
pub fn play_on(files: [(Str, [u8])], scene: fn()) {
  settings: [Str] = [
    "ADMIN_EMAIL=admin@example.com",
    "ADMIN_PASSWORD=a-password",
    "SMTP={scenarios.mail_relay_address("smtp")}",
    "MAIL_FROM=app@example.com",
    "SITE_URL=https://app.example",
  ]

  scenarios.run(main, settings: settings, files: files, scene)
}

// Reads back the table that has this label, with a " | " between the cells of each row.
pub fn rows(tab: BrowserTab, label: Str) -> List<Text> {
  grid = "table[aria-label=\"{label}\"]"
  cells = tab.texts(css("{grid} tbody tr > *"))
  cells.chunks(tab.count(css("{grid} thead th"))).map(row => row.join(" | "))
}

// Reads back the screen's headline figures, as in "Requested 20M".
pub fn stats(tab: BrowserTab) -> List<Text> {
  tab.texts(css(".stats dt, .stats dt + dd")).chunks(2).map(pair => pair.join(" "))
}

// Reads back a run's or a draft's settings, as in "Controls 2M".
pub fn settings_on(tab: BrowserTab) -> List<Text> { tab.texts(css(".settings li")) }

// Reads back the parts of a drawing, as whole percentages of its width.
pub fn widths(tab: BrowserTab, selector: Str) -> List<Int> {
  var found = List<Int>()
  for position in 1..=tab.count(css(selector)) {
    style = tab.attribute(css("{selector}:nth-child({position})"), "style") else ""
    number = style.cut('%').0.cut(':').1?.trim().to_float() else panic("it has no width: {style}")
    found.push(number.round().to_int_clamped(0, 1_000))
  }

  found
}
