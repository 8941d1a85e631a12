// A run's controls, smallest share and fair share, as they're typed and as they're shown.
import ../../share/reads
import ../../share/reads { Reads }
import ../../src/next_run { Choice, Choices }
import ../../src/pool { Settings }
import ./figures { Count }
import ./reads_field { ReadsField }

pub view SettingsList(settings: Settings) {
  <ul class="settings" aria-label="Settings">
    <Setting label="Controls" count={settings.controls}/>
    <Setting label="Smallest share" count={settings.smallest_share}/>
    <Setting label="Fair share" count={settings.fair_share}/>
  </ul>
}

view Setting(label: Str, count: Reads?) {
  <li>
    "{label} "
    if count is some(set) { <Count of={set}/> } else { "none" }
  </li>
}

// `drafted` is what the draft has, which is the latest run's while the field is blank.
pub view SettingField(label: Str, edit text: Text, drafted: Reads?) {
  <ReadsField
    label={label}
    text={edit @text}
    help="Write M for million, or type “none”."
    placeholder={drafted.map(count => reads.to_edit(count)) else "none"}
  />
}

fn parse_choice(text: Str) -> Choice? {
  if text.is_blank() { return :usual }
  if text.trim().lower_ascii() == "none" { return :off }
  Choice.reads(try reads.parse(text))
}

// A field that can't be read counts as blank here, and `unreadable` then stops the placing.
pub fn choices(controls: Str, smallest: Str, fair: Str) -> Choices {
  Choices {
    controls: parse_choice(controls) else :usual,
    smallest_share: parse_choice(smallest) else :usual,
    fair_share: parse_choice(fair) else :usual,
  }
}

pub fn unreadable(controls: Str, smallest: Str, fair: Str) -> Text? {
  typed = [("controls", controls), ("the smallest share", smallest), ("the fair share", fair)]
  (name, _) = try typed.first_where(((_, text)) => parse_choice(text) is none)
  "For {name}, enter a number of reads, such as 2M or 500,000, or none."
}
