// Numbers of reads, and how people write them.

// The largest sequencers give about a twentieth of this in a run.
pub const max_reads = 1_000_000_000_000

pub type Reads = Int where 0 <= it <= max_reads
pub type SomeReads = Int where 1 <= it <= max_reads, "Enter at least one read."

type Scaled = Decimal(9)

// Reads an exact count such as "12,483,221", or a short one such as "12.5M", "800k" or "1.2B".
// Half the world writes 1.500 for fifteen hundred and 1,5M for a million and a half, so anything
// that could be misread in that way is refused.
pub fn parse(text: Str) -> Reads? {
  typed = text.trim().lower_ascii()
  for (suffix, unit) in [("k", 1_000), ("m", 1_000_000), ("b", 1_000_000_000)] {
    if typed.strip_suffix(suffix) is some(number) { return parse_scaled(number.trim(), unit) }
  }

  parse_grouped(typed)
}

fn parse_scaled(number: Str, unit: Int) -> Reads? {
  if not number.bytes.all(c => c.is_digit() or c == '.') { return none }
  billionths = i128((try Scaled.read(number)).units) * i128(unit)
  if billionths % 1_000_000_000 != 0 { return none }
  Reads.of(try Int.of(billionths / 1_000_000_000))
}

fn parse_grouped(text: Str) -> Reads? {
  count = try Reads.of(try Int.of(try text.replace(",", "").parse_digits(10)))
  if text.has(',') and text != count.with_commas() { none } else { count }
}

// Shortens a count to about four digits, as in "12.48M". It rounds down, so that a project that's
// a few reads short never seems to have them all.
pub fn short(count: Int) -> Text {
  if count >= 1_000_000_000 { return in_units(count, 1_000_000_000, "B") }
  if count >= 1_000_000 { return in_units(count, 1_000_000, "M") }
  if count >= 10_000 { return in_units(count, 1_000, "k") }
  count.with_commas()
}

type Hundredths = Decimal(2)

fn in_units(count: Int, unit: Int, suffix: Str) -> Text {
  hundredths = count / (unit / 100)
  kept = if hundredths >= 10_000 { hundredths - hundredths % 10 } else { hundredths }
  "{Hundredths.units(kept).text().without_trailing_zeros()}{suffix}"
}

// Writes a count for someone to edit, which is the short way only if that loses nothing.
pub fn to_edit(count: Reads) -> Text {
  if parse(short(count)) == count { short(count) } else { count.with_commas() }
}
