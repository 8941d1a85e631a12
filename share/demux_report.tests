test "a project's libraries are added up across lanes, and every other read is unassigned" {
  text = """
    Lane,SampleID,Index,# Reads,# Perfect Index Reads
    1,P1_lib1,AACCGGT,100,99
    1,p1-lib2,AACCGTT,20,19
    1,P12_lib1,TTCCGGA,7,7
    1,Undetermined,,5,5
    2,P1,AACCGGT,3,3
    2,P2,GGCCAAT,0,0
    2,Undetermined,,4,4
    """
  expect parse(text, ["P2", "P1", "P3"]) == Report {
    received: [0, 123, none],
    unassigned: 16,
    other_samples: ["P12_lib1", "Undetermined"],
  }
}

test "a report may come from a spreadsheet" {
  text = each("\u{feff}Sample;Reads\r\nP1;1500\r\n;\r\n", "Sample\tReads\nP1\t1,500\n")
  expect parse(text, ["P1"]) == Report { received: [1_500], unassigned: 0, other_samples: [] }
}

test "a report that can't be read in full isn't read at all" {
  for (text, why) in [
    ("", "needs columns"),
    ("Lane,Yield\n1,5", "needs columns"),
    ("Sample,Reads\n\"P1,5", "isn't a CSV"),
    ("Sample,Reads\nP1,5\nP2,1.500", "count for P2"),
    ("Sample,Reads\nP1,5\nP2", "Row 3 of the report has too few cells"),
    ("Sample,Reads\nP1,5\nP2,", "count for P2"),
    ("Sample,Reads\nP9,5", "No sample"),
    ("Sample,Reads\nP1,1000B\nP1,1", "too many"),
  ] {
    expect parse(text, ["P1", "P2"]) fails e and e.message.contains(why)
  }
}

// ## Reports of any layout, with any rows damaged

type Layout = convert | two_columns | count_first
type Separator = comma | semicolon | tab
type Sample = p1 | p2 | undetermined

table Spaces | text: Str {
  empty      | ""
  one        | " "
  no_break   | "\u{a0}"
  several    | " \u{2003} "
}

type Lost = Int where 1 <= it <= 4
type Gained = Int where 1 <= it <= 3

type Line =
  | whole(Sample, u16)
  | blank(cells: u8)
  | short(Sample, u16, Lost)
  | long(Sample, u16, Gained, is_padding: Bool)
  | nameless(Spaces, u16)

fn Layout.cells(self, sample: Str, count: Str) -> List<Text> {
  match self {
    :convert => ["1", sample, "AAC", count, "7"]
    :two_columns => [sample, count]
    :count_first => [count, sample, "AAC"]
  }
}

// A line's cells, and what's wrong with it.
fn Line.written(self, layout: Layout) -> (List<Text>, Str?) {
  match self {
    :whole(sample, count) => (layout.cells(sample.name, "{count}"), none)
    :blank(cells) => (List<Text>.filled(cells % 8, if cells < 8 { "" } else { " " }), none)
    :short(sample, count, lost) => {
      var cells = layout.cells(sample.name, "{count}")
      cells.truncate(max(1, cells.size - lost))
      (cells, "too few cells")
    }
    :long(sample, count, gained, is_padding) => {
      extra = List<Text>.filled(gained, if is_padding { "" } else { "000" })
      (layout.cells(sample.name, "{count}") + extra, "too many cells")
    }
    :nameless(spaces, count) => (layout.cells(spaces.text, "{count}"), "no sample")
  }
}

fn total_of(lines: [Line], wanted: Sample) -> Int {
  lines.sum(line => if line is :whole(sample, count) and sample == wanted { Int(count) } else { 0 })
}

test "a report is read in full, or else its first faulty row is named" (
  drawn: List<Line>,
  layout: Layout,
  separator: Separator,
  has_line_on_top: Bool,
  ends_in_crlf: Bool,
) {
  // With a whole row last, there's always a count for P1.
  lines = drawn + [Line.whole(:p1, 5)]
  written = lines.map(line => line.written(layout))
  table = [layout.cells("SampleID", "# Reads")] + written.map(it => copy it.0)
  ending = if ends_in_crlf { "\r\n" } else { "\n" }
  body = table.map(cells => cells.join([",", ";", "\t"][Int(separator)])).join(ending)
  text = "{if has_line_on_top { ending } else { "" }}{body}"

  for index, (_, fault) in written {
    if fault is some(what) {
      expect parse(text, ["P1", "P2"]) fails e
        and e.message.starts_with("Row {index + 2} of the report has {what}")
      return
    }
  }

  report = parse(text, ["P1", "P2"])
  expect report.received.map(count => Int(count else 0))
    == [total_of(lines, :p1), total_of(lines, :p2)]
  expect report.unassigned == total_of(lines, :undetermined)
}

test "wherever a report is cut, no count is read in part" {
  text = "Lane,SampleID,# Reads,# Perfect\n1,P1,300,290\n1,P2,200,190\n1,Undetermined,250,240\n"
  for size in 0..=text.size {
    report = parse(text.first_bytes(size), ["P1", "P2"]) catch _ { continue }
    expect report.received[0] == 300
    expect report.received[1] is none or report.received[1] == 200
    expect report.unassigned == 0 or report.unassigned == 250
  }
}
