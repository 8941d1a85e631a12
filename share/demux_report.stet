// Reads a demultiplexing report, which has a row for each library in each lane. Illumina's
// BCL Convert writes one as Demultiplex_Stats.csv.
import csv
import ./reads
import ./reads { Reads }

// `received` has a count for each project that was asked about, which is none if it has no rows.
// The reads of all `other_samples` are `unassigned`, so that none is left out of the yield.
pub data Report { received: List<Reads?>, unassigned: Reads, other_samples: List<Text> }

pub data Unreadable { message: Text }

// A row is a project's if its sample is the project's code, or starts with it, as P7_lib2 does.
pub fn parse(text: Str, codes: [Text]) -> Report {
  var received = List<Reads?>.filled(codes.size, none)
  var unassigned: Reads = 0, other_samples = List<Text>()
  for Row { sample, count } in rows_of(text) {
    if codes.find_where(code => belongs_to(sample, code)) is some(index) {
      received[index] = added(received[index] else 0, count)
    } else {
      unassigned = added(unassigned, count)
      if not other_samples.has(sample) { other_samples.push(sample) }
    }
  }

  if received.all(count => count is none) {
    fail Unreadable { message: "No sample in that report starts with the code of a project here." }
  }

  Report { received, unassigned, other_samples }
}

fn belongs_to(sample: Str, code: Str) -> Bool {
  name = sample.upper_ascii()
  rest = name.strip_prefix(code) else return false
  rest.is_empty() or rest[0] is '_' | '-' | '.' | ' '
}

fn added(total: Reads, count: Reads) -> Reads {
  Reads.of(total + count) else fail Unreadable { message: "That report has too many reads." }
}

data Row { sample: Text, count: Reads }

fn rows_of(text: Str) -> List<Row> {
  table = numbered_rows(text) catch _ { fail Unreadable { message: "That isn't a CSV file." } }
  (header_number, header) = table.first() else (1, [])
  (some(sample_at), some(count_at)) = (
    find_column(header, ["sampleid", "sample_id", "sample"]),
    find_column(header, ["# reads", "reads"]),
  ) else fail Unreadable { message: "The report needs columns called SampleID and # Reads." }

  table[1..]
    .filter(((_, cells)) => not cells.all(cell => cell.is_blank()))
    .map(((number, cells)) => {
      if fault_in(cells, header, sample_at) is some(fault) {
        fail Unreadable { message: "Row {number - header_number + 1} of the report has {fault}." }
      }

      sample = cells[sample_at].trim()
      count = reads.parse(cells[count_at])
        else fail Unreadable { message: "The report's count for {sample} isn't a number of reads." }
      Row { sample, count }
    })
}

// Each row has the number that a spreadsheet would show, which counts empty lines too.
fn numbered_rows(text: Str) -> List<(Int, List<Text>)> {
  var reader = csv.reader(text, csv.guess_separator(text)), rows = List<(Int, List<Text>)>()
  while reader.next() { rows.push((reader.row_number, reader.row)) }
  rows
}

fn fault_in(cells: [Text], header: [Text], sample_at: Int) -> Text? {
  // A row that's cut short, or has commas in its count, would give just the count's first digits.
  if cells.size != header.size {
    amount = if cells.size < header.size { "few" } else { "many" }
    return "too {amount} cells: {cells.size}, where the header has {header.size}"
  }

  // A spreadsheet's sum has none, and would count every read twice.
  if cells[sample_at].is_blank() { return "no sample" }
  none
}

fn find_column(header: [Text], names: [Str]) -> Int? {
  header.find_where(cell => names.any(name => cell.trim().equals_no_case_ascii(name)))
}
