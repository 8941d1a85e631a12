// What a technician has typed for a run's results, and what the bills would be.
import calls
import editing { Draft }
import ../../share/billing
import ../../share/billing { Figures, Split, Tally }
import ../../share/demux_report { Report }
import ../../share/money
import ../../share/reads
import ../../share/reads { Reads }
import ../../src/results { Sheet, SheetLine }
import ../../src/run { Reason }

pub data Typed {
  cost: Text,
  received: List<Text>,
  unassigned: Text,
  lab_pays_missing: Bool,
  reason: Text = "",
}

// The fields start with the saved figures, or are blank if there are none yet.
pub fn Typed.new(sheet: Sheet) -> Typed {
  saved = sheet.basis.saved else {
    blanks = List<Text>.filled(sheet.lines.size, "")
    return Typed { cost: "", received: blanks, unassigned: "", lab_pays_missing: false }
  }

  Typed {
    cost: "{saved.cost}",
    received: saved.received.map(count => count.with_commas()),
    unassigned: saved.unassigned.with_commas(),
    lab_pays_missing: saved.lab_pays_missing,
  }
}

// Whether the run was placed with room for controls, and no sample in the report could be those.
pub fn leaves_out_controls(report: Report, sheet: Sheet) -> Bool {
  sheet.has_controls and report.other_samples.is_empty()
}

// A project that the report leaves out gets a blank. Its old count could be from another report, or
// be among this one's unassigned reads.
pub fn fill_from(edit draft: Draft<Typed>, report: Report, sheet: Sheet) {
  unassigned = if leaves_out_controls(report, sheet) { "" } else { report.unassigned.with_commas() }
  draft.unassigned.set(unassigned)
  for line in sheet.lines {
    draft.received[line.index].set(report.received[line.index]?.with_commas() else "")
  }
}

// Fails with a message for the first field that's wrong. A blank count isn't taken for 0, since
// it's likelier to have been overlooked.
pub fn Typed.figures(self, sheet: Sheet) -> Figures {
  cost = money.parse_cost(@cost)
    else fail calls.invalid("Enter the cost, such as 1850 or 1,850.50.", field: "cost")
  received = sheet.lines.map(line => count_for(line, @received[line.index]))
  unassigned = unassigned_in(sheet, @unassigned)
  Figures { cost, received, unassigned, lab_pays_missing: @lab_pays_missing }
}

// The message names the project, since its row may be on another page of the table.
fn count_for(line: SheetLine, text: Str) -> Reads {
  reads.parse(text) else fail calls.invalid(
    "Enter a count for {line.project.code}, such as 12,483,221 or 0.",
    field: "received[{line.index}]",
  )
}

// A blank is 0 only if the run has no controls, since the projects would otherwise pay for them.
fn unassigned_in(sheet: Sheet, text: Str) -> Reads {
  if text.is_blank() {
    if not sheet.has_controls { return 0 }
    fail calls.invalid(
      "Enter the unassigned and control reads, such as 12,483,221 or 0.",
      field: "unassigned",
    )
  }

  reads.parse(text)
    else fail calls.invalid("Enter a count, such as 12,483,221 or 0.", field: "unassigned")
}

pub fn Typed.why(self) -> Reason {
  Reason.of(@reason) else fail calls.invalid("Say why, in up to 300 characters.", field: "reason")
}

pub fn Typed.figures_if_right(self, sheet: Sheet) -> Figures? {
  @figures(sheet) catch _ { return none }
}

// There are no bills to show until every field is right, since each one changes the price.
pub fn Typed.preview(self, sheet: Sheet) -> Split? {
  figures = try @figures_if_right(sheet)
  var tallies = List<Tally>()
  for index, owed in sheet.basis.owed {
    tallies.push(Tally { owed, received: try figures.received.get(index) })
  }

  billing.split(figures.terms(sheet.capacity), tallies)
}
