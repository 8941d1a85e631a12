// Fills in a run's counts from its demultiplexing report. The file never leaves the browser.
import icons { Icon }
import uploads
import ../../share/demux_report
import ../../share/demux_report { Report }
import ../../src/results { Sheet }
import ./typed_results { leaves_out_controls }

const max_bytes = 5_000_000

pub view ReportDrop(sheet: Sheet, on.report: Report) {
  var notes = List<Text>()
  var problem = ""

  action load(files: List<File>) {
    restart if running

    file = files.first() else return
    (@notes, @problem) = ([], "")

    // Adding them up would count the reads twice if one were a copy, or a summary of the others.
    if files.size > 1 {
      @problem = "Use one report, which has all of the run's lanes."
      return
    }

    if Files.size(file) > max_bytes {
      @problem = "That file is too large to be a demultiplexing report."
      return
    }

    text = await Files.read_text(file) else {
      @problem = "That isn't a text file."
      return
    }

    report = demux_report.parse(text, sheet.lines.map(line => copy line.project.code)) catch e {
      @problem = e.message
      return
    }

    @notes = notes_on(report, sheet)
    on.report(report)
  }

  <uploads.DropZone class="report-drop row" on.files={load(value)}>
    <uploads.FileButton accept=".csv,.tsv,.txt" multiple={false} on.files={load(value)}>
      <Icon name={icons.file_up}/>"Read a report"
    </uploads.FileButton>
    <span class="muted">
      "Or drop Demultiplex_Stats.csv here. Each sample's name should start with its project's code."
    </span>
  </uploads.DropZone>
  if not @problem.is_empty() { <p class="alert danger" role="alert">{@problem}</p> }
  if not @notes.is_empty() { <p class="alert" role="status">{@notes.join(" ")}</p> }
}

// A misnamed sample would be the lab's to pay for, so the technician is told what wasn't matched.
fn notes_on(report: Report, sheet: Sheet) -> List<Text> {
  var notes: List<Text> = ["The counts are filled in."]
  if not report.other_samples.is_empty() {
    notes.push("Counted as unassigned: {report.other_samples.join(", ")}.")
  }

  if leaves_out_controls(report, sheet) {
    notes.push("The report has no unassigned sample, so type the unassigned and control reads.")
  }

  for line in sheet.lines {
    if report.received[line.index] is none {
      notes.push("The report has nothing for {line.project.code}, so type its count.")
    }
  }

  if report.received.any(count => count is none) and not report.other_samples.is_empty() {
    notes.push("If a sample is misnamed, take its reads off the unassigned ones too.")
  }

  notes
}
