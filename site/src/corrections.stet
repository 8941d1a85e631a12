// The corrections that have been made to a run, so that anyone can see why a bill changed.
import locale
import ../../share/money { currency }
import ../../share/project_code { code }
import ../../src/run { Change }
import ../../src/runs { CorrectionNotice }
import ./history { History, HistoryEntry }

pub view Corrections(corrections: List<CorrectionNotice>) {
  <History title="Corrections">
    for i, correction in corrections key i {
      <HistoryEntry reason={correction.reason} by={correction.by} at={correction.at}>
        for j, change in correction.changes key j { <p>{describe(change)}</p> }
      </HistoryEntry>
    }
  </History>
}

fn describe(change: Change) -> Text {
  match change {
    :cost(was, now) => "Cost: {locale.money(was, currency)} → {locale.money(now, currency)}"
    :count(project, was, now) => "{code(project)}: {was.with_commas()} → {now.with_commas()} reads"
    :unassigned(was, now) => "Unassigned: {was.with_commas()} → {now.with_commas()} reads"
    :lab_pays_missing(true) => "The lab now pays for the missing reads."
    :lab_pays_missing(false) => "The lab no longer pays for the missing reads."
    :rebilled(project, run) =>
      "{code(project)}'s bill was worked out again, since its count in run {run} was corrected."
  }
}
