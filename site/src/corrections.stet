// The corrections that have been made to a run, so that anyone can see why a bill changed.
import locale
import ../../share/money { currency }
import ../../share/project_code { code }
import ../../src/run { Change }
import ../../src/runs { CorrectionNotice }

pub view Corrections(corrections: List<CorrectionNotice>) {
  <section>
    <h2>"Corrections"</h2>
    <ul class="list corrections">
      for i, correction in corrections key i {
        <li>
          <div>
            <strong>{correction.reason}</strong>
            for j, change in correction.changes key j { <p>{describe(change)}</p> }
            <small>"{correction.by}, {locale.moment_date(correction.at)}"</small>
          </div>
        </li>
      }
    </ul>
  </section>
}

fn describe(change: Change) -> Text {
  match change {
    :cost(was, now) => "Cost: {locale.money(was, currency)} → {locale.money(now, currency)}"
    :count(project, was, now) => "{code(project)}: {was.with_commas()} → {now.with_commas()} reads"
    :unassigned(was, now) => "Unassigned: {was.with_commas()} → {now.with_commas()} reads"
    :lab_pays_missing(true) => "The lab now pays for the missing reads."
    :lab_pays_missing(false) => "The lab no longer pays for the missing reads."
    :rebilled(project, run) =>
      "{code(project)}'s bill was worked out again, since its count in run {run} was corrected."
  }
}
