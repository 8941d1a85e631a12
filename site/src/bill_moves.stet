// Moving a bill to another grant: a technician's button, and the moves that have been made.
import calls
import locale
import widgets/dialog
import ../../share/money { currency }
import ../../src/bills { Bill }
import ../../src/grants { MadeOut }
import ./layout { Field }

fn title(bill: Bill) -> Text { "{bill.code}'s bill for run {bill.run}" }

fn or_none(grant: Str) -> Str {
  if grant.is_blank() { "no grant" } else { grant }
}

// It shows nothing if none of these bills has been moved.
pub view Moves(bills: List<Bill>) {
  live moved = bills.filter(bill => not bill.moves.is_empty())

  if not @moved.is_empty() {
    <section>
      <h2>"Moves between grants"</h2>
      <ul class="list corrections moves">
        for bill in @moved key title(bill) {
          for i, move in bill.moves key i {
            <li>
              <div>
                <strong>{move.reason}</strong>
                <p>"{title(bill)}: {or_none(move.from)} → {or_none(move.to)}"</p>
                <small>"{move.by}, {locale.moment_date(move.at)}"</small>
              </div>
            </li>
          }
        }
      </ul>
    </section>
  }
}

pub view MoveButton(bill: Bill, on.click) {
  <button class="ghost small" aria-label="Move {title(bill)}" on.click={on.click()}>"Move"</button>
}

pub view MoveDialog(bill: Bill, on.close) {
  live decision =
    calls.deciding_on(MadeOut { project: bill.project, run: bill.run, grant: bill.grant })

  <dialog.AlertDialog aria-label="Move a bill" on.close={on.close()}>
    <form
      key={title(bill)}
      on.submit={
        await Server.grants.move_bill(@decision.seen, form)
        on.close()
      }
    >
      <h2>"Move {title(bill)}?"</h2>
      <p>
        "It's for {locale.money(bill.amount, currency)}, and is made out to {or_none(bill.grant)}. Its amount and the project's other bills stay as they are."
      </p>
      <Field label="New grant (blank for none)" name="grant" autocomplete="off" autofocus/>
      <div>
        <label>
          "Why?"
          <textarea name="reason" aria-label="Why?" required></textarea>
          <small>"Only its researcher and the technicians can read this."</small>
        </label>
      </div>
      <footer>
        <button type="button" on.click={on.close()}>"Cancel"</button>
        <button class="primary">"Move it"</button>
      </footer>
    </form>
  </dialog.AlertDialog>
}
