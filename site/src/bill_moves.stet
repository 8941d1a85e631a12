// Moving a bill to another grant: a technician's button, and the moves that have been made.
import calls
import locale
import widgets/dialog
import ../../share/money { currency }
import ../../src/bills { Bill }
import ../../src/grants { MadeOut }
import ./history { History, HistoryEntry }
import ./layout { Field, WhyField }

fn title(bill: Bill) -> Text { "{bill.code}'s bill for run {bill.run}" }

fn or_none(grant: Str) -> Str {
  if grant.is_blank() { "no grant" } else { grant }
}

// It shows nothing if none of these bills has been moved.
pub view Moves(bills: List<Bill>) {
  live moved = bills.filter(bill => not bill.moves.is_empty())

  if not @moved.is_empty() {
    <History title="Moves between grants" are_moves>
      for bill in @moved key title(bill) {
        for i, move in bill.moves key i {
          <HistoryEntry reason={move.reason} by={move.by} at={move.at}>
            <p>"{title(bill)}: {or_none(move.from)} → {or_none(move.to)}"</p>
          </HistoryEntry>
        }
      }
    </History>
  }
}

pub view MoveButton(bill: Bill, on.click) {
  <button class="ghost small" aria-label="Move {title(bill)}" on.click={on.click()}>"Move"</button>
}

pub view MoveDialog(bill: Bill, on.close) {
  live decision =
    calls.deciding_on(MadeOut { project: bill.project, run: bill.run, grant: bill.grant })

  <dialog.AlertDialog aria-label="Move a bill" on.close={on.close()}>
    <form
      key={title(bill)}
      on.submit={
        await Server.grants.move_bill(@decision.seen, form)
        on.close()
      }
    >
      <h2>"Move {title(bill)}?"</h2>
      <p>
        "It's for {locale.money(bill.amount, currency)}, and is made out to {or_none(bill.grant)}. Its amount and the project's other bills stay as they are."
      </p>
      <Field label="New grant (blank for none)" name="grant" autocomplete="off" autofocus/>
      <WhyField name="reason"/>
      <footer>
        <button type="button" on.click={on.close()}>"Cancel"</button>
        <button class="primary">"Move it"</button>
      </footer>
    </form>
  </dialog.AlertDialog>
}
