// A project's hold: the notice that explains it, and a technician's buttons.
import calls
import locale
import widgets/dialog
import ../../share/project_code { code }
import ../../src/holds { HoldNotice }
import ./layout { WhyField }

pub view HoldAlert(notice: HoldNotice, may_release: Bool, is_archived: Bool) {
  live decision = calls.deciding_on(notice)

  <div class="alert danger row hold">
    <div>
      <strong>"On hold: {notice.reason}"</strong>
      <p>
        "{notice.by} put this on hold on {locale.moment_date(notice.at)}. It's left out of new runs until it's released"
        if is_archived { ", even if it's restored." } else { ", and keeps its place in the queue." }
      </p>
    </div>
    if may_release {
      <button class="end" on.click={await Server.holds.release(@decision.seen)}>"Release"</button>
    }
  </div>
}

pub view HoldButton(number: Int) {
  var is_asking = false

  <button on.click={@is_asking = true}>"Put on hold"</button>
  if @is_asking {
    <HoldDialog number={number} on.close={@is_asking = false}/>
  }
}

view HoldDialog(number: Int, on.close) {
  <dialog.AlertDialog aria-label="Put on hold" on.close={on.close()}>
    <form
      on.submit={
        await Server.holds.hold(number, form)
        on.close()
      }
    >
      <h2>"Put {code(number)} on hold?"</h2>
      <p>"It will be left out of new runs, even if it has a shortfall, until it's released."</p>
      <WhyField name="reason" autofocus/>
      <footer>
        <button type="button" on.click={on.close()}>"Cancel"</button>
        <button class="primary">"Hold it"</button>
      </footer>
    </form>
  </dialog.AlertDialog>
}
