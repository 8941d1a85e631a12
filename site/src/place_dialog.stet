// The last look at a draft before it becomes a run.
import calls
import router
import widgets/dialog
import ../../src/next_run { Plan }
import ./layout { Field }
import ./pool_settings { SettingsList }

pub view PlaceDialog(plan: Plan, on.close) {
  live decision = calls.deciding_on(plan)
  live planned = plan.shares.sum(share => share.reads)
  live top_ups = plan.shares.sum(share => share.top_up)

  <dialog.AlertDialog aria-label="Place this run" on.close={on.close()}>
    <form
      on.submit={
        number = await Server.next_run.place(@decision.seen, form)
        router.push("/runs/{number}")
      }
    >
      <h2>"Place run {plan.number}?"</h2>
      <p>
        "{plan.shares.size.with_noun("project", "projects")} will get {@planned.with_commas()} of the run's {plan.capacity.with_commas()} reads. From then on, those requests can't be reduced."
      </p>
      if @top_ups > 0 { <p>"Top-ups take another {@top_ups.with_commas()}."</p> }
      <SettingsList settings={plan.settings}/>
      <Field label="Flow cell or name (optional)" name="name" autocomplete="off" autofocus/>
      <footer>
        <button type="button" on.click={on.close()}>"Cancel"</button>
        <button class="primary">"Place run {plan.number}"</button>
      </footer>
    </form>
  </dialog.AlertDialog>
}
