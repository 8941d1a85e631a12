// Where a technician enters or corrects a run's results, and sees the bills before anyone gets
// them.
import calls
import drafts
import editing { Draft }
import router
import extra/data_table { column }
import widgets/toasts
import ../../share/billing
import ../../share/billing { Split }
import ../../share/money
import ../../share/reads
import ../../src/results { Sheet }
import ./figures {
  Amount, AmountStat, Count, Outcome, ProjectLabel, ReadsStat, TopUp, top_up_column,
}
import ./layout { Field, Shell }
import ./list_table { ListTable }
import ./report_drop { ReportDrop }
import ./typed_results { Typed, fill_from }

view ResultsScreen(number: Int) at "/runs/{number}/results" in Shell {
  live sheet = await Server.results.sheet(number)
  var restarts = 0

  <title>"Results of run {number}"</title>
  <ResultsForm
    sheet={@sheet}
    key="{@sheet.basis.run.turn} {@restarts}"
    on.restart={@restarts += 1}
  />
}

view ResultsForm(sheet: Sheet, on.restart) {
  var began_from = sheet

  // allow(unchecked-edit): each save takes a Seen of the figures, and `is_overtaken` stops a late one.
  var draft = Draft.of(Typed(@began_from))
  live typed = @draft.value() else panic("any text fits")
  live number = sheet.basis.run.number
  live decision = calls.deciding_on(sheet.basis)
  live bills = @typed.preview(sheet)
  live is_correction = @began_from.basis.saved is not none

  // Saving now would undo what another technician has saved.
  live is_overtaken = sheet.basis.saved != @began_from.basis.saved
    and sheet.basis.saved != @typed.figures_if_right(sheet)

  <hgroup>
    <h1>"Results of run {@number}"</h1>
    <p>
      if @is_correction {
        "Correct any figure that's wrong. Every bill for this run is then worked out again, and so are the later bills of each project whose count changes."
      } else {
        "Enter the cost, and read or type each project's count."
      }
    </p>
  </hgroup>
  <ReportDrop sheet={sheet} on.report={fill_from(edit @draft, value, sheet)}/>
  <form
    class="results"
    edits={edit @draft}
    key={@number}
    on.submit={
      if @is_correction {
        await Server.results.correct(@decision.seen, @typed.figures(sheet), @typed.why())
        toasts.show("Run {@number} is corrected.", kind: :success)
      } else {
        await Server.results.record(@decision.seen, @typed.figures(sheet))
        toasts.show("Run {@number} is recorded, and its bills are out.", kind: :success)
      }
      form.reset()
      router.push("/runs/{@number}")
    }
  >
    // A draft comes back only under its own name, so not for another placing or after a save.
    <drafts.Autosave name="results {sheet.basis.run.turn} {@began_from.times_saved}"/>
    <div class="columns">
      <Field
        label="Cost of the run ({money.currency})"
        name="cost"
        value={edit @draft.cost}
        inputmode="decimal"
        autocomplete="off"
      />
      <Field
        label="Unassigned and control reads"
        name="unassigned"
        value={edit @draft.unassigned}
        placeholder={if not sheet.has_controls { "0" }}
        autocomplete="off"
      />
    </div>
    <CountsTable sheet={sheet} bills={@bills} received={edit @draft.received}/>
    if @bills is some(split) {
      if split.total_reads < sheet.capacity or @typed.lab_pays_missing {
        <LowYield
          total_reads={split.total_reads}
          capacity={sheet.capacity}
          lab_pays={edit @draft.lab_pays_missing}
        />
      }
      <Totals split={split}/>
    } else {
      <p class="muted">"The bills will show here once the cost and every count are in."</p>
    }
    if @is_correction { <ReasonField reason={edit @draft.reason}/> }
    if @is_overtaken { <Overtaken on.restart={on.restart()}/> }
    <footer>
      <button
        type="button"
        on.click={
          form.reset()
          router.push("/runs/{@number}")
        }
      >
        "Cancel"
      </button>
      <button class="primary" disabled={@is_overtaken}>
        if @is_correction { "Save the correction" } else { "Record and bill" }
      </button>
    </footer>
  </form>
}

view ReasonField(edit reason: Draft<Text>) {
  <div class="short-form">
    <label>
      "What was wrong?"
      <input
        name="reason"
        value={edit @reason}
        aria-label="What was wrong?"
        autocomplete="off"
        required
      />
      <small>"Everyone in the lab can read this, so refer to projects by their codes."</small>
    </label>
  </div>
}

view Overtaken(on.restart) {
  <div class="alert warning row" role="alert">
    <span>"Someone else has saved figures for this run since you began."</span>
    <button type="button" class="small end" on.click={on.restart()}>"Start from theirs"</button>
  </div>
}

view CountsTable(sheet: Sheet, bills: Split?, edit received: Draft<List<Text>>) {
  live columns = [
    column("project.code", "Project", sortable: false, cell_class: "wrap"),
    column("planned", "Planned", sortable: false),
    top_up_column(sheet.lines.sum(line => line.top_up), sortable: false),
    column("received", "Received", numeric: true, has_data: false),
    column("outcome", "Outcome", has_data: false),
    column("charge", "Bill", numeric: true, has_data: false),
  ]

  <ListTable rows={sheet.lines} id_of={line => line.project.code} columns={@columns} label="Counts">
    view cell(line, field) {
      match field {
        "project.code" => <ProjectLabel label={line.project}/>
        "planned" => <Count of={line.planned}/>
        "top_up" => <TopUp of={line.top_up}/>
        "received" => <div class="count-field">
          <input
            name="received[{line.index}]"
            aria-label="Reads for {line.project.code}"
            value={edit @received[line.index]}
            autocomplete="off"
          />
        </div>
        "outcome" => if reads.parse(@received[line.index].text()) is some(count) {
          <Outcome planned={line.planned} owed={sheet.basis.owed[line.index]} received={count}/>
        }
        else => if bills is some(split) { <Amount of={split.charges[line.index]}/> }
      }
    }
  </ListTable>
}

view LowYield(total_reads: Int, capacity: Int, edit lab_pays: Draft<Bool>) {
  live percentage = total_reads * 100 / capacity

  <div class="alert stack" class.warning={@percentage < 80 and @lab_pays.value() != true}>
    <p>
      "This run gave {@percentage}% of the {reads.short(capacity)} reads that it should have. The fewer it gave, the more each one costs."
    </p>
    <label>
      <input type="checkbox" checked={edit @lab_pays}/>"The lab pays for the missing reads"
    </label>
  </div>
}

view Totals(split: Split) {
  live billed = split.charges.sum()

  <dl class="stats">
    <ReadsStat label="Yield" count={split.total_reads}/>
    <AmountStat
      label="Per million reads"
      amount={billing.price_per_million(@billed + split.lab, split.priced_reads)}
    />
    <AmountStat label="Projects pay" amount={@billed}/>
    <AmountStat label="The lab pays" amount={split.lab}/>
  </dl>
}
