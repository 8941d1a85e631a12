// Small things that several screens draw.
import locale
import extra/data_table { Column, column }
import ../../share/billing { short_of_plan }
import ../../share/money { Money, currency }
import ../../share/reads
import ../../src/access { Label }

// A short count. If that's rounded, it shows in full when it's pointed at or has the focus.
pub view Count(of: Int) {
  live short = reads.short(of)

  if reads.parse(@short) == of {
    <span class="number">{@short}</span>
  } else {
    <span class="number" tabindex="0" data-tip="{of.with_commas()} reads">{@short}</span>
  }
}

// One figure in a `<dl class="stats">`.
pub view ReadsStat(label: Str, count: Int) {
  <div>
    <dt>{label}</dt>
    <dd>{reads.short(count)}</dd>
    <dd>"{count.with_commas()} reads"</dd>
  </div>
}

// A table shows this column only if it has a top-up.
pub fn top_up_column(total: Int, sortable: Bool = true) -> Column {
  column("top_up", "Top-up", sortable: sortable, hidden: total == 0)
}

// A cell in that column, which is blank for a project that has none.
pub view TopUp(of: Int) {
  if of > 0 { <Count of={of}/> }
}

pub view Amount(of: Money) { <span class="number">{locale.money(of, currency)}</span> }

pub view AmountStat(label: Str, amount: Money) {
  <div><dt>{label}</dt><dd><Amount of={amount}/></dd></div>
}

// How a project came out of a run. `owed` is all that it was waiting for.
pub view Outcome(planned: Int, owed: Int, received: Int) {
  live short = short_of_plan(planned, owed, received)

  if @short > 0 {
    <span class="badge warning"><Count of={@short}/>" short"</span>
  } else if received > owed {
    <span class="badge extra"><Count of={received - owed}/>" free extra"</span>
  } else {
    <span class="badge success">"In full"</span>
  }
}

pub view ProjectName(code: Str, name: Str) {
  <span class="code">{code}</span>" {name}"
}

// A project in the queue or in a run. It's a link if the user may see that project.
pub view ProjectLabel(label: Label) {
  if label.name is some(name) {
    <a class="project-link" href="/projects/{label.number}">
      <ProjectName code={label.code} name={name}/>
    </a>
    " "
    if label.is_mine {
      <span class="badge primary">"Yours"</span>
    } else {
      <small class="muted">{label.researcher else ""}</small>
    }
  } else {
    <span class="muted"><ProjectName code={label.code} name="Another project"/></span>
  }
}

pub fn percent(part: Int, whole: Int) -> F64 {
  if whole <= 0 { 0.0 } else { F64(part) * 100.0 / F64(whole) }
}
