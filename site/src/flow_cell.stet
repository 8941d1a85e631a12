// A picture of a draft. The run is one lane, which fills from the left in the order of the queue.
// The controls come after the projects, and the rest is spare.
import ../../share/reads
import ../../src/next_run { Line }
import ./figures { Count, percent }

pub view FlowCell(lines: List<Line>, capacity: Int, controls: Int) {
  live short = lines.filter(line => line.place is :shortfall(_)).sum(line => line.planned)
  live planned = lines.sum(line => line.planned)
  live top_ups = lines.sum(line => line.top_up)

  <figure class="stack">
    <div class="flow-cell" role="img" aria-label="How the run's reads are shared">
      for line in lines if line.planned > 0 {
        <span
          class={if line.place is :shortfall(_) { "tone-short" } else { "tone-planned" }}
          class.mine={line.project.is_mine}
          style.width="{percent(line.planned, capacity)}%"
          data-tip="{line.project.code}: {line.planned.with_commas()} reads"
        >
          <b>{line.project.code}</b>
          <small>{reads.short(line.planned)}</small>
        </span>
        if line.top_up > 0 {
          <span
            class="tone-top-up"
            class.mine={line.project.is_mine}
            style.width="{percent(line.top_up, capacity)}%"
            data-tip="Top-up for {line.project.code}: {line.top_up.with_commas()} reads"
          >
            <small>"+{reads.short(line.top_up)}"</small>
          </span>
        }
      }
      if controls > 0 {
        <span
          class="tone-controls"
          style.width="{percent(controls, capacity)}%"
          data-tip="Controls: {controls.with_commas()} reads"
        >
          <small>"Controls"</small>
        </span>
      }
    </div>
    <ul class="legend">
      <li><i class="tone-short"></i>"Shortfalls "<Count of={@short}/></li>
      <li><i class="tone-planned"></i>"Requests "<Count of={@planned - @short}/></li>
      if @top_ups > 0 {
        <li><i class="tone-top-up"></i>"Top-ups "<Count of={@top_ups}/></li>
      }
      if controls > 0 {
        <li><i class="tone-controls"></i>"Controls "<Count of={controls}/></li>
      }
      <li>
        <i class="tone-waiting"></i>"Spare "<Count of={capacity - @planned - @top_ups - controls}/>
      </li>
      if lines.any(line => line.project.is_mine and line.planned > 0) {
        <li><i class="mine"></i>"Yours"</li>
      }
    </ul>
  </figure>
}
