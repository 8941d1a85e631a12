// A picture of a draft. The run is one lane, which fills from the left in the order of the queue.
import ../../share/reads
import ../../src/next_run { Line }
import ./figures { Count, percent }

pub view FlowCell(lines: List<Line>, capacity: Int) {
  live short = lines.filter(line => line.place is :shortfall(_)).sum(line => line.planned)
  live planned = lines.sum(line => line.planned)

  <figure class="stack">
    <div class="flow-cell" role="img" aria-label="How the run's reads are shared">
      for line in lines if line.planned > 0 {
        <span
          class={if line.place is :shortfall(_) { "tone-short" } else { "tone-planned" }}
          class.mine={line.project.is_mine}
          style.width="{percent(line.planned, capacity)}%"
          data-tip="{line.project.code}: {line.planned.with_commas()} reads"
        >
          <b>{line.project.code}</b>
          <small>{reads.short(line.planned)}</small>
        </span>
      }
    </div>
    <ul class="legend">
      <li><i class="tone-short"></i>"Shortfalls "<Count of={@short}/></li>
      <li><i class="tone-planned"></i>"Requests "<Count of={@planned - @short}/></li>
      <li><i class="tone-waiting"></i>"Spare "<Count of={capacity - @planned}/></li>
      if lines.any(line => line.project.is_mine and line.planned > 0) {
        <li><i class="mine"></i>"Yours"</li>
      }
    </ul>
  </figure>
}
