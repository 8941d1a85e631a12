// A project's status, and the bar that shows where its reads are.
import ../../share/reads
import ../../src/progress { Progress, Status }
import ./figures { Count, percent }

pub table status_label(status: Status) -> Str {
  :sequencing => "Sequencing"
  :on_hold    => "On hold"
  :shortfall  => "Shortfall"
  :waiting    => "Waiting"
  :complete   => "Complete"
  :archived   => "Archived"
}

pub view StatusBadge(status: Status) {
  <span
    class="badge"
    class.primary={status is :sequencing}
    class.danger={status is :on_hold}
    class.warning={status is :shortfall}
    class.success={status is :complete}
  >
    {status_label(status)}
  </span>
}

data Part { key label: Text, tone: Literal, count: Int }

// These add up to the request.
fn parts(progress: Progress) -> List<Part> {
  all = [
    Part {
      label: "Delivered",
      tone: "delivered",
      count: progress.requested - progress.outstanding,
    },
    Part { label: "On the machine", tone: "planned", count: progress.on_machine },
    Part { label: "Short", tone: "short", count: progress.short },
    Part { label: "Waiting", tone: "waiting", count: progress.waiting },
    Part { label: "Set aside", tone: "waiting", count: progress.set_aside },
  ]

  all.filter(part => part.count > 0)
}

pub view ProgressBar(progress: Progress) {
  live label = "{reads.short(progress.delivered)} of {reads.short(progress.requested)} delivered"

  <div class="bar" role="img" aria-label={@label}>
    for part in parts(progress) {
      <span
        class="tone-{part.tone}"
        style.width="{percent(part.count, progress.requested)}%"
      ></span>
    }
  </div>
}

pub view ProgressLegend(progress: Progress) {
  live extra = progress.delivered - progress.requested

  <ul class="legend">
    for part in parts(progress) {
      <li><i class="tone-{part.tone}"></i>"{part.label} "<Count of={part.count}/></li>
    }
    if @extra > 0 {
      <li><i class="tone-lab"></i>"Beyond the request "<Count of={@extra}/></li>
    }
  </ul>
}
