// A project's status, and the bar that shows where its reads are.
import ../../share/reads
import ../../src/progress { Progress, Status }
import ./segments { Legend, Segment, SegmentBar }

pub table status_label(status: Status) -> Str {
  :sequencing => "Sequencing"
  :on_hold    => "On hold"
  :shortfall  => "Shortfall"
  :waiting    => "Waiting"
  :complete   => "Complete"
  :archived   => "Archived"
}

pub view StatusBadge(status: Status) {
  <span
    class="badge"
    class.primary={status is :sequencing}
    class.danger={status is :on_hold}
    class.warning={status is :shortfall}
    class.success={status is :complete}
  >
    {status_label(status)}
  </span>
}

// These add up to the request.
fn segments_of(progress: Progress) -> List<Segment> {
  delivered = progress.requested - progress.outstanding
  [
    Segment { label: "Delivered", tone: "delivered", count: delivered },
    Segment { label: "On the machine", tone: "planned", count: progress.on_machine },
    Segment { label: "Short", tone: "short", count: progress.short },
    Segment { label: "Waiting", tone: "waiting", count: progress.waiting },
    Segment { label: "Set aside", tone: "waiting", count: progress.set_aside },
  ]
}

pub view ProgressBar(progress: Progress) {
  live label = "{reads.short(progress.delivered)} of {reads.short(progress.requested)} delivered"

  <SegmentBar label={@label} segments={segments_of(progress)} whole={progress.requested}/>
}

pub view ProgressLegend(progress: Progress) {
  live extra = progress.delivered - progress.requested
  live beyond = Segment { label: "Beyond the request", tone: "lab", count: @extra }

  <Legend segments={segments_of(progress) + [@beyond]}/>
}
