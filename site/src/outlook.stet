// What the draft of the next run means for the lab, and for one project.
import icons { Icon }
import ../../share/reads
import ../../src/next_run { NextRun }

// Says what the sequencer is doing. For a technician, it leads to the next thing to do.
pub view LabBanner(draft: NextRun, is_technician: Bool) {
  live plan = draft.plan
  live planned = @plan.shares.sum(share => share.reads)

  if draft.on_machine is some(number) {
    <Banner
      title="Run {number} is on the machine"
      detail="Bills and shortfalls follow once its results are recorded."
    >
      if is_technician {
        <a class="button primary" href="/runs/{number}/results">"Record results"</a>
      } else {
        <a class="button" href="/runs/{number}">"See the run"</a>
      }
    </Banner>
  } else if @planned > 0 {
    <Banner
      title="Run {@plan.number} is drafted"
      detail="{reads.short(@planned)} of its {reads.short(@plan.capacity)} reads go to {@plan.shares.size.with_noun("project", "projects")}."
    >
      <a class="button" class.primary={is_technician} href="/next-run">"See the draft"</a>
    </Banner>
  }
}

view Banner(title: Str, detail: Str, children: view()) {
  <aside class="banner">
    <Icon name={icons.microscope}/>
    <p><strong>{title}</strong><span class="muted">{detail}</span></p>
    children()
  </aside>
}

// It shows nothing for a project that isn't in the queue.
pub view Outlook(draft: NextRun, project: Int) {
  live planned = draft.lines.filter(it => it.project.number == project).sum(it => it.planned)
  live top_up = draft.lines.filter(it => it.project.number == project).sum(it => it.top_up)
  live run = draft.plan.number

  if draft.lines.find_where(line => line.project.number == project) is some(first) {
    <p class="outlook">
      <Icon name={icons.list_ordered}/>
      if @planned > 0 {
        "{reads.short(@planned)} drafted for run {@run}"
        if @top_up > 0 { ", with a top-up of {reads.short(@top_up)}" }
      } else {
        // A project's first read never goes behind, so it's ahead of all those that do.
        ahead = draft.lines[..first].sum(it => it.reads - it.behind)
        "Not in run {@run}: {reads.short(ahead)} reads are ahead of it"
      }
    </p>
  }
}
