// The draft of the next run, which everyone may look at and a technician places.
import calls { Seen }
import fields
import server/backend { Staff, Tx, User }
import ../share/reads { Reads, SomeReads }
import ./access
import ./access { Label }
import ./drafting
import ./pool { Settings }
import ./queue
import ./queue { Place, Slot }
import ./request { Placement, Request }
import ./rules
import ./run { Run, RunName }
import ./state { State }

// One entry in the queue. `behind` is how many of its reads the fair share has sent behind
// everything else, and `planned` how many fit in the run. A project's `top_up` is on its first
// line.
pub data Line {
  key position: Int,
  project: Label,
  place: Place,
  reads: Int,
  behind: Int,
  planned: Int,
  top_up: Int,
}

pub Line is fields.Fields

pub data Planned { key project: Int, reads: SomeReads, top_up: Int }

// All that a technician decides on when they place a run.
pub data Plan { number: Int, capacity: SomeReads, settings: Settings, shares: List<Planned> }

// `on_machine` is the run that has to be recorded before this one can be placed, and `held` has the
// projects that would be in the queue if they weren't on hold. If there's a `refusal` of a setting,
// nothing is planned.
pub data NextRun {
  plan: Plan,
  refusal: Text?,
  lines: List<Line>,
  on_machine: Int?,
  held: List<Label>,
}

// What a technician has chosen for one setting. `usual` is whatever the latest run had.
pub type Choice = usual | off | reads(Reads)

fn Choice.over(self, usual: Reads?) -> Reads? {
  match self {
    :usual => usual
    :off => none
    :reads(count) => count
  }
}

pub data Choices {
  controls: Choice = :usual,
  smallest_share: Choice = :usual,
  fair_share: Choice = :usual,
}

fn Choices.over(self, usual: Settings) -> Settings {
  Settings {
    controls: @controls.over(usual.controls),
    smallest_share: @smallest_share.over(usual.smallest_share),
    fair_share: @fair_share.over(usual.fair_share),
  }
}

// With no capacity, the run is of the usual size.
export query draft(
  user: User,
  db: State,
  capacity: SomeReads?,
  choices: Choices = Choices {},
) -> NextRun {
  // An archived project has no share and no line, and isn't listed as on hold.
  claim if succeeds {
    (every share in result.plan.shares { is_current(db, share.project) })
      and (every line in result.lines { is_current(db, line.project.number) })
      and every label in result.held { is_current(db, label.number) }
  }

  size = capacity else drafting.usual_capacity(db)
  settings = choices.over(drafting.usual_settings(db))
  slots = queue.draft(drafting.waiting(db), size, settings).slots
  plan = plan_for(db, size, settings)
  lines = lines_of(plan, slots, slots.map(slot => access.label(db, user, slot.entry.project)))
  NextRun {
    plan,
    refusal: settings.refusal(size),
    lines,
    on_machine: db.on_machine(),
    held: held_back(drafting.candidates(db)).map(number => access.label(db, user, number)),
  }
}

spec fn is_current(db: State, number: Int) -> Bool { db.requests.row(number)?.is_archived == false }

fn held_back(projects: [queue.Candidate]) -> List<Int> {
  claim every number in result {
    any it in projects { it.number == number and not it.request.is_archived }
  }

  held =
    projects.filter(it => it.is_held and not queue.entries_of(it.number, it.request).is_empty())
  held.map(it => it.number)
}

fn plan_for(db: State, capacity: SomeReads, settings: Settings) -> Plan {
  spec drafted = drafting.shares(db, capacity, settings)
  claim result.number == db.next_run_number() and result.capacity == capacity
  claim result.settings == settings
  claim result.shares.map(share => share.project) == drafted.keys()
  claim result.shares.map(share => Int(share.reads)) == drafted.values()
  claim every share in result.shares { share.top_up == settings.top_up(share.reads) }

  shares = drafting.shares(db, capacity, settings)
    .map((project, reads) => Planned { project, reads, top_up: settings.top_up(reads) })
  Plan { number: db.next_run_number(), capacity, settings, shares }
}

fn lines_of(plan: Plan, slots: [Slot], labels: [Label]) -> List<Line> {
  claim result.size == slots.size and every i, line in result { line.project == labels[i] }

  var lines = List<Line>()
  var top_ups = Map.of(plan.shares, share => (share.project, share.top_up))
  for index, slot in slots {
    lines.push(Line {
      position: index + 1,
      project: labels[index],
      place: slot.entry.place,
      reads: slot.entry.reads,
      behind: slot.behind,
      planned: slot.planned,
      top_up: top_ups.swap_remove(slot.entry.project) else 0,
    })
  }

  lines
}

// The technician chooses only the capacity and the settings. Who is in the run comes from the
// queue.
export mutation place(
  _: Staff,
  edit db: State,
  edit tx: Tx,
  seen: Seen<Plan>,
  name: RunName,
) -> Int {
  // What's saved is the plan that the technician saw.
  claim if succeeds {
    result == seen.value.number
      and db.runs.row(result)?.capacity == seen.value.capacity
      and db.runs.row(result)?.settings == seen.value.settings
      and db.runs.row(result)?.projects == seen.value.shares.map(share => share.project)
      and every share in seen.value.shares {
        db.requests.row(share.project)?.placement == Placement { run: result, planned: share.reads }
          and share.top_up == seen.value.settings.top_up(share.reads)
      }
  }

  if db.on_machine() is some(number) {
    fail calls.invalid("Run {number} is on the machine. Record its results before placing another.")
  }

  Plan { capacity, settings, .. } = seen.value
  if settings.refusal(capacity) is some(why) { fail calls.invalid(why) }
  plan = plan_for(db, capacity, settings)
  seen.check_unchanged(plan, "The queue has changed. Check the new draft, and place it again.")
  if plan.shares.is_empty() { fail calls.invalid("Nobody is waiting for reads.") }

  spec drafted = drafting.shares(db, capacity, settings)
  prove every share in plan.shares { drafted.get(share.project) == Int(share.reads) }
  prove every j in 0..plan.shares.size {
    every i in 0..j { plan.shares[i].project != plan.shares[j].project }
  }

  for at, share in plan.shares {
    invariant rules.only_placements_differ(old db, db)
    invariant every i in 0..at {
      db.requests.row(plan.shares[i].project)?.placement
        == Placement { run: plan.number, planned: plan.shares[i].reads }
    }

    invariant every number: Int {
      identical(db.requests.row(number), (old db).requests.row(number))
        or any i in 0..at { plan.shares[i].project == number }
    }

    placement = Placement { run: plan.number, planned: share.reads }
    db.requests.put(share.project, Request { ..db.request_of(share.project), placement })
  }

  turn = db.take_turn(tx.now).turn
  db.runs.insert(plan.number, Run {
    name,
    capacity: plan.capacity,
    projects: plan.shares.map(share => share.project),
    placed_at: tx.now,
    placed_by: tx.user_id,
    turn,
    settings: plan.settings,
  })

  plan.number
}
