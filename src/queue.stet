// The queue for the sequencer, and the draft of the next run.
part proofs/queue

import ../share/reads { Reads, SomeReads }
import ./pool { Pool, Settings }
import ./request { Request, Stamp }

// The most entries that one researcher can ask for. Everyone downloads the whole queue, and a
// technician can only clear it one project at a time.
pub const max_places = 400

// Why some reads stand where they do in the queue.
pub type Place = shortfall(run: Int) | requested(stamp: Stamp)

// A project has an entry for each run that left it short, and one for each time that it asked.
pub data Entry { project: Int, reads: SomeReads, place: Place }

// An entry in the run that's being drafted: how many of its last reads the fair share has sent
// behind everything else, and how many of its reads fit.
pub data Slot { entry: Entry, behind: Reads, planned: Reads = 0 }
  where behind <= entry.reads and planned <= entry.reads

// How many of its reads keep their place.
fn Slot.in_front(self) -> Reads { @entry.reads - @behind }

fn Slot.part(self, is_behind: Bool) -> Reads {
  if is_behind { @behind } else { @in_front() }
}

// Think of a project's reads as numbered from one, with deliveries filling them from the bottom.
// This says whether the run of the delivery at `index` was planned to give it read `number`. A
// corrected count can leave a plan larger than what was requested by then, and the rest of it
// doesn't count.
spec fn was_planned(request: Request, index: Int, number: Int) -> Bool {
  require 0 <= index < request.deliveries.size

  delivered_before = request.deliveries[..index].sum(delivery => delivery.received)
  delivered_before < number <= delivered_before + request.deliveries[index].planned
    and number <= request.deliveries[index].requested
}

// A read that's still missing is a shortfall of the first run that was planned to give it. If none
// was, it waits from when it was asked for.
spec fn is_place_of(request: Request, number: Int, place: Place) -> Bool {
  match place {
    :shortfall(run) => any i in 0..request.deliveries.size {
      request.deliveries[i].run == run
        and was_planned(request, i, number)
        and every older in 0..i { not was_planned(request, older, number) }
    }
    :requested(stamp) => stamp == request.stamp_of(number)
      and every i in 0..request.deliveries.size { not was_planned(request, i, number) }
  }
}

// Whether the entries have the reads that follow read `start`, in order, each in its own place.
spec fn are_placed_rightly(request: Request, start: Int, entries: [Entry]) -> Bool {
  every i in 0..entries.size {
    below = start + entries[..i].sum(entry => entry.reads)
    every number in 1..=request.reads {
      if below < number <= below + entries[i].reads {
        is_place_of(request, number, entries[i].place)
      }
    }
  }
}

// Splits what a project is still waiting for into its entries. Each read takes the first place that
// reaches up to it, so a raise never shares the place of the reads below it.
pub fn entries_of(project: Int, request: Request) -> List<Entry> {
  spec on_machine = request.placement?.planned else 0
  spec start = request.deliveries.sum(delivery => delivery.received) + on_machine

  // Nothing that's outstanding is lost or counted twice.
  claim result.sum(entry => entry.reads) == request.queued()
  claim every entry in result { entry.project == project }
  claim if request.is_archived { result.is_empty() }
  claim are_placed_rightly(request, start, result)

  if request.is_archived { return [] }
  var entries = List<Entry>()
  var covered = request.delivered() + (request.placement?.planned else 0)
  places = earlier_places(request)
  for at, (reach, place) in places {
    invariant covered == start + entries.sum(entry => entry.reads)
    invariant covered <= max(start, request.reads)
    invariant every i in 0..at { min(places[i].0, request.reads) <= covered }
    invariant are_placed_rightly(request, start, entries)

    top = min(reach, request.reads)
    if top <= covered { continue }
    prove every number in 1..=request.reads {
      if covered < number <= top { is_place_of(request, number, place) }
    }

    entries.push(Entry { project, reads: top - covered, place })
    covered = top
  }

  if request.reads > covered {
    place = Place.requested(request.latest().stamp())
    prove every number in 1..=request.reads {
      if covered < number { is_place_of(request, number, place) }
    }

    entries.push(Entry { project, reads: request.reads - covered, place })
  }

  entries
}

// A raise takes nothing from the reads below it, and none of its own reads is a shortfall.
pub proof fn a_raise_stays_behind(
  request: Request,
  total: SomeReads,
  now: Stamp,
  number: Int,
  place: Place,
) {
  require request.is_sound() and 1 <= number <= total
  claim if request.resized(total, now) is some(raised) {
    is_place_of(raised, number, place)
      == if number <= request.reads {
        is_place_of(request, number, place)
      } else {
        place == :requested(now)
      }
  }
}

// The places that a request has earned, best first, each with the highest read that it reaches.
fn earlier_places(request: Request) -> List<(Int, Place)> {
  claim result.size == request.deliveries.size + request.earlier.size
  claim every i, delivery in request.deliveries {
    result[i].0 == min(
      request.deliveries[..i].sum(it => it.received) + delivery.planned,
      delivery.requested,
    ) and result[i].1 == :shortfall(delivery.run)
  }

  claim every i, ask in request.earlier {
    result[request.deliveries.size + i].0 == ask.total
      and result[request.deliveries.size + i].1 == :requested(ask.stamp())
  }

  var places = List<(Int, Place)>(), delivered_before = 0
  for delivery in request.deliveries {
    reach = min(delivered_before + delivery.planned, delivery.requested)
    places.push((reach, :shortfall(delivery.run)))
    delivered_before += delivery.received
  }

  for ask in request.earlier { places.push((ask.total, :requested(ask.stamp()))) }
  places
}

// The order that the brief asks for, with the older project first in a tie. Only claims use this,
// and the code sorts by `rank`.
pub spec fn goes_ahead(a: Entry, b: Entry) -> Bool {
  is_older = a.project < b.project
  match (a.place, b.place) {
    (:shortfall(a_run), :shortfall(b_run)) => a_run < b_run or (a_run == b_run and is_older)
    (:shortfall(_), :requested(_)) => true
    (:requested(_), :shortfall(_)) => false
    (:requested(a_stamp), :requested(b_stamp)) => if a_stamp.turn != b_stamp.turn {
      a_stamp.turn < b_stamp.turn
    } else {
      a_stamp.at.ms() < b_stamp.at.ms() or (a_stamp.at.ms() == b_stamp.at.ms() and is_older)
    }
  }
}

fn rank(entry: Entry) -> (Int, Int, Int, Int) {
  match entry.place {
    :shortfall(run) => (0, run, 0, entry.project)
    :requested(stamp) => (1, stamp.turn, stamp.at.ms(), entry.project)
  }
}

// `slots` is the queue, and `shares` has the reads of each project that's in the run, in that
// order.
pub data Draft { slots: List<Slot>, shares: Map<Int, Int> }

// Whether these shares fit in a run with their top-ups, and leave less than a smallest share spare
// while anyone waits. With no smallest share, they then leave nothing spare.
pub spec fn fills(
  shares: Map<Int, Int>,
  waiting: Int,
  capacity: SomeReads,
  settings: Settings,
) -> Bool {
  smallest = settings.smallest_share else 0
  spare = settings.room_in(capacity) - shares.values().sum(reads => max(reads, smallest))
  spare >= 0
    and shares.values().sum() <= waiting
    and (shares.values().sum() == waiting or spare < max(1, smallest))
}

// Puts the entries in order, and fills a run from the front. Reads beyond the fair share come last.
pub fn draft(entries: [Entry], capacity: SomeReads, settings: Settings) -> Draft {
  claim is_permutation(result.slots.map(slot => slot.entry), entries)
  claim every project: Int {
    (result.shares.get(project) else 0) == planned_for(result.slots, project)
  }

  claim every _, planned in result.shares { planned > 0 }
  claim fills(result.shares, entries.sum(entry => entry.reads), capacity, settings)
  claim is_in_turn(result.slots)

  // The lines are cut just where each project's fair share ends.
  claim every project: Int {
    every point: Point {
      slots_before(result.slots, project, point)
        == reads_before(entries, project, point, settings.fair_share)
    }
  }

  queue = entries.sorted_by(rank)
  var pool = Pool(settings.room_in(capacity), settings.smallest_share else 0)
  unplanned = cut(queue, settings.fair_share)
  prove unplanned.sum(slot => slot.planned) == 0
  prove every project: Int { planned_for(unplanned, project) == 0 }

  in_front = fill(edit pool, unplanned, is_behind: false)
  slots = fill(edit pool, in_front, is_behind: true)
  prove slots.map(slot => slot.entry) == queue
  prove pool.is_closed or every slot in slots { slot.planned == slot.entry.reads }
  proof within_all_the_reads(slots, entries)
  proof filled_in_turn(slots)
  prove every project: Int {
    every point: Point {
      slots_before(slots, project, point)
        == reads_before(entries, project, point, settings.fair_share)
    }
  } by {
    cut_keeps_the_order(queue, slots, settings.fair_share, project, point, queue.size)
    any_order_counts_alike(queue, entries, settings.fair_share, project, point)
  }

  Draft { slots, shares: pool.planned }
}

// Goes through the queue once, and plans the reads that keep their place or those that went behind.
fn fill(edit pool: Pool, slots: [Slot], is_behind: Bool) -> List<Slot> {
  proved require every slot in slots { slot.planned + slot.part(is_behind) <= slot.entry.reads }
  claim is_filled(slots, result, old pool, pool, is_behind)

  var filled = List<Slot>()
  for at, slot in slots {
    invariant is_filled(slots[..at], filled, old pool, pool, is_behind)

    more = pool.plan(slot.entry.project, slot.part(is_behind))
    filled.push(Slot { ..slot, planned: slot.planned + more })
  }

  filled
}

// Nobody gets a single read while someone who should be ahead of them goes without.
spec fn is_in_turn(slots: [Slot]) -> Bool {
  every a in slots {
    every b in slots {
      is_ahead = goes_ahead(a.entry, b.entry)
      (if is_ahead and b.planned > 0 { a.planned >= a.in_front() })
        and if b.planned > b.in_front() {
          a.planned >= if is_ahead { a.entry.reads } else { a.in_front() }
        }
    }
  }
}

// Counts each project's reads from its first. Its shortfalls count, but never go behind.
fn cut(queue: [Entry], fair_share: Reads?) -> List<Slot> {
  claim result.size == queue.size and every i, slot in result {
    slot == Slot { entry: queue[i], behind: slot.behind }
      and slot.behind == behind_at(queue, i, fair_share)
  }

  fair = fair_share else return queue.map(entry => Slot { entry, behind: 0 })
  var slots = List<Slot>(), counted = Map<Int, Int>()
  for at, entry in queue {
    invariant every project: Int {
      (counted.get(project) else 0) == reads_of(queue[..at], project)
    }

    total = (counted.get(entry.project) else 0) + entry.reads
    behind = if entry.place is :shortfall(_) { 0 } else { (total - fair).clamp(0, entry.reads) }
    slots.push(Slot { entry, behind })
    counted[entry.project] = total
  }

  slots
}

spec fn planned_for(slots: [Slot], project: Int) -> Int {
  slots.sum(slot => if slot.entry.project == project { slot.planned } else { 0 })
}

// How many reads a project has among these entries.
pub spec fn reads_of(entries: [Entry], project: Int) -> Int {
  entries.sum(entry => if entry.project == project { entry.reads } else { 0 })
}

// How many of those go ahead of `mark`, which stands for any point in the queue.
pub spec fn reads_ahead(entries: [Entry], project: Int, mark: Entry) -> Int {
  entries.sum(entry => if entry.project == project and goes_ahead(entry, mark) {
    entry.reads
  } else {
    0
  })
}

// How many of those are shortfalls.
pub spec fn reads_short(entries: [Entry], project: Int) -> Int {
  entries.sum(entry => if entry.project == project and entry.place is :shortfall(_) {
    entry.reads
  } else {
    0
  })
}

// A point in a draft's order, which goes through the queue twice: first for the reads that keep
// their place, and then for those that the fair share has sent behind.
pub data Point { mark: Entry, is_behind: Bool }

// How many of a project's reads a draft takes before that point. With no fair share, those of the
// first time through are just its `reads_ahead`.
pub spec fn reads_before(entries: [Entry], project: Int, point: Point, fair_share: Reads?) -> Int {
  ahead = reads_ahead(entries, project, point.mark)
  kept = reads_kept(entries, project, fair_share)
  if point.is_behind { max(ahead, kept) } else { min(ahead, kept) }
}

// A project's first reads keep their place, up to the fair share or its shortfalls if those are
// more.
pub spec fn reads_kept(entries: [Entry], project: Int, fair_share: Reads?) -> Int {
  all = reads_of(entries, project)
  fair = fair_share else return all
  min(all, max(fair, reads_short(entries, project)))
}

// Whether a project's entries among these are just those of its request.
pub spec fn has_all_of(entries: [Entry], project: Int, request: Request) -> Bool {
  own = entries_of(project, request)
  reads_of(entries, project) == request.queued()
    and reads_of(entries, project) == reads_of(own, project)
    and reads_short(entries, project) == reads_short(own, project)
    and every mark: Entry {
      reads_ahead(entries, project, mark) == reads_ahead(own, project, mark)
    }
}

pub data Candidate { number: Int, request: Request, is_held: Bool }

// The entries of every project that isn't on hold. An archived one has none.
pub fn entries_of_all(projects: [Candidate]) -> List<Entry> {
  proved require every j in 0..projects.size {
    every i in 0..j { projects[i].number != projects[j].number }
  }

  claim every entry in result {
    any it in projects {
      it.number == entry.project and not it.is_held and not it.request.is_archived
    }
  }

  claim every it in projects { it.is_held or has_all_of(result, it.number, it.request) }
  claim result.sum(entry => entry.reads)
    == projects.sum(it => if it.is_held { 0 } else { it.request.queued() })

  var entries = List<Entry>()
  for at, project in projects {
    invariant every entry in entries {
      any i in 0..at {
        projects[i].number == entry.project
          and not projects[i].is_held
          and not projects[i].request.is_archived
      }
    }

    invariant every i in 0..at {
      projects[i].is_held or has_all_of(entries, projects[i].number, projects[i].request)
    }

    if project.is_held { continue }
    own = entries_of(project.number, project.request)
    proof others_dont_count(own, entries, project.number)
    prove every i in 0..at {
      projects[i].is_held or has_all_of(entries + own, projects[i].number, projects[i].request)
    } by {
      others_dont_count(entries, own, projects[i].number)
    }

    prove has_all_of(entries + own, project.number, project.request)
    entries.append(own)
  }

  entries
}

// Each project's share of a run.
pub fn shares(entries: [Entry], capacity: SomeReads, settings: Settings) -> Map<Int, Int> {
  claim fills(result, entries.sum(entry => entry.reads), capacity, settings)
  claim every project, planned in result { 0 < planned <= reads_of(entries, project) }

  // If any project gets a read from past some point in the draft's order, then every project gets
  // all that it has before that point.
  claim every point: Point {
    every lucky, planned in result {
      if planned > reads_before(entries, lucky, point, settings.fair_share) {
        every project: Int {
          (result.get(project) else 0) >= reads_before(entries, project, point, settings.fair_share)
        }
      }
    }
  }

  // Whatever the settings, no read is planned while a shortfall ahead of it goes without.
  claim every mark: Entry {
    every lucky, planned in result {
      if mark.place is :shortfall(_) and planned > reads_ahead(entries, lucky, mark) {
        every project: Int {
          (result.get(project) else 0) >= reads_ahead(entries, project, mark)
        }
      }
    }
  }

  drafted = draft(entries, capacity, settings)
  spec slots = drafted.slots
  prove every project: Int { planned_for(slots, project) <= reads_of(entries, project) } by {
    within_its_reads(slots, entries, project)
  }

  prove every point: Point {
    every lucky: Int {
      every project: Int {
        if planned_for(slots, lucky) > slots_before(slots, lucky, point) {
          planned_for(slots, project) >= slots_before(slots, project, point)
        }
      }
    }
  } by {
    nobody_is_passed(slots, point, lucky, project)
  }

  prove every mark: Entry {
    every project: Int {
      if mark.place is :shortfall(_) {
        reads_ahead(entries, project, mark)
          == slots_before(slots, project, Point { mark, is_behind: false })
      }
    }
  } by {
    shortfalls_stay(entries, project, mark, settings.fair_share)
  }

  drafted.shares
}
