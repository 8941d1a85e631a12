// Lemmas for the proofs about a draft, and each project's share of a run.
part of queue

proof fn within_its_reads(slots: [Slot], entries: [Entry], project: Int) {
  require is_permutation(slots.map(slot => slot.entry), entries)
  claim planned_for(slots, project) <= reads_of(entries, project)

  prove planned_for(slots, project) <= reads_of(slots.map(slot => slot.entry), project)
}

proof fn within_all_the_reads(slots: [Slot], entries: [Entry]) {
  require is_permutation(slots.map(slot => slot.entry), entries)
  claim slots.sum(slot => slot.planned) <= entries.sum(entry => entry.reads)
  claim if slots.all(slot => slot.planned == slot.entry.reads) {
    slots.sum(slot => slot.planned) == entries.sum(entry => entry.reads)
  }

  prove slots.map(slot => slot.entry).sum(entry => entry.reads) == entries.sum(entry => entry.reads)
}

proof fn filled_in_turn(slots: [Slot]) {
  require every j in 0..slots.size {
    every i in 0..j {
      (a, b) = (slots[i], slots[j])
      not goes_ahead(b.entry, a.entry)
        and (b.planned == 0 or a.planned >= a.in_front())
        and (b.planned <= b.in_front() or a.planned == a.entry.reads)
        and (a.planned <= a.in_front() or b.planned >= b.in_front())
    }
  }

  claim is_in_turn(slots)
}

// Whether `fill` has made `now` from `was`, and put the same reads in the pool.
spec fn is_filled(was: [Slot], now: [Slot], before: Pool, after: Pool, is_behind: Bool) -> Bool {
  now.size == was.size
    and (after.room, after.smallest_share) == (before.room, before.smallest_share)
    and (after.is_closed or not before.is_closed)
    and (every i, slot in now {
      more = slot.planned - was[i].planned
      (slot.entry, slot.behind) == (was[i].entry, was[i].behind)
        and 0 <= more <= slot.part(is_behind)
        and (more == 0 or not before.is_closed)
        and (more == slot.part(is_behind) or after.is_closed)
    })
    and (every j in 0..now.size {
      every i in 0..j {
        now[j].planned == was[j].planned
          or now[i].planned == was[i].planned + was[i].part(is_behind)
      }
    })
    and after.planned.values().sum() - before.planned.values().sum()
      == now.sum(slot => slot.planned) - was.sum(slot => slot.planned)
    and every project: Int {
      (after.planned.get(project) else 0) - (before.planned.get(project) else 0)
        == planned_for(now, project) - planned_for(was, project)
    }
}

// How many reads of one entry are beyond the fair share, and aren't a shortfall.
spec fn behind_at(queue: [Entry], index: Int, fair_share: Reads?) -> Int {
  require 0 <= index < queue.size

  entry = queue[index]
  (some(fair), :requested(_)) = (fair_share, entry.place) else return 0
  max(0, min(entry.reads, reads_of(queue[..index], entry.project) + entry.reads - fair))
}

// How many of a slot's reads the draft takes before some point.
spec fn Slot.before(self, point: Point) -> Int {
  match (point.is_behind, goes_ahead(@entry, point.mark)) {
    (false, false) => 0
    (true, true) => @entry.reads
    else => @in_front()
  }
}

spec fn slots_before(slots: [Slot], project: Int, point: Point) -> Int {
  slots.sum(slot => if slot.entry.project == project { slot.before(point) } else { 0 })
}

// Cutting a line at a time comes to the same as `reads_before`, which counts a project at a time.
proof fn cut_keeps_the_order(
  queue: [Entry],
  slots: [Slot],
  fair_share: Reads?,
  project: Int,
  point: Point,
  count: Int,
) {
  require 0 <= count <= queue.size and slots.size == queue.size
  require every j in 0..queue.size {
    every i in 0..j { not goes_ahead(queue[j], queue[i]) }
  }

  require every i, slot in slots {
    slot.entry == queue[i] and slot.behind == behind_at(queue, i, fair_share)
  }

  claim slots_before(slots[..count], project, point)
    == reads_before(queue[..count], project, point, fair_share)

  if count > 0 {
    cut_keeps_the_order(queue, slots, fair_share, project, point, count - 1)
    (earlier, last) = (queue[..count - 1], queue[count - 1])
    all = reads_of(earlier, project)
    prove 0 <= reads_ahead(earlier, project, point.mark) <= all
    prove 0 <= reads_short(earlier, project) <= all
    if goes_ahead(last, point.mark) { prove reads_ahead(earlier, project, point.mark) == all }
    if last.place is :shortfall(_) { prove reads_short(earlier, project) == all }
  }
}

proof fn any_order_counts_alike(
  queue: [Entry],
  entries: [Entry],
  fair_share: Reads?,
  project: Int,
  point: Point,
) {
  require is_permutation(queue, entries)
  claim reads_before(queue, project, point, fair_share)
    == reads_before(entries, project, point, fair_share)
}

proof fn nobody_is_passed(slots: [Slot], point: Point, lucky: Int, project: Int) {
  require is_in_turn(slots)
  claim planned_for(slots, lucky) <= slots_before(slots, lucky, point)
    or planned_for(slots, project) >= slots_before(slots, project, point)

  if slots.first_where(slot => slot.planned > slot.before(point)) is some(past) {
    prove every slot in slots { slot.planned >= slot.before(point) }
    prove planned_for(slots, project) >= slots_before(slots, project, point)
  } else {
    prove planned_for(slots, lucky) <= slots_before(slots, lucky, point)
  }
}

proof fn shortfalls_stay(entries: [Entry], project: Int, mark: Entry, fair_share: Reads?) {
  require mark.place is :shortfall(_)
  claim reads_ahead(entries, project, mark) <= reads_kept(entries, project, fair_share)

  prove reads_ahead(entries, project, mark) <= reads_short(entries, project)
  prove reads_short(entries, project) <= reads_of(entries, project)
}

proof fn others_dont_count(entries: [Entry], others: [Entry], project: Int) {
  require every entry in others { entry.project != project }
  claim reads_of(entries + others, project) == reads_of(entries, project)
  claim reads_of(others + entries, project) == reads_of(entries, project)
  claim reads_short(entries + others, project) == reads_short(entries, project)
  claim reads_short(others + entries, project) == reads_short(entries, project)
  claim every mark: Entry {
    reads_ahead(entries + others, project, mark) == reads_ahead(entries, project, mark)
      and reads_ahead(others + entries, project, mark) == reads_ahead(entries, project, mark)
  }
}
