// The pool that's mixed for a run: its settings, and the room that each project takes in it.
import ../share/reads { Reads, SomeReads }

// `controls` is room that's kept for no project. `smallest_share` is the least that a project has
// in the pool, and `fair_share` limits one project while others wait.
pub data Settings {
  controls: Reads? = none,
  smallest_share: Reads? = none,
  fair_share: Reads? = none,
}

// The limits as NOTES.md gives them. Only claims and rules use this.
pub fn Settings.suit(self, capacity: SomeReads) -> Bool {
  (controls, smallest) = (@controls else 0, @smallest_share else 0)
  controls < capacity
    and controls + smallest <= capacity
    and (@fair_share.map(fair => fair >= 1 and fair >= smallest) else true)
}

// Names the first setting that a run of this size can't have.
pub fn Settings.refusal(self, capacity: SomeReads) -> Text? {
  claim (result is none) == @suit(capacity)

  room = capacity - (@controls else 0)
  if room <= 0 {
    return "Controls must be less than the capacity, which is {capacity.with_commas()}."
  }

  smallest = @smallest_share else 0
  if smallest > room {
    return "The smallest share can't exceed the room for projects, which is {room.with_commas()}."
  }

  fair = try @fair_share
  if fair == 0 { return "The fair share must be at least one read." }
  if fair < smallest {
    return "The fair share must be at least the smallest share, which is {smallest.with_commas()}."
  }

  none
}

// The room for projects. Nothing is drafted under settings that are refused.
pub fn Settings.room_in(self, capacity: SomeReads) -> Reads {
  claim result == if @suit(capacity) { capacity - (@controls else 0) } else { 0 }

  if @refusal(capacity) is none { capacity - (@controls else 0) } else { 0 }
}

// What a project that's in the pool gets besides its plan. This isn't saved, since a run's plans
// and settings never change. So a request knows nothing of it, and nor do the queue and the bills.
pub fn Settings.top_up(self, planned: Int) -> Int {
  require planned >= 0
  claim planned + result == max(planned, @smallest_share else 0)

  max(0, (@smallest_share else 0) - planned)
}

// A pool as it's being filled. `planned` has each project that's in it, in the order that they
// came.
pub type Pool {
  pub readonly room: Reads,
  pub readonly smallest_share: Reads,
  pub readonly planned: Map<Int, Int>,
  pub readonly spare: Reads,
  pub readonly is_closed: Bool,  // once a read hasn't fitted
}
  claim every _, reads in @planned { reads > 0 }
  claim @planned.values().sum(reads => max(reads, @smallest_share)) + @spare == @room
  claim not @is_closed or @spare < max(1, @smallest_share)

pub fn Pool.new(room: Reads, smallest_share: Reads) -> Pool {
  Pool { room, smallest_share, planned: Map(), spare: room, is_closed: false }
}

// Plans as many of a project's next reads as fit, and returns how many. After the first read that
// doesn't fit, none does.
pub fn Pool.plan(edit self, project: Int, wanted: Reads) -> Reads {
  claim result <= wanted and @is_closed == (old @is_closed or result < wanted)
  claim if old @is_closed { result == 0 }
  claim @room == old @room and @smallest_share == old @smallest_share
  claim @planned.values().sum() == (old @planned).values().sum() + result
  claim every other: Int {
    (@planned.get(other) else 0)
      == ((old @planned).get(other) else 0) + if other == project { result } else { 0 }
  }

  if @is_closed or wanted == 0 { return 0 }
  had = @planned.get(project) else 0

  // A project that's already in the pool can use its own top-up, as well as what's spare.
  own_room = @spare + if had > 0 { max(had, @smallest_share) } else { 0 }
  reads = if own_room < @smallest_share { 0 } else { min(wanted, own_room - had) }
  @is_closed = reads < wanted
  if reads > 0 {
    @planned[project] = had + reads
    @spare = own_room - max(had + reads, @smallest_share)
  }

  reads
}
