// One project's account of reads: what it asked for, where those reads are, and what it was given.
// It has only numbers, since the queue that everyone sees is made from it.
import server/store
import ../share/billing { Tally }
import ../share/reads { Reads, SomeReads }
import ./request_v1 { RequestV1 }

// When some reads were asked for. The queue goes by `turn`, which counts up across the whole lab,
// since a clock can be set back. Rows that were saved without one have turn 0, and go by `at`.
pub data Stamp { turn: Int, at: Moment }

// What a request came to, and when that was asked for.
pub data Ask { total: SomeReads, at: Moment, turn: Int = 0 }

pub fn Ask.stamp(self) -> Stamp { Stamp { turn: @turn, at: @at } }

// The room that a project has in the run that's on the machine.
pub data Placement { run: Int, planned: SomeReads }

// What a recorded run gave a project. `requested` is its request when that run was first recorded.
pub data Delivery { run: Int, planned: SomeReads, requested: Reads, received: Reads }

// A delivery as it's billed. `owed` is what was outstanding just before it. That isn't saved, since
// it follows from the earlier counts.
pub data Receipt { planned: SomeReads, owed: Reads, received: Reads }

pub fn Receipt.tally(self) -> Tally { Tally { owed: @owed, received: @received } }

pub fn Receipt.billed(self) -> Reads {
  claim result <= @received and result <= @owed and (result == @received or result == @owed)

  @tally().billed()
}

pub data Request {
  reads: SomeReads,
  asked_at: Moment,
  turn: Int = 0,

  // What it was before each raise, oldest first. Those reads keep their place in the queue.
  earlier: List<Ask> = [],
  placement: Placement? = none,
  deliveries: List<Delivery> = [],  // oldest first
  was_taken_back: Bool = false,     // whether it has been in a run that was taken back
  is_archived: Bool = false,
} where deliveries.all(delivery => delivery.requested <= reads)

pub Request is store.Row {
  version = 2
  fn upgrade(take old: RequestV1) -> Request { old.upgraded() }
}

// What it comes to now, and when the last of those reads were asked for.
pub fn Request.latest(self) -> Ask { Ask { total: @reads, at: @asked_at, turn: @turn } }

pub fn Request.delivered(self) -> Int { @deliveries.sum(delivery => delivery.received) }

pub fn Request.outstanding(self) -> Reads {
  claim result == max(0, @reads - @deliveries.sum(delivery => delivery.received))

  if @delivered() >= @reads { 0 } else { @reads - @delivered() }
}

// What belongs in the queue: all that's outstanding and isn't on the machine, unless it's archived.
pub spec fn Request.queued(self) -> Int {
  if @is_archived { return 0 }
  max(0, @reads - @deliveries.sum(delivery => delivery.received) - (@placement?.planned else 0))
}

pub fn Request.was_placed(self) -> Bool {
  @placement is not none or not @deliveries.is_empty() or @was_taken_back
}

// Archiving takes a request out of the queue, so it would be a way to withdraw one that's placed.
pub fn Request.may_be_archived(self) -> Bool { not @was_placed() or @outstanding() == 0 }

pub fn Request.delivery_in(self, run: Int) -> Delivery? {
  claim match result {
    some(found) => found.run == run and @deliveries.has(found)
    none => every delivery in @deliveries { delivery.run != run }
  }

  @deliveries.first_where(delivery => delivery.run == run)
}

pub fn Request.receipt_in(self, run: Int) -> Receipt? {
  claim result?.received == @delivery_in(run)?.received
  claim if result is some(found) {
    any i, delivery in @deliveries { delivery.run == run and found == @receipt_at(i) }
  }

  index = try @deliveries.find_where(delivery => delivery.run == run)
  @receipt_at(index)
}

pub fn Request.billed_in(self, run: Int) -> Reads? { @receipt_in(run)?.billed() }

pub fn Request.receipt_at(self, index: Int) -> Receipt {
  require 0 <= index < @deliveries.size
  claim result.planned == @deliveries[index].planned
    and result.received == @deliveries[index].received
    and result.owed
      == max(0, @deliveries[index].requested - @deliveries[..index].sum(it => it.received))

  Delivery { planned, requested, received, .. } = @deliveries[index]
  var owed = requested
  for at, earlier in @deliveries[..index] {
    invariant owed == max(0, requested - @deliveries[..at].sum(it => it.received))

    owed = max(0, owed - earlier.received)
  }

  Receipt { planned, owed, received }
}

// How many reads a run had room for, which is 0 if this request wasn't in it.
pub fn Request.planned_in(self, run: Int) -> Int {
  if @placement is some(placement) and placement.run == run { return placement.planned }
  @delivery_in(run)?.planned else 0
}

// When read `number` was asked for, counting from one. Only claims and rules use this.
pub fn Request.stamp_of(self, number: Int) -> Stamp {
  (@earlier.first_where(ask => ask.total >= number) else @latest()).stamp()
}

// The request is larger than it was before any raise. `State.invariants` asks this of every saved
// one.
pub fn Request.is_sound(self) -> Bool { @earlier.all(ask => ask.total < @reads) }

// Returns none if that would reduce a request that has been placed.
pub fn Request.resized(self, total: SomeReads, now: Stamp) -> Request? {
  claim (result is none) == (total < @reads and @was_placed())
  claim if result is some(changed) {
    changed.reads == total
      and identical(changed.placement, @placement)
      and identical(changed.deliveries, @deliveries)
      and changed.was_taken_back == @was_taken_back
  }

  // A raise joins the back of the queue, and the reads that were asked for before keep their place.
  claim if @is_sound() and result is some(changed) {
    changed.is_sound() and every number in 1..=total {
      changed.stamp_of(number) == if number <= @reads { @stamp_of(number) } else { now }
    }
  }

  if total == @reads { return self }
  if total > @reads {
    earlier = @earlier + [@latest()]
    return Request { ..self, reads: total, asked_at: now.at, turn: now.turn, earlier }
  }

  if @was_placed() { return none }

  // The newest reads are the ones given up, so raising it again doesn't bring their place back.
  last = @earlier.find_where(ask => ask.total >= total) else return Request { ..self, reads: total }
  kept = @earlier[last]
  Request { ..self, reads: total, asked_at: kept.at, turn: kept.turn, earlier: @earlier[..last] }
}

// An archived request is either waiting for all its reads, which join the back of the queue in one
// line, or has been placed and has them all. That one keeps its turns, for a later correction.
pub fn Request.restored(self, now: Stamp) -> Request {
  if @was_placed() { return Request { ..self, is_archived: false } }
  Request { ..self, is_archived: false, asked_at: now.at, turn: now.turn, earlier: [] }
}

// Whether its placement has become a delivery of `received` reads.
pub spec fn Request.is_delivered(self, was: Request, received: Reads) -> Bool {
  (some(placement), some(added)) = (was.placement, @deliveries.last()) else return false
  identical(self, Request { ..was, placement: none, deliveries: @deliveries })
    and identical(@deliveries, was.deliveries + [added])
    and (added.run, added.planned, added.received) == (placement.run, placement.planned, received)
    and added.requested == was.reads
}

// The request once the run that it's in has given it `received` reads.
pub fn Request.with_delivery(self, placement: Placement, received: Reads) -> Request {
  claim result.reads == @reads and result.placement is none
  claim if @placement == placement { result.is_delivered(self, received) }
  claim result.deliveries.sum(delivery => delivery.received) == @delivered() + received
  claim result.receipt_at(@deliveries.size).billed() == min(received, @outstanding())

  Placement { run, planned } = placement
  delivery = Delivery { run, planned, requested: @reads, received }
  Request { ..self, placement: none, deliveries: @deliveries + [delivery] }
}

// Whether its count in a run has become `received`, and nothing else has changed, except that it's
// restored if it was archived and now has reads outstanding.
pub spec fn Request.is_corrected(self, was: Request, run: Int, received: Reads) -> Bool {
  identical(self, Request { ..was, deliveries: @deliveries, is_archived: @is_archived })
    and @is_archived == (was.is_archived and @outstanding() == 0)
    and @deliveries.size == was.deliveries.size
    and (every other: Int {
      @delivery_in(other)?.received
        == was.delivery_in(other).map(it => if other == run { received } else { it.received })
    })
    and every i, had in was.deliveries {
      @deliveries[i] == if had.run == run { Delivery { ..had, received } } else { had }
    }
}

// The request with another count for a run. Its later receipts follow from that. If that leaves
// reads outstanding, it can't stay archived, or they would be passed in the queue.
pub fn Request.with_correction(self, run: Int, received: Reads) -> Request {
  claim result.is_corrected(self, run, received)

  deliveries = @deliveries.map(it => if it.run == run { Delivery { ..it, received } } else { it })
  corrected = Request { ..self, deliveries }
  Request { ..corrected, is_archived: @is_archived and corrected.outstanding() == 0 }
}

// The runs that bill it for other reads than they billed `was`.
pub fn Request.rebilled_since(self, was: Request) -> List<Int> {
  claim every run: Int {
    result.has(run) == (was.billed_in(run) is not none and @billed_in(run) != was.billed_in(run))
  }

  if @deliveries == was.deliveries { return [] }
  was.deliveries.map(delivery => delivery.run).filter(run => @billed_in(run) != was.billed_in(run))
}

// The reads that the first `count` deliveries are billed for.
spec fn Request.billed_for(self, count: Int) -> Int {
  require 0 <= count <= @deliveries.size

  range_list(0, count).sum(index => @receipt_at(index).billed())
}

// Whatever its counts are or are corrected to, no project pays for more reads than it requested, or
// than it received.
pub proof fn never_overbilled(request: Request, count: Int) {
  require 0 <= count <= request.deliveries.size
  claim request.billed_for(count) <= request.reads
  claim request.billed_for(count) <= request.deliveries[..count].sum(it => it.received)

  if count > 0 { never_overbilled(request, count - 1) }
}
