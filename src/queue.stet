// The queue for the sequencer, and the draft of the next run.
import ../share/reads { Reads, SomeReads }
import ./request { Request }

// Why some reads stand where they do in the queue.
pub type Place = shortfall(run: Int) | requested(at: Moment)

// A project has an entry for each run that left it short, and one for each time that it asked.
pub data Entry { project: Int, reads: SomeReads, place: Place }

// An entry, and how many of its reads fit in the run that's being drafted.
pub data Slot { entry: Entry, planned: Reads } where planned <= entry.reads

// Splits what a project is still waiting for into its entries. Think of its reads as numbered from
// one, with deliveries filling them from the bottom. Each read takes the first place that reaches
// up to it, so a raise never shares the place of the reads below it.
pub fn entries_of(project: Int, request: Request) -> List<Entry> {
  // Nothing that's outstanding is lost or counted twice.
  claim result.sum(entry => entry.reads)
    == max(0, request.outstanding() - (request.placement?.planned else 0))
  claim every entry in result { entry.project == project }

  var entries = List<Entry>()
  var covered = request.delivered() + (request.placement?.planned else 0)
  for (reach, place) in earlier_places(request) {
    top = min(reach, request.reads)
    if top <= covered { continue }
    entries.push(Entry { project, reads: top - covered, place })
    covered = top
  }

  if request.reads > covered {
    place = Place.requested(request.asked_at)
    entries.push(Entry { project, reads: request.reads - covered, place })
  }

  entries
}

// The places that a request has earned, best first, each with the highest read that it reaches.
fn earlier_places(request: Request) -> List<(Int, Place)> {
  var places = List<(Int, Place)>(), delivered_before = 0
  for delivery in request.deliveries {
    places.push((delivered_before + delivery.planned, :shortfall(delivery.run)))
    delivered_before += delivery.received
  }

  for ask in request.earlier { places.push((ask.total, :requested(ask.at))) }
  places
}

// The order that the brief asks for. Only claims use this, and the code sorts by `rank`.
spec fn goes_ahead(a: Place, b: Place) -> Bool {
  match (a, b) {
    (:shortfall(a_run), :shortfall(b_run)) => a_run < b_run
    (:shortfall(_), :requested(_)) => true
    (:requested(_), :shortfall(_)) => false
    (:requested(a_time), :requested(b_time)) => a_time.ms() < b_time.ms()
  }
}

fn rank(place: Place) -> (Int, Int) {
  match place {
    :shortfall(run) => (0, run)
    :requested(at) => (1, at.ms())
  }
}

// Puts the entries in order, and fills a run from the front. Ties stay as they were given.
pub fn draft(entries: [Entry], capacity: Reads) -> List<Slot> {
  claim is_permutation(result.map(slot => slot.entry), entries)

  // The run is never overfilled, and has no room to spare while anyone waits.
  claim result.sum(slot => slot.planned) == min(capacity, entries.sum(entry => entry.reads))

  // Nobody gets a single read while someone who should be ahead of them goes without.
  claim every a in result {
    every b in result {
      if goes_ahead(a.entry.place, b.entry.place) and b.planned > 0 { a.planned == a.entry.reads }
    }
  }

  fill(entries.sorted_by(entry => rank(entry.place)), capacity)
}

fn fill(queue: [Entry], capacity: Reads) -> List<Slot> {
  claim result.map(slot => slot.entry) == queue
  claim result.sum(slot => slot.planned) == min(capacity, queue.sum(entry => entry.reads))
  claim every j in 0..result.size {
    every i in 0..j {
      if result[j].planned > 0 { result[i].planned == queue[i].reads }
    }
  }

  var slots = List<Slot>(), room = capacity
  for at, entry in queue {
    invariant room == max(0, capacity - queue[..at].sum(earlier => earlier.reads))
    invariant slots.sum(slot => slot.planned) + room == capacity

    planned = min(entry.reads, room)
    slots.push(Slot { entry, planned })
    room -= planned
  }

  slots
}

// How many reads a draft gives each project that's in it, in the order of the queue.
pub fn by_project(slots: [Slot]) -> Map<Int, Int> {
  claim result.values().sum() == slots.sum(slot => slot.planned)

  var totals = Map<Int, Int>()
  for slot in slots {
    if slot.planned > 0 { totals.get_or_insert(slot.entry.project, 0) += slot.planned }
  }

  totals
}
