import ./request { Placement, after_run, asking, changed_to, day, turn_on }

fn waiting(request: Request) -> List<(Int, Place)> {
  entries_of(1, request).map(entry => (Int(entry.reads), entry.place))
}

test "a new request waits from when it was made, and a met one has left the queue" {
  expect waiting(asking(100, on_day: 3)) == [(100, :requested(turn_on(3)))]
  expect waiting(after_run(asking(100), 1, 100, each(100, 130))) == []
}

test "a shortfall keeps its age when it falls short again" {
  once = after_run(asking(100), 1, 100, 70)
  expect waiting(once) == [(30, :shortfall(1))]
  expect waiting(after_run(once, 2, each(30, 25), 20)) == [(10, :shortfall(1))]
}

test "a raise doesn't share a shortfall's first claim, or an earlier request's place" {
  raised = changed_to(after_run(asking(100), 1, 100, 99), 500, 5)
  expect waiting(raised) == [(1, :shortfall(1)), (400, :requested(turn_on(5)))]
  expect waiting(after_run(raised, 2, 401, 0)) == [(1, :shortfall(1)), (400, :shortfall(2))]
  expect waiting(changed_to(asking(10), 25, 5))
    == [(10, :requested(turn_on(0))), (15, :requested(turn_on(5)))]
}

test "reads that didn't fit in a run keep their place, and those on the machine don't wait" {
  expect waiting(after_run(asking(100), 1, 40, 30))
    == [(10, :shortfall(1)), (60, :requested(turn_on(0)))]
  on_machine = Request { ..asking(100), placement: Placement { run: 1, planned: 40 } }
  expect waiting(on_machine) == [(60, :requested(turn_on(0)))]
}

test "a draft takes older shortfalls, newer ones and then requests, until the run is full" {
  entries = [
    Entry { project: 1, reads: 50, place: :requested(turn_on(2)) },
    Entry { project: 2, reads: 20, place: :shortfall(4) },
    Entry { project: 2, reads: 40, place: :requested(turn_on(1)) },
    Entry { project: 3, reads: 10, place: :shortfall(3) },
    Entry { project: 4, reads: 5, place: :shortfall(4) },
    Entry { project: 5, reads: 1, place: :requested(turn_on(3)) },
  ]

  Draft { slots, shares } = draft(entries, 100, Settings {})
  expect slots.map(slot => (slot.entry.project, Int(slot.planned)))
    == [(3, 10), (2, 20), (4, 5), (2, 40), (1, 25), (5, 0)]
  expect shares.keys() == [3, 2, 4, 1] and shares.values() == [10, 60, 5, 25]
  expect draft([], 100, Settings {}).slots.is_empty()
}

test "requests that were saved without a turn go by their dates, ahead of all that have one" {
  entries = [
    Entry { project: 1, reads: 1, place: :requested(Stamp { turn: 1, at: day(0) }) },
    Entry { project: 2, reads: 1, place: :requested(Stamp { turn: 0, at: day(9) }) },
    Entry { project: 4, reads: 1, place: :requested(Stamp { turn: 0, at: day(8) }) },
    Entry { project: 3, reads: 1, place: :requested(Stamp { turn: 0, at: day(8) }) },
  ]

  expect draft(entries, 4, Settings {}).slots.map(slot => slot.entry.project) == [3, 4, 2, 1]
}

// Project 1 is 12 short and has asked for 8 more, and projects 2 and 3 have each asked twice.
const crowded: List<Entry> = [
  Entry { project: 1, reads: 12, place: :shortfall(1) },
  Entry { project: 1, reads: 8, place: :requested(turn_on(1)) },
  Entry { project: 2, reads: 6, place: :requested(turn_on(2)) },
  Entry { project: 3, reads: 15, place: :requested(turn_on(3)) },
  Entry { project: 2, reads: 6, place: :requested(turn_on(4)) },
  Entry { project: 3, reads: 1, place: :requested(turn_on(5)) },
]

fn planned_with(capacity: SomeReads, settings: Settings) -> List<Int> {
  draft(crowded, capacity, settings).slots.map(slot => Int(slot.planned))
}

test "reads beyond the fair share go last, in their own order, and shortfalls never do" {
  fair = Settings { fair_share: 10 }
  expect draft(crowded, 1, fair).slots.map(slot => Int(slot.behind)) == [0, 8, 0, 5, 2, 1]
  expect planned_with(11, fair) == [11, 0, 0, 0, 0, 0]
  expect planned_with(32, fair) == [12, 0, 6, 10, 4, 0]
  expect planned_with(41, fair) == [12, 8, 6, 11, 4, 0]
  expect planned_with(47, fair) == [12, 8, 6, 15, 6, 0]
  expect planned_with(99, fair) == [12, 8, 6, 15, 6, 1]
}

test "room that's too small for the next project isn't given to reads that went behind" {
  expect planned_with(21, Settings { smallest_share: 10, fair_share: 10 }) == [12, 0, 0, 0, 0, 0]
}

test "the largest counts and settings are drafted exactly" {
  most = 1_000_000_000_000
  entries = List.filled_by(3, i => Entry { project: i, reads: most, place: :requested(turn_on(i)) })
  settings = Settings { controls: 2, smallest_share: most / 2 - 1, fair_share: most / 2 - 1 }
  expect draft(entries, most, settings).shares.values() == [most / 2 - 1, most / 2 - 1]
  expect draft(entries, most, Settings { smallest_share: most, fair_share: most }).shares.values()
    == [most]
}
