pub fn day(number: Int) -> Moment { Moment.epoch() + 24h * number }

// In these tests, there's one turn each day.
pub fn turn_on(on_day: Int) -> Stamp { Stamp { turn: on_day, at: day(on_day) } }

pub fn asking(reads: SomeReads, on_day: Int = 0) -> Request {
  Request { reads, asked_at: day(on_day), turn: on_day }
}

pub fn after_run(request: Request, run: Int, planned: SomeReads, received: Reads) -> Request {
  request.with_delivery(Placement { run, planned }, received)
}

pub fn changed_to(request: Request, total: SomeReads, on_day: Int) -> Request {
  request.resized(total, turn_on(on_day)) else panic("that change was refused")
}

fn billed(request: Request) -> Int {
  request.deliveries.sum(delivery => request.receipt_in(delivery.run)?.billed() else 0)
}

test "what's outstanding is the request minus the deliveries, and never below zero" {
  short = after_run(asking(100), 1, 100, 70)
  expect (short.delivered(), billed(short), short.outstanding()) == (70, 70, 30)
  over = after_run(short, 2, 30, 45)
  expect (over.delivered(), billed(over), over.outstanding()) == (115, 100, 0)
}

test "reads beyond the request stay free after a raise, and count as delivered" {
  raised = changed_to(after_run(asking(100), 1, 100, 115), 200, 1)
  expect (billed(raised), raised.outstanding()) == (100, 85)
  expect billed(after_run(raised, 2, 85, 90)) == 185
}

test "a request can be reduced only until it's placed" {
  expect changed_to(asking(100), 40, 1) == asking(40)
  on_machine = Request { ..asking(100), placement: Placement { run: 1, planned: 10 } }
  for placed in [on_machine, after_run(asking(100), 1, 100, 0)] {
    expect placed.resized(99, turn_on(1)) is none
    expect placed.resized(100, turn_on(1)) == placed
    expect changed_to(placed, 101, 1).reads == 101
  }
}

test "a reduction gives up the newest reads first" {
  raised = changed_to(changed_to(asking(10), 20, 1), 30, 2)
  expect changed_to(raised, 20, 3) == changed_to(asking(10), 20, 1)
  expect changed_to(raised, 15, 3) == changed_to(asking(10), 15, 1)
  expect changed_to(raised, 5, 3) == asking(5)
}
