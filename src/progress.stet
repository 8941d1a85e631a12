// How far along a project is, as its screens show it.
import ./queue
import ./request { Request }

// Where a request's reads are. The last three add up to what's outstanding.
pub data Progress {
  requested: Int,
  delivered: Int,
  outstanding: Int,
  on_machine: Int,
  short: Int,
  waiting: Int,
}

pub type Status = sequencing | on_hold | shortfall | waiting | complete

pub fn Progress.new(request: Request) -> Progress {
  entries = queue.entries_of(0, request)
  Progress {
    requested: request.reads,
    delivered: request.delivered(),
    outstanding: request.outstanding(),
    on_machine: request.placement?.planned else 0,
    short: entries.filter(entry => entry.place is :shortfall(_)).sum(entry => entry.reads),
    waiting: entries.filter(entry => entry.place is :requested(_)).sum(entry => entry.reads),
  }
}

pub fn Progress.status(self, is_held: Bool) -> Status {
  if @on_machine > 0 { return :sequencing }
  if is_held and @outstanding > 0 { return :on_hold }
  if @short > 0 { return :shortfall }
  if @waiting > 0 { :waiting } else { :complete }
}
