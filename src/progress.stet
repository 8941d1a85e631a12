// How far along a project is, as its screens show it.
import ./queue
import ./request { Request }

// Where a request's reads are. The last four add up to what's outstanding, so `on_machine` leaves
// out any part of a plan that a corrected count has made needless. `set_aside` is what would be in
// the queue if the project weren't archived.
pub data Progress {
  requested: Int,
  delivered: Int,
  outstanding: Int,
  on_machine: Int,
  short: Int,
  waiting: Int,
  set_aside: Int,
}

pub type Status = sequencing | on_hold | shortfall | waiting | complete | archived

// Whether what's shown as outstanding is exactly the request minus its deliveries, and never below
// zero.
pub spec fn Progress.is_true_of(self, request: Request) -> Bool {
  @requested == request.reads
    and @delivered == request.deliveries.sum(delivery => delivery.received)
    and @outstanding == max(0, @requested - @delivered)
}

pub fn Progress.new(request: Request) -> Progress {
  claim result.is_true_of(request)
  claim result.on_machine + result.short + result.waiting + result.set_aside == result.outstanding
  claim request.is_archived or result.set_aside == 0

  entries = queue.entries_of(0, request)
  on_machine = min(request.placement?.planned else 0, request.outstanding())
  Progress {
    requested: request.reads,
    delivered: request.delivered(),
    outstanding: request.outstanding(),
    on_machine,
    short: entries.filter(entry => entry.place is :shortfall(_)).sum(entry => entry.reads),
    waiting: entries.filter(entry => entry.place is :requested(_)).sum(entry => entry.reads),
    set_aside: if request.is_archived { request.outstanding() - on_machine } else { 0 },
  }
}

pub fn Progress.status(self, is_on_machine: Bool, is_held: Bool, is_archived: Bool) -> Status {
  if is_archived { return :archived }
  if is_on_machine { return :sequencing }
  if is_held and @outstanding > 0 { return :on_hold }
  if @short > 0 { return :shortfall }
  if @waiting > 0 { :waiting } else { :complete }
}
