// A request as earlier releases saved it, with what was outstanding before each delivery.
import server/store
import ../share/reads { Reads, SomeReads }
import ./request { Ask, Delivery, Placement, Request }

pub data DeliveryV1 { run: Int, planned: SomeReads, owed: Reads, received: Reads }

pub data RequestV1 {
  reads: SomeReads,
  asked_at: Moment,
  turn: Int = 0,
  earlier: List<Ask> = [],
  placement: Placement? = none,
  deliveries: List<DeliveryV1> = [],
}
  where every i, delivery in deliveries {
    delivery.owed + deliveries[..i].sum(it => it.received) <= reads
  }

pub RequestV1 is store.Row

// Those releases only planned for a project that had reads outstanding, and then fixed its earlier
// counts. So what was owed and what had been delivered add up to the request as it stood.
pub fn RequestV1.upgraded(self) -> Request {
  deliveries = List.filled_by(@deliveries.size, i => {
    DeliveryV1 { run, planned, owed, received } = @deliveries[i]
    Delivery { run, planned, requested: owed + @deliveries[..i].sum(it => it.received), received }
  })

  Request {
    reads: @reads,
    asked_at: @asked_at,
    turn: @turn,
    earlier: @earlier,
    placement: @placement,
    deliveries,
  }
}
