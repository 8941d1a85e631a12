// How a run's cost is split. The server bills with this, and the page previews with it.
import ./money { Cost, Money }
import ./reads { Reads }

// What a project got from a run, and what was outstanding for it just before.
pub data Tally { owed: Reads, received: Reads }

pub fn Tally.billed(self) -> Reads {
  claim result == min(@owed, @received)

  if @received > @owed { @owed } else { @received }
}

// How short a run left a project. `owed` is less than `planned` only if an earlier count has been
// corrected since the run was placed.
pub fn short_of_plan(planned: Int, owed: Int, received: Int) -> Int {
  max(0, min(planned, owed) - received)
}

// `unassigned` reads belong to no project. If the run gave fewer than `guaranteed` in all, the lab
// pays for the difference as well.
pub data Terms { cost: Cost, unassigned: Reads = 0, guaranteed: Reads = 0 }

// What a technician enters for a run. `received` has a count for each of its projects, in order.
pub data Figures {
  cost: Cost,
  received: List<Reads>,
  unassigned: Reads = 0,
  lab_pays_missing: Bool = false,
}

pub fn Figures.terms(self, capacity: Reads) -> Terms {
  claim result.cost == @cost and result.unassigned == @unassigned
  claim result.guaranteed == if @lab_pays_missing { capacity } else { 0 }

  guaranteed = if @lab_pays_missing { capacity } else { 0 }
  Terms { cost: @cost, unassigned: @unassigned, guaranteed }
}

// `priced_reads` is what the cost is divided by, and `charges` has an amount for each tally.
pub data Split { total_reads: Int, priced_reads: Int, charges: List<Money>, lab: Money }

pub fn split(terms: Terms, tallies: [Tally]) -> Split {
  claim result.total_reads == tallies.sum(tally => tally.received) + terms.unassigned
  claim result.priced_reads == max(1, max(result.total_reads, terms.guaranteed))

  // Each project pays the run's price for the reads that it both requested and received.
  claim result.charges.size == tallies.size
  claim every i in 0..tallies.size {
    result.charges[i].units
      == terms.cost.units * min(tallies[i].owed, tallies[i].received) / result.priced_reads
  }

  // No cent is lost or made, and the lab never collects more than the run cost.
  claim result.charges.sum(charge => charge.units) + result.lab.units == terms.cost.units
  claim result.lab >= 0 and (every charge in result.charges { charge >= 0 })

  total_reads = tallies.sum(tally => tally.received) + terms.unassigned
  priced_reads = max(1, max(total_reads, terms.guaranteed))
  var charges = List<Money>(), lab: Money = terms.cost
  for at, tally in tallies {
    invariant (terms.cost.units - lab.units) * priced_reads
      <= terms.cost.units * tallies[..at].sum(earlier => earlier.received)

    charge = price_of(tally.billed(), terms.cost, priced_reads)
    charges.push(charge)
    lab -= charge
  }

  Split { total_reads, priced_reads, charges, lab }
}

// Rounding down leaves any fraction of a cent to the lab.
fn price_of(count: Reads, cost: Cost, priced_reads: Int) -> Money {
  require priced_reads >= 1
  claim result.units == cost.units * count / priced_reads

  Money(cost).mul_div(count, priced_reads, :down) else panic("a share is no more than the cost")
}

// What a million reads cost, to the nearest cent. It's only shown, and no bill is made from it.
pub fn price_per_million(cost: Cost, priced_reads: Int) -> Money {
  Money(cost).mul_div(1_000_000, priced_reads, :half_up) else panic("at least one read is priced")
}
