import ./reads { max_reads }

fn amounts(terms: Terms, tallies: [(Int, Int)]) -> Text {
  bills = split(terms, tallies.map(((owed, received)) => Tally { owed, received }))
  "{bills.charges.map(charge => "{charge}").join(" ")} lab {bills.lab}"
}

test "each project pays for what it received up to its request, and the lab pays the rest" {
  expect amounts(Terms { cost: 1_000 }, [(50, 60), (50, 20)]) == "625.00 250.00 lab 125.00"
  expect amounts(Terms { cost: 1_000, unassigned: 20 }, [(50, 60), (50, 20)])
    == "500.00 200.00 lab 300.00"
}

test "fractions of a cent go to the lab" {
  expect amounts(Terms { cost: 2 }, [(1, 1), (1, 1), (1, 1)]) == "0.66 0.66 0.66 lab 0.02"
}

test "nobody pays for a run that gave nothing" {
  expect amounts(Terms { cost: 1_000 }, [(50, 0), (50, 0)]) == "0.00 0.00 lab 1000.00"
}

test "the lab can pay for the reads that a poor run never gave" {
  expect amounts(Terms { cost: 1_000 }, [(100, 5)]) == "1000.00 lab 0.00"
  expect amounts(Terms { cost: 1_000, guaranteed: 100 }, [(100, 5)]) == "50.00 lab 950.00"
  expect amounts(Terms { cost: 1_000, guaranteed: 100 }, [(100, 200)]) == "500.00 lab 500.00"
}

test "the largest run is split without overflow" {
  most = (max_reads, max_reads)
  expect amounts(Terms { cost: 10_000_000, unassigned: max_reads }, [most, most, most])
    == "2500000.00 2500000.00 2500000.00 lab 2500000.00"
  expect price_per_million(10_000_000, 1) == 10_000_000_000_000
}

test "a surplus never adds to anyone's bill" (
  terms: Terms,
  owed: Reads,
  extra: Reads,
  other: Tally,
) {
  received = Reads.of(owed + extra) else return
  exact = split(terms, [Tally { owed, received: owed }, other])
  over = split(terms, [Tally { owed, received }, other])
  expect over.charges[0] <= exact.charges[0] and over.charges[1] <= exact.charges[1]
}
