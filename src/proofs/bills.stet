// Lemmas for the proof that the list of bills has each one once.
part of bills

proof fn keys_of_run(
  db: State,
  user: User,
  number: Int,
  projects: [Int],
  receipts: [PricedReceipt],
) {
  require receipts.size == projects.size
    and every i, priced in receipts { priced.run == number and priced.project == projects[i] }
  claim shown(db, user, receipts)
    == projects
      .filter(project => access.may_see(db, user, project))
      .map(project => (number, project))

  if receipts.size > 0 {
    keys_of_run(db, user, number, projects[..receipts.size - 1], receipts[..receipts.size - 1])
  }
}

proof fn keys_of_all(db: State, user: User, runs: [(Int, Run)], receipts: [List<PricedReceipt>]) {
  require receipts.size == runs.size and every i in 0..receipts.size {
    shown(db, user, receipts[i]) == billed_in(db, user, runs[i].0, runs[i].1)
  }

  claim shown(db, user, receipts.flat_map(it => it))
    == runs.flat_map(((number, run)) => billed_in(db, user, number, run))

  if runs.size > 0 {
    keys_of_all(db, user, runs[..runs.size - 1], receipts[..receipts.size - 1])
  }
}

proof fn keys_of_shown(db: State, user: User, receipts: [PricedReceipt], bills: [Bill?]) {
  require bills.size == receipts.size
  require every i in 0..receipts.size {
    match bills[i] {
      some(bill) => access.may_see(db, user, receipts[i].project)
        and (bill.run, bill.project) == (receipts[i].run, receipts[i].project)
      none => not access.may_see(db, user, receipts[i].project)
    }
  }

  claim bills.filter_map(bill => bill).map(bill => (bill.run, bill.project))
    == shown(db, user, receipts)

  if receipts.size > 0 {
    keys_of_shown(db, user, receipts[..receipts.size - 1], bills[..bills.size - 1])
  }
}
