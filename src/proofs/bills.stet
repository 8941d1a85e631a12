// Lemmas for the proof that the list of bills has each one once.
part of bills

proof fn keys_of_run(db: State, user: User, number: Int, projects: [Int], parts: [Part]) {
  require parts.size == projects.size
    and every i, part in parts { part.run == number and part.project == projects[i] }
  claim shown(db, user, parts) == projects
    .filter(project => access.may_see(db, user, project))
    .map(project => (number, project))

  if parts.size > 0 {
    keys_of_run(db, user, number, projects[..parts.size - 1], parts[..parts.size - 1])
  }
}

proof fn keys_of_all(db: State, user: User, runs: [(Int, Run)], parts: [List<Part>]) {
  require parts.size == runs.size and every i in 0..parts.size {
    shown(db, user, parts[i]) == billed_in(db, user, runs[i].0, runs[i].1)
  }

  claim shown(db, user, parts.flat_map(it => it))
    == runs.flat_map(((number, run)) => billed_in(db, user, number, run))

  if runs.size > 0 {
    keys_of_all(db, user, runs[..runs.size - 1], parts[..parts.size - 1])
  }
}

proof fn keys_of_shown(db: State, user: User, parts: [Part], bills: [Bill?]) {
  require bills.size == parts.size
  require every i in 0..parts.size {
    match bills[i] {
      some(bill) => access.may_see(db, user, parts[i].project)
        and (bill.run, bill.project) == (parts[i].run, parts[i].project)
      none => not access.may_see(db, user, parts[i].project)
    }
  }

  claim bills.filter_map(bill => bill).map(bill => (bill.run, bill.project))
    == shown(db, user, parts)

  if parts.size > 0 {
    keys_of_shown(db, user, parts[..parts.size - 1], bills[..bills.size - 1])
  }
}
