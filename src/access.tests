import calls { Edit, Seen }
import server/access_test { Customer }
import server/scenarios { TestClient, anonymous, checkpoint }
import server/two_worlds
import ../share/billing { Figures }
import ./account
import ./bills
import ./grants { MadeOut }
import ./helpers/accounts { id_of, joined, mailed_code, signed_in }
import ./helpers/lab_calls { add_project, place_run, record_run, seen_bill, seen_request }
import ./helpers/labs { Cast, empty_lab }
import ./holds { HoldNotice }
import ./main { play }
import ./people
import ./projects { Details, Wanted }
import ./reset
import ./results { Basis }
import ./runs { RunId }

// This fails if a user can see or change what's another's, or use what's only for staff. It finds
// each export by itself, and the list has what's meant to be shared.
test "each route keeps users apart" with scenarios {
  set_time_limit(5m)
  access_test.run(play_after_a_shared_run, set_up_users, [
    :untested("/_calls/account/join"),  // It refuses everyone, as account.tests shows.
    :shared("/_calls/reset/*"),
    :shared_reply("/_calls/next_run/draft /_calls/runs/list"),
    :shared("/_calls/runs/one"),
  ])
}

// The test above lets a `:shared` route send anything. This one plays a scene twice, changing only
// a secret, and fails if any route then sends an outsider something different.
test "only staff can tell what a member's email address is" with scenarios {
  set_time_limit(5m)
  two_worlds.run(play, worlds => {
    (admin, bo) = (signed_in("admin"), joined("bo"))
    _ = worlds.secretly_either(
      owner: admin,
      outsiders: [copy bo, anonymous()],
      () => admin.post_call(Server.people.invite("Ann", "ann@example.com", :researcher)),
      () => admin.post_call(Server.people.invite("Ann", "amy@example.com", :researcher)),
    )
    pry(bo)
  })
}

test "a researcher can't tell what another's project is called, or its grant or its notes"
    with scenarios {
  set_time_limit(5m)
  two_worlds.run(play, worlds => {
    (ann, bo) = (joined("ann"), joined("bo"))
    _ = add_project(bo, "Mammoth", 80)
    bear = Details { name: "Cave bear", grant: "ERC 101", note: "From the lower layer" }
    wolf = Details { name: "Dire wolf", grant: "DFG 202", note: "From the tar pit" }
    _ = worlds.secretly_either(
      owner: ann,
      outsiders: [copy bo, anonymous()],
      () => ann.post_call(Server.projects.add(50, bear)),
      () => ann.post_call(Server.projects.add(50, wolf)),
    )

    // Both projects then have a bill, and are still in the queue.
    admin = signed_in("admin")
    record_run(admin, place_run(admin, 200), 100, [60, 40])
    pry(bo)
  })
}

test "a researcher can't tell whose another project is" with scenarios {
  set_time_limit(5m)
  two_worlds.run(play, worlds => {
    (ann, amy, bo, admin) = (joined("ann"), joined("amy"), joined("bo"), signed_in("admin"))
    adding = Server.projects.add(50, Details { name: "Cave bear" })
    _ = worlds.secretly_either(
      owner: admin,
      outsiders: [copy bo, anonymous()],
      () => ann.post_call(adding),
      () => amy.post_call(adding),
    )

    _ = add_project(bo, "Mammoth", 80)
    record_run(admin, place_run(admin, 200), 100, [40, 60])
    _ = place_run(admin, 5)
    pry(bo)
  })
}

test "a researcher can't tell why another's project is on hold" with scenarios {
  set_time_limit(5m)
  two_worlds.run(play, worlds => {
    Cast { ann, bo, admin } = empty_lab()
    (bear, _) = (add_project(ann, "Cave bear", 50), add_project(bo, "Mammoth", 80))
    _ = worlds.secretly_either(
      owner: ann,
      outsiders: [copy bo, anonymous()],
      () => admin.post_call(Server.holds.hold(bear, "It's contaminated")),
      () => admin.post_call(Server.holds.hold(bear, "The library is out")),
    )
    pry(bo)
  })
}

test "a researcher can't tell that another's bill was moved" with scenarios {
  set_time_limit(5m)
  two_worlds.run(play, worlds => {
    Cast { ann, bo, admin } = empty_lab()
    (bear, _) = (add_project(ann, "Cave bear", 50), add_project(bo, "Mammoth", 80))
    record_run(admin, place_run(admin, 200), 100, [40, 60])
    moving = Server.grants.move_bill(seen_bill(admin, bear, 1), "ERC 101", "It had none")
    _ = worlds.secretly(
      owner: ann,
      outsiders: [copy bo, anonymous()],
      () => admin.post_call(moving),
    )
    pry(bo)
  })
}

test "a researcher can't tell that another's complete project was archived" with scenarios {
  set_time_limit(5m)
  two_worlds.run(play, worlds => {
    Cast { ann, bo, admin } = empty_lab()
    (bear, _) = (add_project(ann, "Cave bear", 50), add_project(bo, "Mammoth", 80))
    record_run(admin, place_run(admin, 200), 100, [50, 60])
    _ = worlds.secretly(
      owner: ann,
      outsiders: [copy bo, anonymous()],
      () => ann.post_call(Server.projects.archive(bear)),
    )
    pry(bo)
  })
}

// Makes the calls whose arguments two_worlds can't make up, as someone who is guessing would.
fn pry(outsider: TestClient) {
  for (name, sender) in [("cy", copy outsider), ("di", anonymous())] {
    _ = joined(name)
    _ = sender.post_call(Server.account.join("Ann", "ann@example.com", "a-password", none))
    since = checkpoint()
    sender.send(Server.reset.send_link("{name}@example.com"))
    sender.send(Server.reset.set_password(mailed_code(name, since), "a-new-password"))
  }

  for number in 1..=2 {
    guess = HoldNotice { project: number, reason: "It's contaminated", at: Moment.epoch(), by: "" }
    _ = outsider.post_call(Server.holds.release(Seen.of(guess)))
    _ = outsider.post_call(Server.projects.resize(Seen.of(Wanted { number, reads: 50 }), 60))
    _ = outsider.post_call(Server.projects.withdraw(Seen.of(Wanted { number, reads: 50 })))
    _ = outsider.post_call(Server.projects.archive(number))
    _ = outsider.post_call(Server.projects.restore(number))
    renaming = Edit.of(Details { name: "Cave bear" }, Details { name: "Mine" })
    _ = outsider.post_call(Server.projects.describe(number, renaming))

    bill = Seen.of(MadeOut { project: number, run: 1, grant: "ERC 101" })
    _ = outsider.post_call(Server.grants.move_bill(bill, "Mine", "Why not"))

    run = RunId { number, placed_at: Moment.epoch() }
    figures = Figures { cost: 0, received: [0, 0] }
    _ = outsider.post_call(Server.runs.take_back(Seen.of(run)))
    _ = outsider.post_call(
      Server.results.correct(Seen.of(Basis { run, owed: [], saved: none }), figures, "A typo")
    )
  }
}

// List what a lower role may use after `except`, so that a route that's added later is refused too.
const only_for_admins = """
  /_calls/people/* except /_calls/people/list /_calls/people/invite /_calls/people/withdraw
  /_calls/people/set_disabled
  """

// Both users have a bill from one run, and a shortfall. That's done before either's set-up, since a
// run that was placed there would take in whatever the other had requested by then.
fn play_after_a_shared_run(scene: fn()) {
  play(() => {
    for name in access_test.names { _ = add_project(joined(name), "Teeth", 30) }
    admin = signed_in("admin")
    record_run(admin, place_run(admin, 60), 100, [25, 15])
    scene()
  })
}

// This is called for each of two users, on one server. If the test can't make an export work, it
// prints a line to add here, and a release waits for that.
fn set_up_users(name: Str) -> Customer {
  (user, signed_out, admin) = (signed_in(name), joined("old-{name}"), signed_in("admin"))
  expect signed_out.post("/_calls/sign_out", "").status() == 204
  (clerk, leaver) = (joined("clerk-{name}", :technician), joined("left-{name}", :technician))
  leaver_id = id_of(admin, "left-{name}")
  billed = user.send(Server.bills.list())[0].project
  renaming = Edit.of(Details { name: "Teeth" }, Details { name: "Teeth of {name}" })
  _ = user.send(Server.projects.describe(billed, renaming))
  expect user.send(Server.bills.of_project(billed)).map(it => copy it.name) == ["Teeth of {name}"]
  admin.send(Server.holds.hold(billed, "No library from {name}"))
  admin.send(Server.grants.move_bill(seen_bill(user, billed, 1), "Fund of {name}", "It had none"))
  _ = add_project(user, "Bones of {name}", 50)
  user.send(Server.projects.withdraw(seen_request(user, add_project(user, "Hair of {name}", 5))))
  Customer {
    people: [user],
    staff: [copy admin, copy clerk],  // They may see every user's data.
    staff_only: [
      "/_calls/people/*", "/_calls/next_run/place", "/_calls/runs/take_back", "/_calls/results/*",
      "/_calls/holds/hold", "/_calls/holds/release", "/_calls/grants/*",
    ],
    refused: [(signed_out, "/_calls/account/my_name"), (clerk, only_for_admins)],
    leavers: [(leaver, admin.new_call(Server.people.set_disabled(leaver_id, true)))],
  }
}
