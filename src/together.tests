// What happens between people: races, lost replies, strangers, long waits and restarts.
import calls { Seen }
import tasks
import test_tabs { css }
import server/scenarios { anonymous, kill, power_loss, start, wait }
import ../share/billing { Figures }
import ./bills
import ./grants
import ./helpers/accounts { id_of, invite, invitees, joined, signed_in }
import ./helpers/lab_calls {
  add_project, drafted, million, place_run, record_run, seen_basis, seen_bill, seen_plan,
  seen_request,
}
import ./helpers/labs { Cast, first_figures, lab_with_a_run, recorded_lab }
import ./main { play }
import ./next_run { Choices }
import ./people
import ./projects { Details }
import ./reset
import ./results
import ./runs

test "a request that's reduced just as it's placed is one or the other, and never both"
    with scenarios {
  play(() => {
    simulate(only: [], () => {
      (ann, admin) = (joined("ann"), signed_in("admin"))
      bear = add_project(ann, "Cave bear", 90)
      racing = [
        ann.new_call(Server.projects.resize(seen_request(ann, bear), 60)),
        admin.new_call(Server.next_run.place(seen_plan(admin, 100), "")),
      ]

      succeeded = tasks.map_index(2, i => racing[i].send().status() == 200)
      progress = ann.send(Server.projects.one(bear)).summary.progress
      expect succeeded[0] != succeeded[1]
      expect (progress.requested, progress.on_machine)
        == if succeeded[0] { (60, 0) } else { (90, 90) }
    })
  })
}

test "a project that's archived just as it's placed is one or the other, and never both"
    with scenarios {
  play(() => {
    simulate(only: [], () => {
      (ann, admin) = (joined("ann"), signed_in("admin"))
      bear = add_project(ann, "Cave bear", 90)
      racing = [
        ann.new_call(Server.projects.archive(bear)),
        admin.new_call(Server.next_run.place(seen_plan(admin, 100), "")),
      ]

      statuses = tasks.map_index(2, i => racing[i].send().status())
      status = ann.send(Server.projects.one(bear)).summary.status
      expect (statuses, status.name, ann.send(Server.runs.list()).size)
        == if statuses[0] == 200 {
          ([200, 400], "archived", 0)
        } else {
          ([400, 200], "sequencing", 1)
        }
    })
  })
}

test "a project that's archived just as a correction leaves it short keeps its shortfall"
    with scenarios {
  play(() => {
    simulate(only: [], () => {
      (ann, admin) = (joined("ann"), signed_in("admin"))
      bear = add_project(ann, "Cave bear", 50)
      record_run(admin, place_run(admin, 100), 100, [50])
      figures = Figures { cost: 100, received: [45] }
      racing = [
        ann.new_call(Server.projects.archive(bear)),
        admin.new_call(Server.results.correct(seen_basis(admin, 1), figures, "A typo")),
      ]

      statuses = tasks.map_index(2, i => racing[i].send().status())
      expect statuses[1] == 200 and drafted(ann, 100) == ["P1 5"]
      expect ann.send(Server.projects.one(bear)).summary.status is :shortfall
    })
  })
}

test "an admin who is removed just as they invite, or as a link is used, leaves no invitation open"
    with scenarios {
  is_disabling = each(false, true)
  play(() => {
    simulate(only: [], () => {
      (eve, admin) = (joined("eve", :admin), signed_in("admin"))
      eve_id = id_of(admin, "eve")
      link = invite(eve, "a", :admin)
      racing = [
        anonymous().new_call(Server.reset.set_password(link, "a-password")),
        eve.new_call(Server.people.invite("b", "b@example.com", :admin)),
        if is_disabling {
          admin.new_call(Server.people.set_disabled(eve_id, true))
        } else {
          admin.new_call(Server.people.set_role(eve_id, :technician))
        },
      ]

      statuses = tasks.map_index(3, i => racing[i].send().status())
      expect statuses[2] == 200 and statuses.all(it => it < 500) and invitees(admin) == []
      expect admin.send(Server.people.list()).any(it => it.name == "a") == (statuses[0] == 200)
    })
  })
}

test "when two technicians place the draft at once, there's one run" with scenarios {
  play(() => {
    simulate(only: [], () => {
      staff = [signed_in("admin"), joined("tess", :technician)]
      _ = add_project(joined("ann"), "Cave bear", 500)
      placing = Server.next_run.place(seen_plan(staff[0], 100), "")
      replies = tasks.map_index(2, i => staff[i].post_call(placing))
      expect replies.count(reply => reply.status() == 200) == 1
      expect staff[0].send(Server.runs.list()).size == 1
    })
  })
}

test "when two technicians place different settings at once, the run has just what one of them saw"
    with scenarios {
  play(() => {
    simulate(only: [], () => {
      staff = [signed_in("admin"), joined("tess", :technician)]
      _ = add_project(joined("ann"), "Cave bear", 5)
      seen = [10, 20].map(it => seen_plan(staff[0], 100, Choices { smallest_share: :reads(it) }))
      succeeded = tasks.map_index(
        2,
        i => staff[i].post_call(Server.next_run.place(seen[i], "")).status() == 200,
      )
      run = staff[0].send(Server.runs.one(1))
      expect succeeded[0] != succeeded[1]
      expect (run.settings.smallest_share else 0, run.shares[0].top_up)
        == if succeeded[0] { (10, 5) } else { (20, 15) }
    })
  })
}

test "when a run is recorded twice and taken back at once, just one of those happens"
    with scenarios {
  play(() => {
    simulate(only: [], () => {
      (ann, admin, tess) = (joined("ann"), signed_in("admin"), joined("tess", :technician))
      _ = add_project(ann, "Cave bear", 50)
      seen = seen_basis(admin, place_run(admin, 100))
      racing = [
        admin.new_call(Server.results.record(seen, Figures { cost: 100, received: [10] })),
        tess.new_call(Server.results.record(seen, Figures { cost: 100, received: [20] })),
        tess.new_call(Server.runs.take_back(Seen.of(seen.value.run))),
      ]

      succeeded = tasks.map_index(3, i => racing[i].send().status() == 200)
      expect succeeded.count(it => it) == 1
      winner = succeeded.find(true) else panic("one succeeded")
      expect drafted(ann, 100) == [["P1 40", "P1 30", "P1 50"][winner]]
      expect ann.send(Server.bills.list()).size == if winner == 2 { 0 } else { 1 }
    })
  })
}

test "when a count is corrected just as its shortfall is placed, the plan is the one that was seen"
    with scenarios {
  play(() => {
    simulate(only: [], () => {
      (ann, admin) = (joined("ann"), signed_in("admin"))
      bear = add_project(ann, "Cave bear", 50)
      record_run(admin, place_run(admin, 100), 100, [30])
      figures = Figures { cost: 100, received: [45] }
      racing = [
        admin.new_call(Server.results.correct(seen_basis(admin, 1), figures, "A typo")),
        admin.new_call(Server.next_run.place(seen_plan(admin, 100), "")),
      ]

      statuses = tasks.map_index(2, i => racing[i].send().status())
      progress = ann.send(Server.projects.one(bear)).summary.progress
      planned = ann.send(Server.runs.list()).map(run => run.planned)
      expect (statuses, planned, progress.delivered, progress.on_machine)
        == if statuses[1] == 200 {
          ([200, 200], [20, 50], 45, 5)
        } else {
          ([200, 400], [50], 45, 0)
        }
    })
  })
}

test "a count that's corrected just as the next run is recorded is billed once, and says so"
    with scenarios {
  play(() => {
    simulate(only: [], () => {
      (ann, admin) = (joined("ann"), signed_in("admin"))
      _ = add_project(ann, "Cave bear", 50)
      record_run(admin, place_run(admin, 100), 100, [30])
      seen = seen_basis(admin, place_run(admin, 100))
      figures = Figures { cost: 100, received: [45] }
      racing = [
        admin.new_call(Server.results.correct(seen_basis(admin, 1), figures, "A typo")),
        admin.new_call(Server.results.record(seen, Figures { cost: 100, received: [20] })),
      ]

      statuses = tasks.map_index(2, i => racing[i].send().status())
      billed = ann.send(Server.bills.list()).map(bill => bill.billed)
      listed = ann.send(Server.runs.one(2)).corrections.size
      expect (statuses, billed, listed)
        == if statuses[1] == 200 { ([200, 200], [5, 45], 1) } else { ([200, 400], [45], 0) }
    })
  })
}

test "a request that's raised just as its run is recorded is billed as the technician saw it"
    with scenarios {
  play(() => {
    simulate(only: [], () => {
      (ann, admin) = (joined("ann"), signed_in("admin"))
      bear = add_project(ann, "Cave bear", 50)
      seen = seen_basis(admin, place_run(admin, 100))
      racing = [
        admin.new_call(Server.results.record(seen, Figures { cost: 100, received: [80] })),
        ann.new_call(Server.projects.resize(seen_request(ann, bear), 90)),
      ]

      statuses = tasks.map_index(2, i => racing[i].send().status())
      bills = ann.send(Server.bills.list()).map(bill => "{bill.billed} for {bill.amount}")
      if statuses[0] == 200 {
        expect statuses[1] == 200 and bills == ["50 for 62.50"]
      } else {
        expect statuses == [400, 200] and bills.is_empty()
      }
    })
  })
}

test "when two technicians move a bill at once, it moves once" with scenarios {
  play(() => {
    simulate(only: [], () => {
      (ann, admin) = (joined("ann"), signed_in("admin"))
      bear = add_project(ann, "Cave bear", 50)
      record_run(admin, place_run(admin, 100), 100, [30])
      (seen, targets) = (seen_bill(admin, bear, 1), ["ERC-1", "DFG-2"])
      racing = targets.map(it => admin.new_call(Server.grants.move_bill(seen, it, "It had none")))

      succeeded = tasks.map_index(2, i => racing[i].send().status() == 200)
      bill = ann.send(Server.bills.list())[0]
      expect succeeded[0] != succeeded[1] and bill.moves.size == 1
      expect bill.grant == targets[if succeeded[0] { 0 } else { 1 }]
    })
  })
}

test "a request is made once, whatever the network does" with scenarios, test_tabs {
  play(() => {
    ann = joined("ann")
    tab = ann.open_tab("/")
    tab.click("Request reads")
    tab.type("Project name", "Cave bear")
    tab.type("Reads", "25M")
    tab.set_network(each(:lost_request(1), :lost_reply(1), :repeat(5s)))
    tab.click("Join the queue")
    wait(45s)
    expect drafted(ann, 100 * million) == ["P1 25000000"]
    expect tab.texts(css(".project h2")) == ["P1 Cave bear"]
  })
}

test "a run is billed once, whatever the network does" with scenarios, test_tabs {
  play(() => {
    (ann, admin) = (joined("ann"), signed_in("admin"))
    _ = add_project(ann, "Cave bear", 50)
    tab = admin.open_tab("/runs/{place_run(admin, 50)}/results")
    tab.type("Cost of the run (EUR)", "100")
    tab.type("Reads for P1", "40")
    tab.set_network(each(:lost_request(1), :lost_reply(1), :repeat(5s)))
    tab.click("Record and bill")
    wait(45s)
    expect tab.address() == "/runs/1"
    expect ann.send(Server.bills.list()).map(bill => "{bill.amount}") == ["100.00"]
    expect drafted(ann, 100) == ["P1 10"]
  })
}

test "someone who hasn't signed in can't read or change anything" with scenarios {
  play(() => {
    Cast { ann, admin, .. } = lab_with_a_run()
    stranger = anonymous()
    replies = [
      stranger.post_call(Server.projects.list()),
      stranger.post_call(Server.projects.one(1)),
      stranger.post_call(Server.next_run.draft(none)),
      stranger.post_call(Server.runs.list()),
      stranger.post_call(Server.runs.one(1)),
      stranger.post_call(Server.bills.list()),
      stranger.post_call(Server.projects.add(5, Details { name: "Spam" })),
      stranger.post_call(Server.projects.resize(seen_request(ann, 1), 99 * million)),
      stranger.post_call(Server.results.record(seen_basis(admin, 1), first_figures)),
    ]

    expect replies.all(reply => reply.status() == 401)
  })
}

test "a count that the page would never send is refused" with scenarios {
  play(() => {
    ann = joined("ann")
    total = each("5", "0", "-5", "1.5", "1000000000001")
    body = `{"details":{"name":"Wolf","grant":"","note":""},"total":` + total + "}"
    reply = ann.with_header("idempotency-key", "a-new-key-for-this-call")
      .post("/_calls/projects/add", body)
    expect (reply.status() == 200) == (total == "5")
    expect ann.send(Server.projects.list()).size == if total == "5" { 1 } else { 0 }
  })
}

test "bills and shortfalls outlast a power cut, and a shortfall doesn't lapse in a year"
    with scenarios {
  play(() => {
    admin = recorded_lab().admin
    bills_before = admin.send(Server.bills.list())
    if each(true, false) { kill() } else { power_loss() }
    start([])
    wait(24h * 400)

    ann = signed_in("ann")
    expect add_project(ann, "Lynx", million) == 4
    expect drafted(ann, 100 * million) == ["P2 8000000", "P3 21000000", "P4 1000000"]
    expect signed_in("admin").send(Server.bills.list()) == bills_before
  })
}
