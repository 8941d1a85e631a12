import test_tabs { css }
import server/scenarios { wait }
import ./helpers/accounts { joined, signed_in }
import ./helpers/lab_calls {
  add_project, drafted, million, place_run, record_run, seen_hold, seen_request,
}
import ./helpers/labs { Cast, recorded_lab }
import ./helpers/screens { rows }
import ./main { play }
import ./next_run
import ./projects

test "a technician holds a project, and only its researcher is told why" with scenarios, test_tabs {
  play(() => {
    Cast { ann, bo, admin } = recorded_lab()
    office = admin.open_tab("/projects/2")
    office.click("Put on hold")
    expect office.is_focused("Why?")
    office.type("Why?", "The library is used up")
    office.click("Hold it")

    mine = ann.open_tab("/projects/2")
    expect mine.is_visible("On hold: The library is used up") and mine.is_visible("On hold")
    expect not mine.is_visible("Release")
    other = bo.open_tab("/next-run")
    expect rows(other, "Queue") == ["P3 Mammoth Yours | 1. Requested Mar 1, 2027 | 21M | 21M"]
    expect other.texts(css(".held li")) == ["P2 Another project"]
    expect bo.send(Server.holds.of_project(2)) fails e and e.kind is :not_found

    office.click("Release")
    expect office.is_visible("Shortfall") and office.is_visible("Put on hold")
  })
}

test "a held shortfall sits out a run, and then goes ahead of that run's shortfalls"
    with scenarios {
  play(() => {
    Cast { ann, admin, .. } = recorded_lab()
    admin.send(Server.holds.hold(2, "The library is used up"))
    record_run(admin, place_run(admin, 100 * million), 100, [20 * million])
    admin.send(Server.holds.release(seen_hold(admin, 2)))
    expect drafted(ann, 100 * million) == ["P2 8000000", "P3 1000000"]
  })
}

test "only a technician holds or releases a project, and only as their screen showed it"
    with scenarios {
  play(() => {
    Cast { ann, admin, .. } = recorded_lab()
    holding = Server.holds.hold(2, "The library is used up")
    expect ann.send(holding) fails e and e.kind is :forbidden
    expect admin.send(Server.holds.hold(1, "Why not")) fails e
      and e.message.contains("all its reads")
    admin.send(holding)
    expect admin.send(holding) fails e and e.message == "P2 is already on hold."

    releasing = Server.holds.release(seen_hold(ann, 2))
    expect ann.send(releasing) fails e and e.kind is :forbidden
    admin.send(releasing)
    expect admin.send(releasing) fails e and e.message == "P2 isn't on hold."
    wait(1m)
    admin.send(Server.holds.hold(2, "It's contaminated"))
    expect admin.send(releasing) fails e and e.message.contains("on hold again")
  })
}

test "a held project that was never placed can still be withdrawn" with scenarios {
  play(() => {
    (ann, admin) = (joined("ann"), signed_in("admin"))
    bear = add_project(ann, "Cave bear", 40)
    admin.send(Server.holds.hold(bear, "No library yet"))
    expect place_run(admin, 100) fails e and e.message == "Nobody is waiting for reads."
    ann.send(Server.projects.withdraw(seen_request(ann, bear)))
    expect admin.send(Server.next_run.draft(none)).held.is_empty()
    expect admin.send(Server.holds.hold(bear, "Late")) fails e and e.message.contains("withdrawn")
  })
}

test "a project that's held while on the machine is complete if that run is enough" with scenarios {
  play(() => {
    (ann, admin) = (joined("ann"), signed_in("admin"))
    bear = add_project(ann, "Cave bear", 40)
    run = place_run(admin, 100)
    admin.send(Server.holds.hold(bear, "That was the last of it"))
    expect ann.send(Server.projects.one(bear)).summary.status is :sequencing
    record_run(admin, run, 100, [40])
    expect ann.send(Server.projects.one(bear)).summary.status is :complete
    expect ann.send(Server.next_run.draft(none)).held.is_empty()
  })
}
