import calls { Seen }
import test_tabs
import server/scenarios { wait }
import ./account { joined, signed_in }
import ./main { play, rows, stats }
import ./next_run { million, place_run }
import ./projects { add_project, resize_to }

test "a run shows each project's share of the pool, and can be taken back"
    with scenarios, test_tabs {
  play(() => {
    (ann, bo, admin) = (joined("ann"), joined("bo"), signed_in("admin"))
    bear = add_project(ann, "Cave bear", 30 * million)
    _ = add_project(bo, "Mammoth", 60 * million)
    visitor = bo.open_tab("/runs")
    expect visitor.is_visible("No run has been placed yet.")
    _ = place_run(admin, 100 * million)

    visitor.reload()
    expect rows(visitor, "Runs") == ["Run 1 | Mar 1, 2027 | 2 | 90M"]
    visitor.click("Run 1")
    expect stats(visitor) == ["Capacity 100M", "Planned 90M"]
      and not visitor.is_visible("Take back")
    expect rows(visitor, "Shares")
      == ["P1 Another project | 30M | 33.3%", "P2 Mammoth Yours | 60M | 66.7%"]

    office = admin.open_tab("/runs/1")
    office.click("Take back")
    office.click("Take it back")
    expect rows(office, "Queue") == [
      "P1 Cave bear ann | 1. Requested Mar 1, 2027 | 30M | 30M",
      "P2 Mammoth bo | 2. Requested Mar 1, 2027 | 60M | 60M",
    ]
    resize_to(ann, bear, 10 * million)
  })
}

test "a run isn't taken back by a researcher, or in place of an earlier one with its number"
    with scenarios {
  play(() => {
    (ann, admin) = (joined("ann"), signed_in("admin"))
    _ = add_project(ann, "Cave bear", 30)
    taking_back =
      Server.runs.take_back(Seen.of(admin.send(Server.runs.one(place_run(admin, 50))).id))
    expect ann.send(taking_back) fails e and e.kind is :forbidden
    admin.send(taking_back)
    expect admin.send(taking_back) fails e and e.message.contains("may have been taken back")
    wait(1m)
    expect place_run(admin, 20) == 1
    expect admin.send(taking_back) fails e and e.code == "changed_elsewhere"
  })
}
