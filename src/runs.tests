import calls { Seen }
import test_tabs { css }
import server/scenarios { kill, start, wait }
import ./helpers/accounts { joined, signed_in }
import ./helpers/lab_calls { add_project, million, place_run, record_run, resize_to, seen_request }
import ./helpers/labs { Cast, empty_lab, lab_with_a_run, recorded_lab }
import ./helpers/screens { rows, stats, widths }
import ./main { play }
import ./projects

test "a run shows each project's share of the pool, and can be taken back"
    with scenarios, test_tabs {
  play(() => {
    Cast { ann, bo, admin } = empty_lab()
    bear = add_project(ann, "Cave bear", 30 * million)
    _ = add_project(bo, "Mammoth", 60 * million)
    visitor = bo.open_tab("/runs")
    expect visitor.is_visible("No run has been placed yet.")
    _ = place_run(admin, 100 * million)

    visitor.reload()
    expect rows(visitor, "Runs") == ["Run 1 | Mar 1, 2027 | 2 | 90M | Sequencing |  |  | "]
    visitor.click("Run 1")
    expect stats(visitor) == ["Capacity 100M", "Planned 90M"]
      and not visitor.is_visible("Take back")
    expect rows(visitor, "Shares")
      == ["P1 Another project | 30M | 33.3%", "P2 Mammoth Yours | 60M | 66.7%"]

    office = admin.open_tab("/runs/1")
    office.click("Take back")
    office.click("Take it back")
    expect rows(office, "Queue") == [
      "P1 Cave bear ann | 1. Requested Mar 1, 2027 | 30M | 30M",
      "P2 Mammoth bo | 2. Requested Mar 1, 2027 | 60M | 60M",
    ]
    expect resize_to(ann, bear, 10 * million) fails e and e.message.contains("can't go below")
  })
}

test "a request stays locked when its run is taken back, and its screen says why"
    with scenarios, test_tabs {
  play(() => {
    (ann, admin) = (joined("ann"), signed_in("admin"))
    (bear, wolf) =
      (add_project(ann, "Cave bear", 20 * million), add_project(ann, "Wolf", 10 * million))
    run = admin.send(Server.runs.one(place_run(admin, 20 * million)))
    admin.send(Server.runs.take_back(Seen.of(run.id)))
    if each(false, true) {
      kill()
      start([])
    }

    expect resize_to(ann, bear, 5 * million) fails e and e.message.contains("can't go below 20M")
    expect ann.send(Server.projects.withdraw(seen_request(ann, bear))) fails e
      and e.message.contains("can't be withdrawn")
    tab = ann.open_tab("/projects/{bear}")
    expect tab.texts(css(".locked")) == [
      "This request has been placed in a run, so it can't be reduced or withdrawn. That holds even if the run was taken back.",
    ]
    expect tab.texts(css("main header button")) == ["Edit details", "Ask for more"]
    resize_to(ann, bear, 25 * million)

    tab.visit("/projects/{wolf}")
    expect tab.count(css(".locked")) == 0
    resize_to(ann, wolf, 5 * million)
    ann.send(Server.projects.withdraw(seen_request(ann, wolf)))
  })
}

test "a run isn't taken back by a researcher, or in place of an earlier one with its number"
    with scenarios {
  play(() => {
    (ann, admin) = (joined("ann"), signed_in("admin"))
    _ = add_project(ann, "Cave bear", 30)
    taking_back =
      Server.runs.take_back(Seen.of(admin.send(Server.runs.one(place_run(admin, 50))).id))
    expect ann.send(taking_back) fails e and e.kind is :forbidden
    admin.send(taking_back)
    expect admin.send(taking_back) fails e and e.message.contains("may have been taken back")
    wait(1m)
    expect place_run(admin, 20) == 1
    expect admin.send(taking_back) fails e and e.code == "changed_elsewhere"
  })
}

test "a recorded run shows who pays what, and a researcher only their own bills"
    with scenarios, test_tabs {
  play(() => {
    Cast { ann, admin, .. } = recorded_lab()
    tab = ann.open_tab("/runs")
    expect rows(tab, "Runs")
      == ["Run 1 | Mar 1, 2027 | 3 | 100M | 120M | €1,500.00 | €12.50 | €237.50"]
    tab.click("Run 1")
    expect stats(tab)
      == ["Yield 120M", "Cost €1,500.00", "Projects pay €1,262.50", "The lab pays €237.50"]
    expect tab.texts(css(".who-pays .legend li"))
      == ["Billed to projects 101M", "Beyond requests 6M", "Unassigned 13M"]
    expect widths(tab, ".who-pays .bar > span") == [84, 5, 11]
    expect rows(tab, "Shares") == [
      "P1 Cave bear Yours | 30M | 36M | 6M free extra |  | 30M | €375.00",
      "P2 Wolf Yours | 20M | 12M | 8M short |  | 12M | €150.00",
      "P3 Another project | 50M | 59M | In full |  |  | ",
    ]

    // The bars share a scale, on which Mammoth's 59M is the whole width.
    expect widths(tab, "tr:nth-child(1) .against-plan span") == [51, 10, 0]
    expect widths(tab, "tr:nth-child(2) .against-plan span") == [20, 0, 14]
    expect not tab.received_text().contains("737.5")
    expect rows(admin.open_tab("/runs/1"), "Shares")[2]
      == "P3 Mammoth bo | 50M | 59M | In full |  | 59M | €737.50"
  })
}

test "a run that gave nothing is all the lab's to pay for" with scenarios, test_tabs {
  play(() => {
    Cast { ann, admin, .. } = lab_with_a_run()
    record_run(admin, 1, 900, [0, 0, 0])
    tab = ann.open_tab("/runs/1")
    expect stats(tab) == ["Yield 0", "Cost €900.00", "Projects pay €0.00", "The lab pays €900.00"]
    expect tab.is_visible("This run gave no reads, so the lab pays for all of it.")
    tab.visit("/runs")
    expect rows(tab, "Runs") == ["Run 1 | Mar 1, 2027 | 3 | 100M | 0 | €900.00 |  | €900.00"]
  })
}

test "a technician downloads the proportions to pool" with scenarios, test_tabs {
  play(() => {
    (ann, admin) = (joined("ann"), signed_in("admin"))
    _ = (add_project(ann, "Cave bear, adult", 30 * million), add_project(ann, "Wolf", 60 * million))
    tab = admin.open_tab("/runs/{place_run(admin, 100 * million)}")
    tab.click("Pool sheet")
    expect tab.downloads()[0].name == "run-1-pool.csv"
    expect tab.downloads()[0].text().lines()[1..]
      == [`P1,"Cave bear, adult",ann,30000000,0,33.333`, "P2,Wolf,ann,60000000,0,66.667"]
  })
}

test "someone with only a keyboard can find out exactly what a run gave them"
    with scenarios, test_tabs {
  play(() => {
    (ann, admin) = (joined("ann"), signed_in("admin"))
    _ = add_project(ann, "Cave bear", 30 * million)
    record_run(admin, place_run(admin, 100 * million), 100, [12_483_221])
    tab = ann.open_tab("/runs/1")
    tab.press_in(css(".project-link"), "tab")
    wait(1s)
    expect tab.texts(css("[role=tooltip]")) == ["12,483,221 reads"]
  })
}

test "a count can be pointed at even where its whole row is a link" with scenarios, test_tabs {
  play(() => {
    (ann, admin) = (joined("ann"), signed_in("admin"))
    _ = add_project(ann, "Cave bear", 30 * million)
    record_run(admin, place_run(admin, 100 * million), 100, [12_483_221])
    tab = ann.open_tab("/runs")
    tab.resize(1200, 800)
    count = css(".number", text: "12.48M")

    // Asking for a size moves this test to Chromium, which knows what covers what.
    expect tab.bounding_box(count).width > 0.0
    tab.hover(count)
    wait(1s)
    expect tab.texts(css("[role=tooltip]")) == ["12,483,221 reads"]
  })
}
