// Archiving and restoring a project.
import calls { Edit, Seen }
import test_tabs { BrowserTab, css }
import server/scenarios { TestClient, anonymous, kill, start, wait }
import ../share/billing { Figures }
import ./bills
import ./grants
import ./helpers/accounts { joined, signed_in }
import ./helpers/lab_calls {
  add_project, amounts, correct_run, drafted, million, place_run, queue_of, record_run, resize_to,
  seen_basis, seen_bill, seen_hold, seen_plan, seen_request,
}
import ./helpers/labs { Cast, empty_lab }
import ./helpers/screens { rows }
import ./holds
import ./main { play }
import ./next_run
import ./projects { Details }
import ./runs

fn archive(researcher: TestClient, number: Int) { researcher.send(Server.projects.archive(number)) }

fn restore(researcher: TestClient, number: Int) { researcher.send(Server.projects.restore(number)) }

// Ann's P1 asks for 30M, and then Bo's P2 for 40M.
fn lab_with_two_waiting() -> Cast {
  Cast { ann, bo, admin } = empty_lab()
  _ = (add_project(ann, "Cave bear", 30 * million), add_project(bo, "Mammoth", 40 * million))
  Cast { ann, bo, admin }
}

// Ann's P1 asks for 20M, and Bo's P2 for 100M. Run 1 gives them 20M and 30M for €1,000.
fn lab_with_one_complete() -> Cast {
  Cast { ann, bo, admin } = empty_lab()
  _ = (add_project(ann, "Cave bear", 20 * million), add_project(bo, "Mammoth", 100 * million))
  record_run(admin, place_run(admin, 50 * million), 1_000, [20 * million, 30 * million])
  Cast { ann, bo, admin }
}

test "a draft can't be placed once a project in it has been archived" with scenarios {
  play(() => {
    Cast { ann, admin, .. } = lab_with_two_waiting()
    seen = seen_plan(admin, 50 * million)
    expect seen.value.shares.map(share => Int(share.reads)) == [30 * million, 20 * million]
    archive(ann, 1)
    expect admin.send(Server.next_run.place(seen, "")) fails e
      and e.message.contains("The queue has changed")
    expect queue_of(admin) == ["P2 40M requested"]
    expect drafted(admin, 50 * million) == ["P2 40000000"]
  })
}

test "nobody but its researcher can archive or restore a project" with scenarios {
  play(() => {
    Cast { ann, bo, admin } = lab_with_two_waiting()
    refused = bo.post_call(Server.projects.archive(1))
    missing = bo.post_call(Server.projects.archive(99))
    expect refused.status() == 404 and refused.body == missing.body
    expect archive(admin, 1) fails e and e.kind is :forbidden
    expect anonymous().post_call(Server.projects.archive(1)).status() == 401
    expect queue_of(ann) == ["P1 30M requested", "P2 40M requested"]

    archive(ann, 1)
    expect archive(ann, 1) fails e and e.message == "P1 is already archived."
    expect bo.post_call(Server.projects.restore(1)).body == missing.body
    expect restore(admin, 1) fails e and e.kind is :forbidden
    expect anonymous().post_call(Server.projects.restore(1)).status() == 401
    expect queue_of(ann) == ["P2 40M requested"]
  })
}

test "an archived project can be renamed, but its request can't be changed or withdrawn"
    with scenarios {
  play(() => {
    ann = if each(false, true) { lab_with_one_complete().ann } else { lab_with_two_waiting().ann }
    archive(ann, 1)
    renaming = Edit.of(Details { name: "Cave bear" }, Details { name: "Brown bear" })
    _ = ann.send(Server.projects.describe(1, renaming))
    expect ann.send(Server.projects.one(1)).summary.name == "Brown bear"

    why = "P1 is archived. Restore it to change or withdraw its request."
    for total in [million, 30 * million, 50 * million] {
      expect resize_to(ann, 1, total) fails e and e.message == why
    }

    expect ann.send(Server.projects.withdraw(seen_request(ann, 1))) fails e and e.message == why
  })
}

fn buttons(tab: BrowserTab) -> List<Text> { tab.texts(css("main header button")) }

type Stage = on_machine | taken_back | short | short_and_held | placed_in_part | raised_since

test "archiving is no way to withdraw a request that has been placed" with scenarios, test_tabs {
  play(() => {
    (ann, admin, stage) = (joined("ann"), signed_in("admin"), Stage.all[each(0..6)])
    _ = add_project(ann, "Cave bear", 30)
    seen = seen_basis(admin, place_run(admin, if stage is :placed_in_part { 29 } else { 30 }))
    match stage {
      :on_machine => {}
      :taken_back => admin.send(Server.runs.take_back(Seen.of(seen.value.run)))
      :short | :short_and_held | :placed_in_part => record_run(admin, 1, 100, [29])
      :raised_since => record_run(admin, 1, 100, [30])
    }

    if stage is :short_and_held { admin.send(Server.holds.hold(1, "No library")) }
    if stage is :raised_since { resize_to(ann, 1, 31) }
    expect archive(ann, 1) fails e and e.message.contains("until it has all its reads")

    tab = ann.open_tab("/projects/1")
    expect buttons(tab) == ["Edit details", "Ask for more"]
    expect tab.is_visible("It can be archived once it has all its reads.")
  })
}

fn is_archived(viewer: TestClient, number: Int) -> Bool {
  viewer.send(Server.projects.one(number)).summary.status is :archived
}

test "an archived project's run is corrected, and its bill is moved, like any other's"
    with scenarios, test_tabs {
  play(() => {
    Cast { ann, admin, .. } = lab_with_one_complete()
    archive(ann, 1)
    correct_run(admin, 1, Figures { cost: 1_000, received: [25 * million, 25 * million] })
    expect amounts(admin) == ["P1 400.00", "P2 500.00"]
    expect admin.send(Server.runs.one(1)).summary.totals?.lab_pays.units == 10_000
    expect queue_of(ann) == ["P2 5M short from run 1", "P2 70M requested"]

    admin.send(Server.grants.move_bill(seen_bill(admin, 1, 1), "DFG 4471", "It had none"))
    tab = ann.open_tab("/projects/1")
    expect tab.has_text(css(".moves p"), "DFG 4471") and tab.is_visible("Archived")
  })
}

test "a correction that leaves an archived project short restores it, with its first claim"
    with scenarios {
  play(() => {
    Cast { ann, admin, .. } = lab_with_one_complete()
    archive(ann, 1)
    record_run(admin, place_run(admin, 50 * million), 1_000, [40 * million])
    correct_run(admin, 1, Figures { cost: 1_000, received: [15 * million, 30 * million] })
    expect not is_archived(ann, 1)
    expect queue_of(ann)
      == ["P1 5M short from run 1", "P2 10M short from run 2", "P2 20M requested"]

    correct_run(admin, 1, Figures { cost: 1_000, received: [20 * million, 30 * million] })
    expect ann.send(Server.projects.one(1)).summary.status is :complete
  })
}

test "a project can be archived while it has a plan that a correction made needless"
    with scenarios {
  play(() => {
    (ann, admin) = (joined("ann"), signed_in("admin"))
    _ = add_project(ann, "Cave bear", 20 * million)
    record_run(admin, place_run(admin, 50 * million), 1_000, [15 * million])
    run = place_run(admin, 50 * million)
    correct_run(admin, 1, Figures { cost: 1_000, received: [20 * million] })
    archive(ann, 1)
    record_run(admin, run, 1_000, [million])
    expect is_archived(ann, 1) and queue_of(ann).is_empty()
    expect amounts(ann) == ["P1 0.00", "P1 1000.00"]
  })
}

test "a restored request joins the back of the queue in one line" with scenarios {
  play(() => {
    Cast { ann, bo, .. } = lab_with_two_waiting()
    resize_to(ann, 1, 35 * million)
    expect restore(ann, 1) fails e and e.message == "P1 isn't archived."
    archive(ann, 1)
    expect drafted(ann, 50 * million) == ["P2 40000000"]

    _ = add_project(bo, "Wolf", 5 * million)
    restore(ann, 1)
    expect queue_of(ann) == ["P2 40M requested", "P3 5M requested", "P1 35M requested"]
    expect drafted(ann, 50 * million) == ["P2 40000000", "P3 5000000", "P1 5000000"]

    // Reducing it doesn't bring its first place back.
    resize_to(ann, 1, 30 * million)
    expect queue_of(ann) == ["P2 40M requested", "P3 5M requested", "P1 30M requested"]
  })
}

test "restoring a complete project leaves the queue alone, and it can be raised again"
    with scenarios {
  play(() => {
    ann = lab_with_one_complete().ann
    archive(ann, 1)
    restore(ann, 1)
    expect queue_of(ann) == ["P2 70M requested"]
    resize_to(ann, 1, 30 * million)
    expect queue_of(ann) == ["P2 70M requested", "P1 10M requested"]
  })
}

test "an archived project isn't listed as on hold, but its hold still stands" with scenarios {
  play(() => {
    (ann, admin) = (joined("ann"), signed_in("admin"))
    _ = add_project(ann, "Cave bear", 30 * million)
    admin.send(Server.holds.hold(1, "No library yet"))
    archive(ann, 1)
    expect admin.send(Server.next_run.draft(none)).held.is_empty()

    restore(ann, 1)
    expect admin.send(Server.next_run.draft(none)).held.map(it => it.number) == [1]
    expect seen_hold(ann, 1).value.reason == "No library yet" and queue_of(admin).is_empty()
    admin.send(Server.holds.release(seen_hold(admin, 1)))
    expect drafted(admin, 50 * million) == ["P1 30000000"]
  })
}

test "archiving frees a place, and restoring a request that was waiting takes one" with scenarios {
  set_time_limit(2m)
  play(() => {
    ann = lab_with_one_complete().ann
    (wolf, lynx) = (add_project(ann, "Wolf", 1), add_project(ann, "Lynx", 1))
    for total in 2..=399 { resize_to(ann, wolf, total) }
    for number in [1, lynx] { archive(ann, number) }
    _ = add_project(ann, "Cod", 1)

    expect restore(ann, lynx) fails e and e.message.contains("You have 400 places in the queue")
    expect restore(ann, 1) succeeds
    resize_to(ann, wolf, 398)
    expect restore(ann, lynx) succeeds
  })
}

test "an archived project moves behind a link, and keeps its bill, through a restart too"
    with scenarios, test_tabs {
  play(() => {
    Cast { ann, bo, admin } = lab_with_one_complete()
    (run, bills) = (admin.send(Server.runs.one(1)), admin.send(Server.bills.list()))
    archive(ann, 1)
    if each(false, true) {
      kill()
      start([])
    }

    (mine, office, other) = (ann.open_tab("/"), admin.open_tab("/"), bo.open_tab("/"))
    expect mine.count(css(".project")) == 0
      and mine.has_text(css(".empty"), "Every project is archived.")
    expect rows(office, "Projects") == ["P2 Mammoth | bo | Waiting |  | 100M | 30M | 70M"]
    for tab in [mine, office] {
      tab.click("Archived (1)")
      expect rows(tab, "Projects") == ["P1 Cave bear | ann | Archived |  | 20M | 20M | 0"]
    }

    expect other.texts(css(".project h2")) == ["P2 Mammoth"]
      and not other.screen().contains("Archived")
    other.visit("/projects/archived")
    expect other.is_visible("No projects are archived.")

    expect admin.send(Server.runs.one(1)) == run and admin.send(Server.bills.list()) == bills
    mine.visit("/bills")
    expect rows(mine, "Bills") == ["P1 Cave bear |  | Run 1 | Mar 1, 2027 | 20M | 20M | €400.00"]
    mine.click("Download")
    expect mine.downloads()[0].text().lines()[1..]
      == ["1,2027-03-01,P1,Cave bear,ann,,20000000,20000000,400.00"]
    mine.visit("/runs/1")
    expect rows(mine, "Shares")[0].ends_with("€400.00")
  })
}

test "the link counts just the archived projects that its viewer may see" with scenarios {
  play(() => {
    Cast { ann, bo, admin } = lab_with_two_waiting()
    _ = add_project(ann, "Wolf", 5)
    archive(ann, add_project(ann, "Lynx", 5))
    archive(ann, 1)
    archive(bo, 2)
    for (viewer, numbers) in [(ann, [4, 1][..]), (bo, [2][..]), (admin, [4, 2, 1][..])] {
      expect viewer.send(Server.projects.list(true)).map(it => it.number) == numbers
      expect viewer.send(Server.projects.archived_count()) == numbers.size
    }
  })
}

test "a researcher archives a complete project, and restores it" with scenarios, test_tabs {
  play(() => {
    Cast { ann, admin, .. } = lab_with_one_complete()
    (tab, office) = (ann.open_tab("/projects/1"), admin.open_tab("/projects/1"))
    expect buttons(tab) == ["Archive", "Edit details", "Ask for more"] and buttons(office) == []
    tab.click("Archive")
    wait(5s)
    expect tab.is_visible("Archived") and office.is_visible("Archived")
    expect buttons(tab) == ["Edit details", "Restore"] and buttons(office) == []

    tab.click("Restore")
    expect not tab.screen().contains("Archived")
    tab.visit("/")
    expect tab.texts(css(".project :is(h2, .badge)")) == ["P1 Cave bear", "Complete"]
    expect not tab.screen().contains("Archived")
  })
}

test "a researcher is asked before archiving costs them a place" with scenarios, test_tabs {
  play(() => {
    Cast { ann, admin, .. } = lab_with_two_waiting()
    admin.send(Server.holds.hold(1, "No library yet"))
    tab = ann.open_tab("/projects/1")
    tab.click("Archive")
    tab.click("Cancel")
    expect not is_archived(ann, 1)

    tab.click("Archive")
    tab.click("Archive it")
    expect buttons(tab) == ["Edit details", "Restore"]
    expect tab.texts(css(".badge, .legend li")) == ["Archived", "Set aside 30M"]
    expect tab.is_visible("On hold: No library yet")
      and not tab.screen().contains("keeps its place")

    tab.click("Restore")
    expect tab.texts(css(".badge, .legend li")) == ["On hold", "Waiting 30M"]
  })
}
