import calls { Edit }
import test_tabs { css, open_tab }
import server/scenarios
import ./helpers/accounts { joined, sign_in_by_form, signed_in }
import ./helpers/lab_calls {
  add_project, million, place_run, queue_of, record_run, resize_to, seen_request,
}
import ./helpers/labs { Cast, empty_lab }
import ./helpers/screens { rows, stats, widths }
import ./main { play }
import ./next_run

test "a researcher lists their own projects, and a technician everyone's" with scenarios {
  play(() => {
    (ann, bo) = (joined("ann"), joined("bo"))
    _ = add_project(ann, "Cave bear", 50)
    _ = add_project(bo, "Mammoth", 80)
    expect ann.send(Server.projects.list()).map(it => copy it.name) == ["Cave bear"]
    everyone = signed_in("admin").send(Server.projects.list())
    expect everyone.map(it => "{it.name} by {it.researcher}")
      == ["Mammoth by bo", "Cave bear by ann"]
  })
}

test "a newcomer has no projects, and a sign-out clears every tab" with scenarios, test_tabs {
  play(() => {
    (_, tab) = (joined("ann"), open_tab("/"))
    sign_in_by_form(tab, "ann", "a-password")
    expect tab.has_text(css(".empty"), "No projects yet")
    open_tab("/").click("Sign out")
    expect tab.is_visible("Sign in") and not tab.is_visible("ann")
  })
}

test "a researcher requests reads, after a mistake is explained" with scenarios, test_tabs {
  play(() => {
    tab = joined("ann").open_tab("/")
    tab.click("Request reads")
    tab.type("Project name", "Cave bear")
    tab.type("Reads", each("1,5M", "0"))
    tab.click("Join the queue")
    expect tab.is_visible("Enter a number of reads, such as 25M or 12,500,000.")
    tab.type("Reads", "12.5M")
    expect tab.is_visible("12,500,000 reads")
    tab.click("Join the queue")
    expect tab.texts(css(".project h2")) == ["P1 Cave bear"]
    expect tab.texts(css(".project .legend li")) == ["Waiting 12.5M"]
  })
}

test "a name or notes that are too long are refused, and the longest are accepted"
    with scenarios, test_tabs {
  set_time_limit(2m)
  play(() => {
    ann = joined("ann")
    tab = ann.open_tab("/")
    tab.click("Request reads")
    tab.type("Reads", "25M")
    for (name_size, note_size, answer, projects) in [
      (81, 1_000, "Enter a name of up to 80 characters.", 0),
      (80, 1_001, "Keep the notes to 1,000 characters.", 0),
      (80, 1_000, "P1 is in the queue.", 1),
    ] {
      tab.type("Project name", "n".repeat(name_size))
      tab.type("Notes for the technician (optional)", "n".repeat(note_size))
      tab.click("Join the queue")
      expect tab.is_visible(answer) and ann.send(Server.projects.list()).size == projects
    }

    expect queue_of(ann) == ["P1 25M requested"]
  })
}

test "a project's bar and legend have each kind of read, in order" with scenarios, test_tabs {
  play(() => {
    (ann, admin) = (joined("ann"), signed_in("admin"))
    _ = add_project(ann, "Cave bear", 100 * million)
    record_run(admin, place_run(admin, 60 * million), 100, [20 * million])
    _ = place_run(admin, 10 * million)
    tab = ann.open_tab("/projects/1")
    expect tab.texts(css(".legend li"))
      == ["Delivered 20M", "On the machine 10M", "Short 30M", "Waiting 40M"]
    expect widths(tab, ".bar > span") == [20, 10, 30, 40]
    expect tab.texts(css("section > header .badge")) == ["Sequencing"]
  })
}

test "a technician's table has every project" with scenarios, test_tabs {
  play(() => {
    _ = add_project(joined("ann"), "Cave bear", 50_000_000)
    _ = add_project(joined("bo"), "Mammoth", 8_000_000)
    tab = signed_in("admin").open_tab("/")
    expect rows(tab, "Projects") == [
      "P2 Mammoth | bo | Waiting |  | 8M | 0 | 8M",
      "P1 Cave bear | ann | Waiting |  | 50M | 0 | 50M",
    ]
  })
}

test "a researcher reduces a request, edits its details and withdraws it"
    with scenarios, test_tabs {
  play(() => {
    ann = joined("ann")
    tab = ann.open_tab("/projects/{add_project(ann, "Cave bear", 50_000_000)}")
    tab.click("Change request")
    expect tab.value("New total") == "50M"
    tab.type("New total", "20M")
    tab.click("Save")
    expect stats(tab)[..3] == ["Requested 20M", "Delivered 0", "Outstanding 20M"]

    tab.click("Edit details")
    tab.type("Grant to bill (optional)", "ERC 101")
    tab.click("Save")
    expect tab.is_visible("ann · Grant: ERC 101")

    tab.click("Withdraw")
    tab.click("Withdraw it")
    expect tab.address() == "/" and tab.has_text(css(".empty"), "No projects yet")
    expect add_project(ann, "Wolf", 1) == 2
  })
}

test "nobody but its researcher can change a project, not even a technician"
    with scenarios, test_tabs {
  play(() => {
    Cast { ann, bo, admin } = empty_lab()
    bear = add_project(ann, "Cave bear", 50)
    seen = seen_request(ann, bear)
    renaming = Edit.of(Details { name: "Cave bear" }, Details { name: "Mine" })
    for (other, kind) in [
      (copy bo, calls.CallErrorKind.not_found),
      (copy admin, calls.CallErrorKind.forbidden),
    ] {
      expect other.send(Server.projects.resize(seen, 60)) fails e and e.kind == kind
      expect other.send(Server.projects.withdraw(seen)) fails e and e.kind == kind
      expect other.send(Server.projects.describe(bear, renaming)) fails e and e.kind == kind
    }

    expect admin.open_tab("/projects/{bear}").texts(css("main header button")) == ["Put on hold"]
    expect bo.open_tab("/projects/{bear}")
      .is_visible("That project has been withdrawn, or isn't one of yours.")
  })
}

test "a change from a screen that's out of date is refused" with scenarios {
  play(() => {
    ann = joined("ann")
    bear = add_project(ann, "Cave bear", 50)
    stale = seen_request(ann, bear)
    resize_to(ann, bear, 80)
    expect ann.send(Server.projects.resize(stale, 60)) fails e and e.code == "changed_elsewhere"
    expect ann.send(Server.projects.withdraw(stale)) fails e and e.code == "changed_elsewhere"
  })
}

test "one researcher can't flood the queue, with projects or with raises" with scenarios {
  set_time_limit(2m)
  play(() => {
    (eve, bo) = (joined("eve"), joined("bo"))
    spam = add_project(eve, "Spam", 1)
    is_raising = each(false, true)
    ask = Server.projects.add(1, Details { name: "Spam" })

    // That leaves room for someone who has a project for each well of a 384-well plate.
    for total in 2..=400 {
      if is_raising { resize_to(eve, spam, total) } else { _ = eve.send(ask) }
    }

    why = "You have 400 places in the queue"
    expect eve.send(ask) fails e and e.message.contains(why)
    expect resize_to(eve, spam, 401) fails e and e.message.contains(why)
    _ = add_project(bo, "Mammoth", 80)
    expect bo.send(Server.next_run.draft(none)).lines.size == 401

    if is_raising {
      resize_to(eve, spam, 399)
    } else {
      eve.send(Server.projects.withdraw(seen_request(eve, spam)))
    }

    _ = eve.send(ask)
  })
}
