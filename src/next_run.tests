import calls
import test_tabs { css }
import server/scenarios { move_clock, wait }
import ../share/reads
import ./helpers/accounts { joined, signed_in }
import ./helpers/lab_calls {
  add_project, drafted, million, place_run, record_run, resize_to, seen_plan, seen_request,
}
import ./helpers/labs { Cast, empty_lab }
import ./helpers/screens { rows, settings_on, stats, widths }
import ./main { play }
import ./projects

test "the draft fills the run in order, and a researcher can't see whose the others are"
    with scenarios, test_tabs {
  play(() => {
    (ann, bo) = (joined("ann"), joined("bo"))
    bear = add_project(ann, "Cave bear", 100 * million)
    wait(24h)
    _ = add_project(bo, "Mammoth", 340 * million)
    wait(24h)
    resize_to(ann, bear, 130 * million)

    tab = ann.open_tab("/next-run")
    expect stats(tab) == ["Capacity 400M", "Drafted 400M", "Left for later 70M"]
    expect rows(tab, "Queue") == [
      "P1 Cave bear Yours | 1. Requested Mar 1, 2027 | 100M | 100M",
      "P2 Another project | 2. Requested Mar 2, 2027 | 340M | Only 300M",
      "P1 Cave bear Yours | 3. Requested Mar 3, 2027 | 30M | Doesn't fit",
    ]
    expect widths(tab, ".flow-cell > span") == [25, 75]
    expect tab.texts(css(".legend li")) == ["Shortfalls 0", "Requests 400M", "Spare 0", "Yours"]
    tab.hover(css(".flow-cell > .mine"))
    wait(1s)
    expect tab.texts(css("[role=tooltip]")) == ["P1: 100,000,000 reads"]
    expect not tab.received_text().contains("Mammoth")
  })
}

test "a technician tries another size of run" with scenarios, test_tabs {
  play(() => {
    tab = signed_in("admin").open_tab("/next-run")
    expect tab.is_visible("Nobody is waiting for reads.")
    _ = add_project(joined("ann"), "Cave bear", 100 * million)
    tab.type("Reads that this run should give", "1B")
    expect stats(tab) == ["Capacity 1B", "Drafted 100M", "Left for later 0"]
    expect rows(tab, "Queue") == ["P1 Cave bear ann | 1. Requested Mar 1, 2027 | 100M | 100M"]
    expect tab.texts(css(".legend li")) == ["Shortfalls 0", "Requests 100M", "Spare 900M"]
  })
}

test "a request is locked once it's placed, and those that didn't fit aren't"
    with scenarios, test_tabs {
  play(() => {
    ann = joined("ann")
    (bear, wolf) = (add_project(ann, "Cave bear", 90 * million), add_project(ann, "Wolf", 9))
    editor = ann.open_tab("/projects/{bear}")
    editor.click("Change request")
    editor.type("New total", "60M")

    office = signed_in("admin").open_tab("/next-run")
    office.type("Reads that this run should give", "50M")
    office.click("Place this run")
    expect office.has_text(css("dialog"), "1 project will get 50,000,000 of the run's 50,000,000")
    office.click("Place run 1")

    editor.click("Save")
    expect editor.is_visible("This request has been placed in a run, so it can't go below 90M.")
    expect not editor.is_visible("Withdraw")
    expect editor.texts(css(".legend li")) == ["On the machine 50M", "Waiting 40M"]
    expect ann.send(Server.projects.withdraw(seen_request(ann, bear))) fails e
      and e.message.contains("can't be withdrawn")
    resize_to(ann, bear, 91 * million)
    resize_to(ann, wolf, 8)
  })
}

test "a run isn't placed by a researcher, for nobody, from an old draft, or beside another"
    with scenarios {
  play(() => {
    (ann, admin) = (joined("ann"), signed_in("admin"))
    expect place_run(admin, 100) fails e and e.message == "Nobody is waiting for reads."
    bear = add_project(ann, "Cave bear", 500)
    expect place_run(ann, 100) fails e and e.kind is :forbidden

    stale = seen_plan(admin, 100)
    resize_to(ann, bear, 60)
    expect admin.send(Server.next_run.place(stale, "")) fails e
      and e.message.contains("The queue has changed")
    expect place_run(admin, 50) == 1
    expect place_run(admin, 50) fails e and e.message.contains("Run 1 is on the machine")
  })
}

test "the first screen says what the sequencer is doing, and which projects are next"
    with scenarios, test_tabs {
  play(() => {
    Cast { ann, bo, admin } = empty_lab()
    expect ann.open_tab("/").count(css(".banner")) == 0
    bear = add_project(ann, "Cave bear", 100 * million)
    _ = add_project(bo, "Mammoth", 250 * million)
    resize_to(ann, bear, 190 * million)
    _ = add_project(ann, "Wolf", 20 * million)

    tab = ann.open_tab("/")
    expect tab.has_text(css(".banner"), "400M of its 400M reads go to 2 projects.")
    expect tab.texts(css(".outlook"))
      == ["Not in run 1: 440M reads are ahead of it", "150M drafted for run 1"]

    _ = place_run(admin, 400 * million)
    tab.reload()
    expect tab.is_visible("Run 1 is on the machine") and not tab.is_visible("Record results")
    tab.visit("/projects/{bear}")
    expect tab.texts(css(".outlook")) == ["40M drafted for run 2"]
    office = admin.open_tab("/")
    office.click("Record results")
    expect office.address() == "/runs/1/results"
  })
}

test "the next run is taken to be as large as the last, and a card counts every outstanding read"
    with scenarios, test_tabs {
  play(() => {
    (ann, admin) = (joined("ann"), signed_in("admin"))
    _ = add_project(ann, "Cave bear", 100 * million)
    record_run(admin, place_run(admin, 20 * million), 100, [20 * million])
    record_run(admin, place_run(admin, 70 * million), 100, [55 * million])
    tab = ann.open_tab("/")
    expect tab.has_text(css(".banner"), "25M of its 70M reads go to 1 project.")
    expect tab.is_visible("25M outstanding of 100M requested")
    expect tab.texts(css(".legend li")) == ["Delivered 75M", "Short 15M", "Waiting 10M"]
    expect widths(tab, ".project .bar > span") == [75, 15, 10]
  })
}

// The store's clock stands still through a step back of up to a minute, and follows a larger one.
test "a request or a raise doesn't jump the queue when the server's clock is set back"
    with scenarios {
  play(() => {
    (ann, bo) = (joined("ann"), joined("bo"))
    bear = add_project(ann, "Cave bear", 50)
    move_clock(each(-30s, -1h))
    _ = add_project(bo, "Mammoth", 60)
    wait(5s)
    resize_to(ann, bear, 120)
    expect drafted(ann, 200) == ["P1 50", "P2 60", "P1 70"]
  })
}

test "a run isn't placed at the usual size when the size that was typed can't be read"
    with scenarios, test_tabs {
  play(() => {
    _ = add_project(joined("ann"), "Cave bear", 1_000 * million)
    tab = signed_in("admin").open_tab("/next-run")
    tab.type("Reads that this run should give", "1,2B")
    expect tab.is_disabled("Place this run")
    expect tab.is_visible("Enter a number of reads, such as 25M or 12,500,000.")

    tab.type("Reads that this run should give", "1.2B")
    tab.click("Place this run")
    expect tab.has_text(css("dialog"), "of the run's 1,200,000,000 reads")
  })
}

test "whatever size is typed, a run can be placed at that size and no other" (
  choices: [(u8, u8); 8],
) with scenarios, test_tabs {
  set_time_limit(2m)
  numbers: [Str] = ["", "0", "7", "1.5", "1,5", "1.500", "1,500", "-2", "2000", "four"]
  units: [Str] = ["", " ", "k", "M", "B", "G", " million"]
  play(() => {
    _ = add_project(joined("ann"), "Cave bear", 1_000 * million)
    tab = signed_in("admin").open_tab("/next-run")
    for (number, unit) in choices {
      typed = "{numbers[Int(number) % numbers.size]}{units[Int(unit) % units.size]}"
      tab.type("Reads that this run should give", typed)
      size = if typed.is_blank() { 400 * million } else { reads.parse(typed) else 0 }
      expect tab.is_disabled("Place this run") == (size == 0)
      expect size == 0 or tab.texts(css(".stats dd"))[1] == "{size.with_commas()} reads"
    }
  })
}

const no_settings: List<Text> = ["Controls none", "Smallest share none", "Fair share none"]

test "a setting that's out of its limits or can't be read is refused on the screen, by name"
    with scenarios, test_tabs {
  play(() => {
    _ = add_project(joined("ann"), "Cave bear", 100 * million)
    tab = signed_in("admin").open_tab("/next-run")
    expect settings_on(tab) == no_settings
    tab.type("Reads that this run should give", "50M")
    for (controls, smallest, fair, message) in [
      ("50M", "", "", "Controls must be less than the capacity, which is 50,000,000."),
      (
        "2M",
        "49M",
        "",
        "The smallest share can't exceed the room for projects, which is 48,000,000.",
      ),
      ("", "1M", "500k", "The fair share must be at least the smallest share, which is 1,000,000."),
      ("", "", "0", "The fair share must be at least one read."),
      ("1,5M", "", "", "For controls, enter a number of reads, such as 2M or 500,000, or none."),
      (
        "",
        "-1",
        "",
        "For the smallest share, enter a number of reads, such as 2M or 500,000, or none.",
      ),
      (
        "",
        "",
        "no",
        "For the fair share, enter a number of reads, such as 2M or 500,000, or none.",
      ),
      ("2M", "48M", "48,000,000", ""),
    ] {
      tab.type("Controls", controls)
      tab.type("Smallest share", smallest)
      tab.type("Fair share", fair)
      expect tab.texts(css("main .alert")).join("") == message
      expect tab.is_disabled("Place this run") == (message != "")
    }

    expect stats(tab) == ["Capacity 50M", "Drafted 48M", "Left for later 52M"]
    tab.click("Place this run")
    tab.click("Place run 1")
    tab.click("Take back")
    tab.click("Take it back")
    expect settings_on(tab) == no_settings
  })
}

test "a draft starts with the latest run's settings, and each can be set to none"
    with scenarios, test_tabs {
  play(() => {
    (ann, admin) = (joined("ann"), signed_in("admin"))
    _ = add_project(ann, "Cave bear", 1_000)
    all = Choices { controls: :reads(2), smallest_share: :reads(5), fair_share: :reads(20) }
    record_run(admin, place_run(admin, 50, all), 100, [48])
    latest: List<Text> = ["Controls 2", "Smallest share 5", "Fair share 20"]
    visitor = ann.open_tab("/next-run")
    expect settings_on(visitor) == latest and visitor.count(css("main input")) == 0

    tab = admin.open_tab("/next-run")
    for index, label in ["Controls", "Smallest share", "Fair share"] {
      expect tab.attribute(label, "placeholder") == ["2", "5", "20"][index]
      tab.type(label, " None")
      expect settings_on(tab) == no_settings[..=index] + latest[index + 1..]
    }

    tab.click("Place this run")
    tab.click("Place run 2")
    visitor.reload()
    expect settings_on(visitor) == no_settings
  })
}

test "a smaller capacity is refused if the latest run's settings don't fit in it"
    with scenarios, test_tabs {
  play(() => {
    admin = signed_in("admin")
    _ = add_project(joined("ann"), "Cave bear", 1_000)
    record_run(admin, place_run(admin, 50, Choices { controls: :reads(10) }), 100, [40])
    tab = admin.open_tab("/next-run")
    tab.type("Reads that this run should give", "10")
    expect tab.is_visible("Controls must be less than the capacity, which is 10.")
    expect tab.is_disabled("Place this run")
    expect stats(tab) == ["Capacity 10", "Drafted 0", "Left for later 960"]
  })
}
