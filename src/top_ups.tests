// Controls, the smallest share and the top-ups that reach it.
import calls { Seen }
import test_tabs { css }
import server/scenarios { TestClient, kill, start }
import ../share/billing { Figures }
import ./helpers/accounts { joined, signed_in }
import ./helpers/lab_calls {
  add_project, amounts, correct_run, drafted, million, place_run, pool_of, queue_of, record_run,
  resize_to, seen_plan,
}
import ./helpers/labs { Cast, empty_lab }
import ./helpers/screens { rows, settings_on, stats, widths }
import ./main { play }
import ./next_run { Choices, Plan }
import ./pool { Settings }
import ./projects
import ./runs

const smallest_1m = Choices { smallest_share: :reads(million) }
const mixable = Choices { ..smallest_1m, controls: :reads(2 * million) }

// Ann's P1 requests 20M and Bo's P2 100M, and run 1 leaves P1 100k short.
fn lab_with_a_small_shortfall() -> Cast {
  Cast { ann, bo, admin } = empty_lab()
  _ = (add_project(ann, "Cave bear", 20 * million), add_project(bo, "Mammoth", 100 * million))
  record_run(admin, place_run(admin, 50 * million), 1_000, [19_900_000, 30_100_000])
  Cast { ann, bo, admin }
}

fn lab_pays(viewer: TestClient, run: Int) -> Text {
  totals = viewer.send(Server.runs.one(run)).summary.totals else panic("that run is recorded")
  "{totals.lab_pays}"
}

test "a small shortfall is topped up for free, and the next draft starts with the same settings"
    with scenarios {
  play(() => {
    Cast { bo, admin, .. } = lab_with_a_small_shortfall()
    expect pool_of(admin, 50 * million, mixable) == ["P1 100k + 900k", "P2 47M"]
    run = place_run(admin, 50 * million, mixable)
    record_run(admin, run, 1_000, [1_200_000, 46_800_000], unassigned: 2 * million)
    expect amounts(admin)[..2] == ["P1 2.00", "P2 936.00"] and lab_pays(admin, 2) == "62.00"
    expect queue_of(bo) == ["P2 200k short from run 2", "P2 22.9M requested"]

    kill()
    start([])
    expect bo.send(Server.next_run.draft(none)).plan.settings
      == Settings { controls: 2 * million, smallest_share: million }
  })
}

test "a top-up takes nothing out of the queue, and no correction makes it a shortfall"
    with scenarios {
  play(() => {
    Cast { ann, admin, .. } = lab_with_a_small_shortfall()
    resize_to(ann, 1, 30 * million)
    expect pool_of(admin, 50 * million, mixable) == ["P1 100k + 900k", "P2 47M"]
    run = place_run(admin, 50 * million, mixable)
    expect queue_of(ann) == ["P2 22.9M requested", "P1 10M requested"]

    record_run(admin, run, 1_000, [400_000, 47_600_000], unassigned: 2 * million)
    expect amounts(admin)[..2] == ["P1 8.00", "P2 952.00"] and lab_pays(admin, 2) == "40.00"
    expect queue_of(ann) == ["P2 22.3M requested", "P1 9.7M requested"]

    correct_run(admin, 2, Figures {
      cost: 1_000,
      received: [0, 47_600_000],
      unassigned: 2 * million,
    })

    expect queue_of(ann) == ["P1 100k short from run 1", "P2 22.3M requested", "P1 10M requested"]

    correct_run(admin, 1, Figures { cost: 1_000, received: [20 * million, 30_100_000] })
    expect queue_of(ann) == ["P1 100k short from run 2", "P2 22.3M requested", "P1 9.9M requested"]
    expect ann.send(Server.runs.one(2)).shares.map(share => share.top_up) == [900_000, 0]
  })
}

test "a project joins a run only if there's room for its smallest share" with scenarios {
  play(() => {
    (ann, admin) = (joined("ann"), signed_in("admin"))
    for total in [9_500_000, 5 * million, 100_000] { _ = add_project(ann, "Bones", total) }
    expect pool_of(admin, 10 * million, smallest_1m) == ["P1 9.5M"]
    expect pool_of(admin, 10_500_000, smallest_1m) == ["P1 9.5M", "P2 1M"]
    expect pool_of(admin, 15_400_000, smallest_1m) == ["P1 9.5M", "P2 5M"]
    expect pool_of(admin, 15_500_000, smallest_1m) == ["P1 9.5M", "P2 5M", "P3 100k + 900k"]

    _ = place_run(admin, 10 * million, smallest_1m)
    expect [1, 2, 3].map(it => ann.send(Server.projects.one(it)).was_placed) == [true, false, false]
  })
}

// P1 requests 300k, P2 9M, and then P1 is raised to 5M. Returns Ann, who has both.
fn lab_with_a_raise() -> TestClient {
  ann = joined("ann")
  _ = (add_project(ann, "Cave bear", 300_000), add_project(ann, "Wolf", 9 * million))
  resize_to(ann, 1, 5 * million)
  ann
}

test "a later line uses up its project's top-up, unless the draft has already stopped"
    with scenarios {
  play(() => {
    (_, admin) = (lab_with_a_raise(), signed_in("admin"))
    expect pool_of(admin, 9 * million, smallest_1m) == ["P1 300k + 700k", "P2 8M"]
    expect pool_of(admin, 10 * million, smallest_1m) == ["P1 1M", "P2 9M"]
    lines = admin.send(Server.next_run.draft(10 * million, smallest_1m)).lines
    expect lines.map(line => line.planned) == [300_000, 9 * million, 700_000]
  })
}

test "a direct call can't place a run with a setting that's refused, or with other top-ups"
    with scenarios {
  play(() => {
    (ann, admin) = (joined("ann"), signed_in("admin"))
    _ = add_project(ann, "Cave bear", 100 * million)
    plan = seen_plan(admin, 50 * million).value
    for (settings, name) in [
      (Settings { controls: 50 * million }, "Controls"),
      (Settings { controls: 2 * million, smallest_share: 49 * million }, "The smallest share"),
      (Settings { smallest_share: million, fair_share: 500_000 }, "The fair share"),
      (Settings { fair_share: 0 }, "The fair share"),
    ] {
      expect admin.send(Server.next_run.place(Seen.of(Plan { ..plan, settings }), "")) fails e
        and e.message.starts_with(name)
    }

    var forged = copy plan
    forged.shares[0].top_up = 1
    expect admin.send(Server.next_run.place(Seen.of(forged), "")) fails e
      and e.code == "changed_elsewhere"
    expect admin.send(Server.runs.list()).is_empty()
  })
}

test "settings at their limits are accepted, and go when their run is taken back" with scenarios {
  play(() => {
    (ann, admin) = (joined("ann"), signed_in("admin"))
    _ = add_project(ann, "Cave bear", 100 * million)
    most = Choices {
      ..mixable,
      smallest_share: :reads(48 * million),
      fair_share: :reads(48 * million),
    }

    run = admin.send(Server.runs.one(place_run(admin, 50 * million, most)))
    expect run.shares.map(share => share.planned) == [48 * million]
    expect drafted(ann, 50 * million) == ["P1 48000000"]

    admin.send(Server.runs.take_back(Seen.of(run.id)))
    expect ann.send(Server.next_run.draft(none)).plan.settings == Settings {}
  })
}

test "the draft shows controls, top-ups and spare room, and so does the last look at it"
    with scenarios, test_tabs {
  play(() => {
    (ann, admin) = (joined("ann"), signed_in("admin"))
    for total in [9_500_000, 200_000, 5 * million] { _ = add_project(ann, "Bones", total) }
    tab = admin.open_tab("/next-run")
    tab.type("Reads that this run should give", "13.3M")
    tab.type("Controls", "2M")
    tab.type("Smallest share", "1M")
    expect stats(tab) == ["Capacity 13.3M", "Drafted 9.7M", "Left for later 5M"]
    expect tab.texts(css(".legend li"))
      == ["Shortfalls 0", "Requests 9.7M", "Top-ups 800k", "Controls 2M", "Spare 800k"]
    expect widths(tab, ".flow-cell > span") == [71, 2, 6, 15]
    expect rows(tab, "Queue") == [
      "P1 Bones ann | 1. Requested Mar 1, 2027 | 9.5M | 9.5M | ",
      "P2 Bones ann | 2. Requested Mar 1, 2027 | 200k | 200k | 800k",
      "P3 Bones ann | 3. Requested Mar 1, 2027 | 5M | Doesn't fit | ",
    ]

    tab.click("Place this run")
    expect tab.has_text(css("dialog"), "2 projects will get 9,700,000 of the run's 13,300,000")
    expect tab.is_visible("Top-ups take another 800,000.")
    expect tab.texts(css("dialog .settings li"))
      == ["Controls 2M", "Smallest share 1M", "Fair share none"]
  })
}

test "a project with two lines has one top-up" with scenarios, test_tabs {
  play(() => {
    _ = lab_with_a_raise()
    tab = signed_in("admin").open_tab("/next-run")
    tab.type("Reads that this run should give", "20M")
    tab.type("Smallest share", "6M")
    expect rows(tab, "Queue") == [
      "P1 Cave bear ann | 1. Requested Mar 1, 2027 | 300k | 300k | 1M",
      "P2 Wolf ann | 2. Requested Mar 1, 2027 | 9M | 9M | ",
      "P1 Cave bear ann | 3. Requested Mar 1, 2027 | 4.7M | 4.7M | ",
    ]
    expect tab.texts(css(".legend li"))
      == ["Shortfalls 0", "Requests 14M", "Top-ups 1M", "Spare 5M"]
  })
}

test "a run's screen and its pool sheet have its settings, its top-ups and its controls"
    with scenarios, test_tabs {
  play(() => {
    Cast { bo, admin, .. } = lab_with_a_small_shortfall()
    office = admin.open_tab("/runs/{place_run(admin, 50 * million, mixable)}")
    office.click("Pool sheet")
    expect office.downloads()[0].text().replace("\u{feff}", "").lines() == [
      "Code,Project,Researcher,Planned reads,Top-up,Share of the pool (%)",
      "P1,Cave bear,ann,100000,900000,2.000",
      "P2,Mammoth,bo,47000000,0,94.000",
      "Controls,,,2000000,0,4.000",
    ]

    tab = bo.open_tab("/runs/2")
    settings: List<Text> = ["Controls 2M", "Smallest share 1M", "Fair share none"]
    expect settings_on(tab) == settings
    expect stats(tab) == ["Capacity 50M", "Planned 47.1M", "Top-ups 900k"]
    expect rows(tab, "Shares")
      == ["P1 Another project | 100k | 900k | 2.0%", "P2 Mammoth Yours | 47M |  | 94.0%"]

    // P1 gets less than its plan and its top-up, but all of its plan.
    record_run(admin, 2, 1_000, [400_000, 46_800_000], unassigned: 2 * million)
    tab.reload()
    expect settings_on(tab) == settings
    expect rows(tab, "Shares") == [
      "P1 Another project | 100k | 900k | 400k | In full |  |  | ",
      "P2 Mammoth Yours | 47M |  | 46.8M | 200k short |  | 46.8M | €951.21",
    ]
  })
}

test "spare room isn't part of the pool, and controls of 0 have no row" with scenarios, test_tabs {
  play(() => {
    (ann, admin) = (joined("ann"), signed_in("admin"))
    _ = (add_project(ann, "Cave bear", 100_000), add_project(ann, "Wolf", 3 * million))
    run = place_run(admin, 50 * million, Choices { ..smallest_1m, controls: :reads(0) })
    tab = admin.open_tab("/runs/{run}")
    tab.click("Pool sheet")
    expect tab.downloads()[0].text().lines()[1..]
      == ["P1,Cave bear,ann,100000,900000,25.000", "P2,Wolf,ann,3000000,0,75.000"]
  })
}

test "the results form has top-ups apart, and a project is short only of its plan"
    with scenarios, test_tabs {
  play(() => {
    admin = lab_with_a_small_shortfall().admin
    tab = admin.open_tab("/runs/{place_run(admin, 50 * million, mixable)}/results")
    tab.type("Reads for P2", "47M")
    for (count, outcome) in [("40k", "60k short"), ("100k", "In full"), ("1M", "900k free extra")] {
      tab.type("Reads for P1", count)
      expect rows(tab, "Counts") == [
        "P1 Cave bear ann | 100k | 900k |  | {outcome} | ",
        "P2 Mammoth bo | 47M |  |  | In full | ",
      ]
    }
  })
}

test "a project's screen has its top-up in the draft, on the machine and in its runs so far"
    with scenarios, test_tabs {
  play(() => {
    Cast { ann, admin, .. } = lab_with_a_small_shortfall()
    _ = place_run(admin, 50 * million, mixable)
    tab = ann.open_tab("/projects/1")
    expect tab.texts(css(".legend li")) == ["Delivered 19.9M", "On the machine 100k"]
    expect tab.texts(css(".top-up"))
      == ["It also has a top-up of 900k on the machine, to reach that run's smallest share."]

    record_run(admin, 2, 1_000, [70_000, 47_930_000], unassigned: 2 * million)
    tab.reload()
    expect tab.count(css(".top-up")) == 0
    expect tab.texts(css(".outlook")) == ["30k drafted for run 3, with a top-up of 970k"]
    expect rows(tab, "Runs so far") == [
      "Run 1 Mar 1, 2027 | 20M |  | 19.9M | 100k short | 19.9M | €398.00",
      "Run 2 Mar 1, 2027 | 100k | 900k | 70k | 30k short | 70k | €1.40",
    ]
  })
}
