// Correcting a count once its project is in a later run.
import test_tabs { css }
import server/scenarios { TestClient }
import ../share/billing { Figures }
import ./helpers/accounts { joined, signed_in }
import ./helpers/lab_calls {
  add_project, amounts, correct_run, million, place_run, queue_of, record_run, resize_to,
}
import ./helpers/labs { Cast, record_second_run, second_run_placed }
import ./helpers/screens { rows, stats }
import ./main { play }
import ./projects
import ./runs

// What the lab pays for each recorded run, and how many corrections that lists, oldest first.
fn lab_parts(viewer: TestClient) -> List<Text> {
  viewer.send(Server.runs.list()).reversed().filter_map(run => {
    corrections = viewer.send(Server.runs.one(run.number)).corrections
    "{try run.totals?.lab_pays} after {corrections.size}"
  })
}

// Corrects P1's 12M in run 1 to 2M, and back again.
pub fn check_correcting_and_back(technician: TestClient) {
  (first_bills, first_queue) = (amounts(technician), queue_of(technician))
  expect first_bills == ["P1 160.00", "P2 800.00", "P1 240.00", "P2 760.00"]
  correct_run(technician, 1, Figures { cost: 1_000, received: [2 * million, 38 * million] })
  expect amounts(technician) == ["P1 200.00", "P2 800.00", "P1 50.00", "P2 950.00"]
  expect lab_parts(technician) == ["0.00 after 1", "0.00 after 1"]
  expect queue_of(technician)
    == ["P1 8M short from run 1", "P2 2M short from run 2", "P2 20M requested"]

  correct_run(technician, 1, Figures { cost: 1_000, received: [12 * million, 38 * million] })
  expect (amounts(technician), queue_of(technician)) == (first_bills, first_queue)
  expect lab_parts(technician) == ["0.00 after 2", "40.00 after 2"]
}

test "a count is corrected after the next run, and corrected back" with scenarios {
  play(() => {
    admin = second_run_placed().admin
    record_second_run(admin)
    check_correcting_and_back(admin)
  })
}

test "a later bill goes by the request when it was recorded, and not by a raise since"
    with scenarios {
  play(() => {
    Cast { ann, admin, .. } = second_run_placed()
    record_second_run(admin)
    resize_to(ann, 1, 40 * million)
    correct_run(admin, 1, Figures { cost: 1_000, received: [22 * million, 38 * million] })
    expect amounts(admin) == ["P1 0.00", "P2 800.00", "P1 333.33", "P2 633.33"]
    expect lab_parts(admin) == ["33.34 after 1", "200.00 after 1"]
    expect queue_of(ann) == ["P2 2M short from run 2", "P2 20M requested", "P1 8M requested"]
  })
}

test "the run on the machine keeps its plan, even for more than is now outstanding"
    with scenarios, test_tabs {
  play(() => {
    Cast { ann, admin, .. } = second_run_placed()
    correct_run(admin, 1, Figures { cost: 1_000, received: [18 * million, 38 * million] })
    expect amounts(admin) == ["P1 321.42", "P2 678.57"]
    expect ann.send(Server.runs.one(2)).shares.map(it => it.planned) == [8 * million, 42 * million]
    expect queue_of(ann) == ["P2 20M requested"]
    tab = ann.open_tab("/projects/1")
    expect stats(tab)[2] == "Outstanding 2M"
    expect tab.texts(css(".legend li")) == ["Delivered 18M", "On the machine 2M"]

    record_second_run(admin)
    expect amounts(admin)[..2] == ["P1 40.00", "P2 800.00"]
    expect lab_parts(admin) == ["0.01 after 1", "160.00 after 0"]
  })
}

test "a later run says who corrected which count, when and why" with scenarios, test_tabs {
  play(() => {
    Cast { bo, admin, .. } = second_run_placed()
    record_second_run(admin)
    office = admin.open_tab("/runs/1/results")
    office.type("Reads for P1", "2M")
    office.type("What was wrong?", "I typed 12M for 2M")
    office.click("Save the correction")
    expect bo.open_tab("/runs/2").texts(css(".corrections :is(strong, p, small)")) == [
      "I typed 12M for 2M",
      "P1's bill was worked out again, since its count in run 1 was corrected.",
      "Admin, Mar 1, 2027",
    ]
  })
}

test "one correction of two counts is listed once in each run, with a line for each later bill"
    with scenarios, test_tabs {
  play(() => {
    (ann, admin) = (joined("ann"), signed_in("admin"))
    _ = (add_project(ann, "Cave bear", 30 * million), add_project(ann, "Wolf", 30 * million))
    record_run(admin, place_run(admin, 60 * million), 600, [20 * million, 20 * million])
    record_run(admin, place_run(admin, 20 * million), 200, [10 * million, 10 * million])
    correct_run(admin, 1, Figures { cost: 600, received: [25 * million, 35 * million] })
    expect amounts(admin) == ["P1 50.00", "P2 0.00", "P1 250.00", "P2 300.00"]
    expect lab_parts(admin) == ["50.00 after 1", "150.00 after 1"]
    expect admin.open_tab("/runs/2").texts(css(".corrections p")) == [
      "P1's bill was worked out again, since its count in run 1 was corrected.",
      "P2's bill was worked out again, since its count in run 1 was corrected.",
    ]
    expect queue_of(admin) == []
  })
}

test "a plan leaves nobody short of reads that they hadn't requested by then"
    with scenarios, test_tabs {
  play(() => {
    Cast { ann, bo, admin } = second_run_placed()
    record_run(admin, 2, 1_000, [million, 40 * million])
    resize_to(ann, 1, 40 * million)
    correct_run(admin, 1, Figures { cost: 1_000, received: [17 * million, 38 * million] })
    expect queue_of(ann) == [
      "P1 2M short from run 1",
      "P2 2M short from run 2",
      "P2 20M requested",
      "P1 20M requested",
    ]
    for viewer in [ann, bo] {
      expect rows(viewer.open_tab("/runs/2"), "Shares")[0].contains("| 8M | 1M | 2M short |")
    }
  })
}

test "a project that turns out to need none of its plan is still sequenced, for free"
    with scenarios, test_tabs {
  play(() => {
    Cast { ann, admin, .. } = second_run_placed()
    correct_run(admin, 1, Figures { cost: 1_000, received: [20 * million, 38 * million] })
    summary = ann.send(Server.projects.one(1)).summary
    expect summary.status is :sequencing and summary.progress.outstanding == 0

    record_run(admin, 2, 1_000, [5 * million, 45 * million])
    expect rows(ann.open_tab("/projects/1"), "Runs so far")[1]
      == "Run 2 Mar 1, 2027 | 8M | 5M | 5M free extra | 0 | €0.00"
    expect queue_of(ann) == ["P2 17M requested"]
  })
}
