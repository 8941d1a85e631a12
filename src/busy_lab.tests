// A lab with realistic work in it. To look at the screens, call `busy_lab` in `stet eval`.
import test_tabs { css }
import server/scenarios { TestClient, wait }
import ../share/money { Cost }
import ../share/reads { Reads }
import ./helpers/accounts { joined }
import ./helpers/lab_calls { million, record_run, resize_to, seen_plan }
import ./main { play }
import ./next_run
import ./projects { Details }

fn ask(researcher: TestClient, name: Str, grant: Str, millions: Int, note: Str = "") {
  _ = researcher.send(Server.projects.add(millions * million, Details { name, grant, note }))
  wait(7h)
}

// Each project gets the next of `thousandths` of what was planned for it.
fn sequence(technician: TestClient, flow_cell: Str, cost: Cost, thousandths: [Int]) {
  plan = seen_plan(technician, 400 * million)
  run = technician.send(Server.next_run.place(plan, flow_cell))
  wait(30h)
  var received = List<Reads>()
  for i, share in plan.value.shares {
    received.push(share.reads / 1_000 * thousandths[i] + 137 * i)
  }

  record_run(technician, run, cost, received, unassigned: 14_208_551)
}

// Returns Ines, who is a researcher, and Tomás, who is the technician.
pub fn busy_lab() -> (TestClient, TestClient) {
  ines = joined("ines", full_name: "Ines Varga")
  kofi = joined("kofi", full_name: "Kofi Mensah")
  mei = joined("mei", full_name: "Mei-Ling Sørensen")
  tomas = joined("tomas", :technician, full_name: "Tomás Ribeiro")
  ask(
    ines,
    "Vindija cave bear petrous",
    "ERC 101054",
    120,
    "Double-stranded, half-UDG.\nIndexes 41 to 48.",
  )
  ask(kofi, "Bronze Age dental calculus", "DFG 4471", 80)
  ask(mei, "Yamal mammoth hair", "Wellcome 2209", 150)
  ask(ines, "Denisova sediment screening", "ERC 101054", 25)
  ask(kofi, "Justinianic plague capture", "DFG 4471", 90)
  sequence(tomas, "HVK7TBGXN", 1_840, [781, 1_124, 862, 1_310, 905])
  ask(mei, "Neolithic barley from the lake dwellings of the Alpine foreland", "Wellcome 2209", 140)
  ask(ines, "Late Pleistocene wolves", "Leakey 88", 110)
  sequence(tomas, "H3M2YBGXT", 1_840, [644, 1_092, 1_011, 932, 1_060])
  resize_to(ines, 4, 200 * million)
  ask(kofi, "Viking Age cod", "", 160)
  ask(ines, "Iberian lynx museum skins", "Leakey 88", 60)
  ask(mei, "Andean potato starch", "Wellcome 2209", 45)
  (ines, tomas)
}

const screens: List<Text> = ["/", "/projects/1", "/next-run", "/runs", "/runs/2", "/bills"]

test "no screen is wider than a phone" with scenarios, test_tabs {
  set_time_limit(2m)
  play(() => {
    (ines, tomas) = busy_lab()
    for person in [ines, tomas] {
      tab = person.open_tab("/")
      tab.resize(375, 800)
      for address in screens {
        tab.visit(address)
        expect not tab.overflows_horizontally(css("html"))
      }
    }

    form = tomas.open_tab("/runs/1/results")
    form.resize(375, 800)
    expect not form.overflows_horizontally(css("html"))
  })
}

// The picture of the draft is left out, since it only repeats the queue's table.
test "on every screen, the keyboard can reach whatever has a tooltip" with scenarios, test_tabs {
  set_time_limit(2m)
  play(() => {
    (ines, tomas) = busy_lab()
    for person in [ines, tomas] {
      tab = person.open_tab("/")
      for address in screens + ["/runs/1/results"] {
        tab.visit(address)
        expect tab.texts(css("[data-tip]:not([tabindex=\"0\"], a, button, .flow-cell *)")) == []
      }
    }
  })
}

test "in every table, nothing comes between the pointer and a tooltip" with scenarios, test_tabs {
  set_time_limit(2m)
  play(() => {
    (_, tomas) = busy_lab()
    tab = tomas.open_tab("/")
    tab.resize(1200, 1200)
    for address in screens {
      tab.visit(address)
      expect tab.bounding_box(css("table")).width > 0.0  // so that it runs in Chromium
      row = "tbody tr:nth-child(1 of :has([data-tip]))"
      expect tab.count(css(row)) == 1
      for column in 1..=tab.count(css("thead th")) {
        count = css("{row} > :nth-child({column}) [data-tip]")
        if tab.count(count) == 0 { continue }
        tab.hover(count)
        wait(1s)
        expect tab.texts(css("[role=tooltip]")) == [tab.attribute(count, "data-tip") else ""]
        tab.press("escape")
      }
    }
  })
}

test "a card's link doesn't keep the pointer from a tooltip" with scenarios, test_tabs {
  set_time_limit(2m)
  play(() => {
    (ines, _) = busy_lab()
    tab = ines.open_tab("/")
    count = css(".project:last-child strong [data-tip]")
    expect tab.bounding_box(count).width > 0.0  // so that it runs in Chromium
    tab.hover(count)
    wait(1s)
    expect tab.texts(css("[role=tooltip]")) == ["9,355,680 reads"]
  })
}
