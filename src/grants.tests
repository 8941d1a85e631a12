import test_tabs { css }
import server/scenarios { TestClient, wait }
import ./bills
import ./helpers/accounts { joined, signed_in }
import ./helpers/lab_calls {
  add_project, amounts, grants_of, million, place_run, record_run, seen_bill,
}
import ./helpers/labs { Cast, lab_with_two_grants }
import ./helpers/screens { rows, stats }
import ./main { play }
import ./projects { Details }

test "only a technician moves a bill, and only as their screen showed it" with scenarios {
  play(() => {
    Cast { ann, bo, admin } = lab_with_two_grants()
    for run in 1..=2 {
      for researcher in [copy ann, copy bo] {
        expect researcher.send(
          Server.grants.move_bill(seen_bill(ann, 1, run), "Mine", "Why not")
        ) fails e and e.kind is :forbidden
      }
    }

    (seen, amounts_before) = (seen_bill(admin, 1, 1), amounts(admin))
    expect admin.send(Server.grants.move_bill(seen, "ERC-1", "No change")) fails e
      and e.message == "It's already on that grant."
    admin.send(Server.grants.move_bill(seen, "Leakey", "ERC-1 had ended"))
    expect admin.send(Server.grants.move_bill(seen, "DFG-2", "Too late")) fails e
      and e.message.contains("has just moved")
    expect grants_of(ann) == ["Leakey", "DFG-2"] and amounts(admin) == amounts_before
    expect ann.send(Server.projects.one(1)).details.grant == ""

    unbilled = Seen.of(MadeOut { project: 1, run: 3, grant: "" })
    expect admin.send(Server.grants.move_bill(unbilled, "DFG-2", "Early")) fails e
      and e.kind is :not_found
  })
}

test "a technician moves a bill, and just those who may see it are shown the move"
    with scenarios, test_tabs {
  play(() => {
    Cast { ann, bo, admin } = lab_with_two_grants()
    office = admin.open_tab("/bills")
    office.click("Move P1's bill for run 1")
    office.type("New grant (blank for none)", "DFG-2")
    office.click("Move it")
    expect grants_of(ann) == ["ERC-1", "DFG-2"]
    office.type("Why?", "ERC-1 had ended")
    office.click("Move it")

    tab = ann.open_tab("/bills")
    expect rows(tab, "Bills")[1]
      == "P1 Cave bear | DFG-2 | Run 1 | Mar 1, 2027 | 12M | 12M | €240.00"
    expect not tab.is_visible("Move P1's bill for run 1")
    for screen in [office, tab, ann.open_tab("/projects/1")] {
      expect screen.texts(css(".moves :is(strong, p, small)"))
        == ["ERC-1 had ended", "P1's bill for run 1: ERC-1 → DFG-2", "Admin, Mar 1, 2027"]
    }

    other = bo.open_tab("/bills")
    for address in ["/bills", "/runs/1", "/projects/2", "/projects/1"] {
      other.visit(address)
      expect other.count(css(".corrections")) == 0
      expect not other.received_text().contains("ERC-1")
        and not other.received_text().contains("DFG")
    }
  })
}

test "a bill is moved to no grant and then to another, and both moves are listed"
    with scenarios, test_tabs {
  play(() => {
    (ann, admin) = (joined("ann"), signed_in("admin"))
    _ = ann.send(Server.projects.add(30 * million, Details { name: "Cave bear", grant: "ERC-1" }))
    record_run(admin, place_run(admin, 30 * million), 300, [30 * million])
    office = admin.open_tab("/bills")
    office.click("Move P1's bill for run 1")
    expect office.is_focused("New grant (blank for none)")
    office.type("Why?", "ERC-1 had ended")
    office.click("Move it")

    office.click("Move P1's bill for run 1")
    office.type("New grant (blank for none)", " ")
    office.type("Why?", "DFG-2 has begun")
    office.click("Move it")
    expect office.is_visible("It's already on that grant.")
    office.type("New grant (blank for none)", "DFG-2")
    office.click("Move it")

    tab = ann.open_tab("/projects/1")
    expect tab.texts(css(".moves :is(strong, p)")) == [
      "ERC-1 had ended",
      "P1's bill for run 1: ERC-1 → no grant",
      "DFG-2 has begun",
      "P1's bill for run 1: no grant → DFG-2",
    ]
    expect amounts(ann) == ["P1 300.00"] and tab.is_visible("ann · Grant: ERC-1")
  })
}

const pasted_grants = ["DFG 4471", "DFG 4471 ", " DFG  4471", "dfg 4471", " "]

// A project with each of those grants has a bill of €300 from run 1.
pub fn check_pasted_grants(admin: TestClient) {
  grants: List<Text> = ["DFG 4471", "DFG 4471", "DFG 4471", "dfg 4471", ""]
  tab = admin.open_tab("/bills")
  tab.click("Filter by Grant")
  expect tab.texts(css("label:has(input[type=checkbox])")).sorted() == ["DFG 4471 3", "dfg 4471 1"]
  tab.click("DFG 4471")
  expect rows(tab, "Bills").size == 3 and stats(tab)[2] == "Total €900.00"
  tab.press("escape")
  tab.click("Download")
  expect tab.downloads()[0].text().lines()[1..].map(line => Text(line))
    == List.filled_by(3, i => "1,2027-03-01,P{i + 1},Bones,ann,DFG 4471,10000000,10000000,300.00")

  tab.click("Move P1's bill for run 1")
  tab.type("New grant (blank for none)", "DFG 4471 ")
  tab.type("Why?", "It was split")
  tab.click("Move it")
  expect tab.is_visible("It's already on that grant.")
  expect admin.send(Server.bills.list()).map(it => (copy it.grant, it.moves.size))
    == grants.map(grant => (copy grant, 0))
  expect admin.send(Server.projects.list()).reversed().map(it => copy it.grant) == grants
}

fn lab_with_pasted_grants() -> TestClient {
  (ann, admin) = (joined("ann"), signed_in("admin"))
  for grant in pasted_grants {
    _ = ann.send(Server.projects.add(10 * million, Details { name: "Bones", grant }))
  }

  record_run(admin, place_run(admin, 50 * million), 1_500, List.filled(5, 10 * million))
  admin
}

test "grants that differ only in white space are one grant, with one total"
    with scenarios, test_tabs {
  set_time_limit(2m)
  play(() => check_pasted_grants(lab_with_pasted_grants()))
}

test "a search for a pasted grant finds its bills" with scenarios, test_tabs {
  play(() => {
    tab = lab_with_pasted_grants().open_tab("/bills")
    tab.type("Search", " DFG\u{a0}\t4471\u{a0}")
    wait(1s)

    // A search ignores capitals.
    expect stats(tab)[2] == "Total €1,200.00"
  })
}

test "the white space that doesn't count is no part of a grant's 60 characters"
    with scenarios, test_tabs {
  play(() => {
    (ann, longest) = (joined("ann"), "DFG {"4".repeat(56)}")
    tab = ann.open_tab("/projects/{add_project(ann, "Cave bear", 50)}")
    tab.click("Edit details")
    tab.type("Grant to bill (optional)", "{longest}1")
    tab.click("Save")
    expect tab.is_visible("Keep the grant to 60 characters.")
    tab.type("Grant to bill (optional)", " {longest.replace(" ", "\u{a0} ")} ")
    tab.click("Save")
    expect ann.send(Server.projects.one(1)).details.grant == longest
    tab.click("Edit details")
    expect tab.value("Grant to bill (optional)") == longest
  })
}
