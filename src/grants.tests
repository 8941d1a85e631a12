import test_tabs { css }
import server/scenarios { TestClient }
import ./bills { grants_of, lab_with_two_grants }
import ./main { play, rows }
import ./results { amounts }
import ./projects

// What the viewer's screen has for a bill.
pub fn seen_bill(viewer: TestClient, project: Int, run: Int) -> Seen<MadeOut> {
  bills = viewer.send(Server.bills.of_project(project))
  bill = bills.first_where(it => it.run == run) else panic("there's no such bill")
  Seen.of(MadeOut { project, run, grant: bill.grant })
}

test "only a technician moves a bill, and only as their screen showed it" with scenarios {
  play(() => {
    (ann, bo, admin) = lab_with_two_grants()
    for run in 1..=2 {
      for researcher in [copy ann, copy bo] {
        expect researcher.send(
          Server.grants.move_bill(seen_bill(ann, 1, run), "Mine", "Why not")
        ) fails e and e.kind is :forbidden
      }
    }

    (seen, amounts_before) = (seen_bill(admin, 1, 1), amounts(admin))
    expect admin.send(Server.grants.move_bill(seen, "ERC-1", "No change")) fails e
      and e.message == "It's already on that grant."
    admin.send(Server.grants.move_bill(seen, "Leakey", "ERC-1 had ended"))
    expect admin.send(Server.grants.move_bill(seen, "DFG-2", "Too late")) fails e
      and e.message.contains("has just moved")
    expect grants_of(ann) == ["Leakey", "DFG-2"] and amounts(admin) == amounts_before
    expect ann.send(Server.projects.one(1)).details.grant == ""

    unbilled = Seen.of(MadeOut { project: 1, run: 3, grant: "" })
    expect admin.send(Server.grants.move_bill(unbilled, "DFG-2", "Early")) fails e
      and e.kind is :not_found
  })
}

test "a technician moves a bill, and just those who may see it are shown the move"
    with scenarios, test_tabs {
  play(() => {
    (ann, bo, admin) = lab_with_two_grants()
    office = admin.open_tab("/bills")
    office.click("Move P1's bill for run 1")
    office.type("New grant (blank for none)", "DFG-2")
    office.click("Move it")
    expect grants_of(ann) == ["ERC-1", "DFG-2"]
    office.type("Why?", "ERC-1 had ended")
    office.click("Move it")

    tab = ann.open_tab("/bills")
    expect rows(tab, "Bills")[1]
      == "P1 Cave bear | DFG-2 | Run 1 | Mar 1, 2027 | 12M | 12M | €240.00"
    expect not tab.is_visible("Move P1's bill for run 1")
    for screen in [office, tab, ann.open_tab("/projects/1")] {
      expect screen.texts(css(".moves :is(strong, p, small)"))
        == ["ERC-1 had ended", "P1's bill for run 1: ERC-1 → DFG-2", "Admin, Mar 1, 2027"]
    }

    other = bo.open_tab("/bills")
    for address in ["/bills", "/runs/1", "/projects/2", "/projects/1"] {
      other.visit(address)
      expect other.count(css(".corrections")) == 0
      expect not other.received_text().contains("ERC-1")
        and not other.received_text().contains("DFG")
    }
  })
}
