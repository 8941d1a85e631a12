// A lab with more projects than fit on a page of any table.
import test_tabs { BrowserTab, css }
import server/scenarios { TestClient }
import ./account { joined, signed_in }
import ./bills
import ./main { play, rows }
import ./next_run { million, place_run }
import ./projects { add_project }
import ./results { record_run }

// Ann has 120 projects of 1M. Returns her and the admin.
fn large_lab() -> (TestClient, TestClient) {
  ann = joined("ann")
  for _ in 0..120 { _ = add_project(ann, "Well", million) }
  (ann, signed_in("admin"))
}

fn all_codes() -> List<Text> { List.filled_by(120, i => "P{i + 1}") }

// The code in each row of a table, from its first page to its last.
fn codes_in(tab: BrowserTab, label: Str) -> List<Text> {
  var codes = List<Text>()
  loop {
    codes.append(tab.texts(css("table[aria-label=\"{label}\"] tbody .code")))
    if not tab.is_visible("Next page") or tab.is_disabled("Next page") { return codes }
    tab.click("Next page")
  }
}

test "a researcher's list and a technician's have all of 120 projects" with scenarios, test_tabs {
  set_time_limit(2m)
  play(() => {
    (ann, admin) = large_lab()
    expect ann.open_tab("/").texts(css(".project .code")) == all_codes().reversed()
    expect codes_in(admin.open_tab("/"), "Projects") == all_codes().reversed()
  })
}

test "every row of a long table can be reached" with scenarios, test_tabs {
  set_time_limit(2m)
  play(() => {
    admin = large_lab().1
    tab = admin.open_tab("/next-run")
    expect codes_in(tab, "Queue") == all_codes()

    _ = place_run(admin, 120 * million)
    for (address, label) in [("/runs/1", "Shares"), ("/runs/1/results", "Counts")] {
      tab.visit(address)
      expect codes_in(tab, label) == all_codes()
    }

    record_run(admin, 1, 1_200, List.filled(120, million))
    for (address, label) in [("/runs/1", "Shares"), ("/bills", "Bills")] {
      tab.visit(address)
      expect codes_in(tab, label) == all_codes()
    }
  })
}
