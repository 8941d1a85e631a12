// A lab with more projects than fit on a page of any table.
import test_tabs { BrowserTab, css }
import server/scenarios { TestClient }
import ./bills
import ./helpers/accounts { joined, signed_in }
import ./helpers/lab_calls { add_project, million, place_run, record_run }
import ./helpers/screens { read_report }
import ./main { play }

// Ann has 120 projects of 1M. Returns her and the admin.
fn large_lab() -> (TestClient, TestClient) {
  ann = joined("ann")
  for _ in 0..120 { _ = add_project(ann, "Well", million) }
  (ann, signed_in("admin"))
}

fn all_codes() -> List<Text> { List.filled_by(120, i => "P{i + 1}") }

// The code in each row of a table, from its first page to its last.
fn codes_in(tab: BrowserTab, label: Str) -> List<Text> {
  var codes = List<Text>()
  loop {
    codes.append(tab.texts(css("table[aria-label=\"{label}\"] tbody .code")))
    if not tab.is_visible("Next page") or tab.is_disabled("Next page") { return codes }
    tab.click("Next page")
  }
}

test "a researcher's list and a technician's have all of 120 projects" with scenarios, test_tabs {
  set_time_limit(2m)
  play(() => {
    (ann, admin) = large_lab()
    expect ann.open_tab("/").texts(css(".project .code")) == all_codes().reversed()
    expect codes_in(admin.open_tab("/"), "Projects") == all_codes().reversed()
  })
}

test "every row of a long table can be reached" with scenarios, test_tabs {
  set_time_limit(2m)
  play(() => {
    (_, admin) = large_lab()
    tab = admin.open_tab("/next-run")
    expect codes_in(tab, "Queue") == all_codes()

    _ = place_run(admin, 120 * million)
    for (address, label) in [("/runs/1", "Shares"), ("/runs/1/results", "Counts")] {
      tab.visit(address)
      expect codes_in(tab, label) == all_codes()
    }

    record_run(admin, 1, 1_200, List.filled(120, million))
    for (address, label) in [("/runs/1", "Shares"), ("/bills", "Bills")] {
      tab.visit(address)
      expect codes_in(tab, label) == all_codes()
    }
  })
}

test "a count that's missing from the table's second page is asked for by its project's code"
    with scenarios, test_tabs {
  set_time_limit(2m)
  play(() => {
    (_, admin) = large_lab()
    tab = admin.open_tab("/runs/{place_run(admin, 120 * million)}/results")
    tab.type("Cost of the run (EUR)", "1,200")
    lines = all_codes().filter(code => code != "P101").map(code => "{code},1M")
    read_report(tab, "Sample,Reads\n{lines.join("\n")}")
    tab.reload()
    tab.click("Record and bill")
    expect tab.texts(css(".field-error, .form-error"))
      == ["Received: Enter a count for P101, such as 12,483,221 or 0."]

    tab.click("Next page")
    tab.type("Reads for P101", "1M")
    tab.click("Record and bill")
    expect admin.send(Server.bills.list()).map(bill => "{bill.code} {bill.amount}")
      == all_codes().map(code => "{code} 10.00")
  })
}

test "whichever count is wrong, and whichever page is showing, the message names just its project"
    with scenarios, test_tabs {
  set_time_limit(3m)
  play(() => {
    (_, admin) = large_lab()
    record_run(admin, place_run(admin, 120 * million), 1_200, List.filled(120, million))
    tab = admin.open_tab("/runs/1/results")
    tab.type("What was wrong?", "A typo")
    for (code, text) in [("P1", ""), ("P100", "1,5M"), ("P101", "many"), ("P120", "")] {
      if code == "P101" { tab.click("Next page") }
      (away, back) = if tab.is_disabled("Next page") {
        ("Previous page", "Next page")
      } else {
        ("Next page", "Previous page")
      }

      tab.type("Reads for {code}", text)
      for (turn, column) in [(away, "Received: "), (back, "")] {
        tab.click(turn)
        tab.click("Save the correction")
        expect tab.texts(css(".field-error, .form-error"))
          == ["{column}Enter a count for {code}, such as 12,483,221 or 0."]
      }

      // Where its row is showing, the technician is taken to it.
      expect tab.is_focused("Reads for {code}")
      tab.type("Reads for {code}", "1M")
    }
  })
}
