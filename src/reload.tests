// What the results form brings back when it's reloaded, and what it mustn't.
import calls { Seen }
import test_tabs { BrowserTab, css }
import server/scenarios { TestClient }
import ./main { play, rows, stats }
import ./next_run { million, place_run }
import ./results { lab_with_a_run, seen_basis }
import ./runs

const lab_pays = "The lab pays for the missing reads"

// The cost, the three counts and the unassigned reads.
fn figures_shown(tab: BrowserTab) -> List<Text> {
  labels = [
    "Cost of the run (EUR)",
    "Reads for P1",
    "Reads for P2",
    "Reads for P3",
    "Unassigned and control reads",
  ]

  labels.map(label => tab.value(label))
}

fn place_again(technician: TestClient) {
  technician.send(Server.runs.take_back(Seen.of(seen_basis(technician, 1).value.run)))
  _ = place_run(technician, 100 * million)
}

test "a reload brings back the cost, a report's counts and the tick, for that placing only"
    with scenarios, test_tabs {
  set_time_limit(2m)
  play(() => {
    admin = lab_with_a_run().2
    tab = admin.open_tab("/runs/1/results")
    tab.type("Cost of the run (EUR)", "1000")
    tab.add_file("stats.csv", "text/csv", "Sample,Reads\nP1,4M\nP2,0\nP3,6M")
    tab.drop_files(css(".report-drop"), ["stats.csv"])
    tab.click(lab_pays)
    tab.reload()
    expect figures_shown(tab) == ["1000", "4,000,000", "0", "6,000,000", "0"]
    expect tab.is_checked(lab_pays) and stats(tab)[3] == "The lab pays €900.00"
    expect rows(tab, "Counts").map(row => Text(row.cut_last('|').1 else ""))
      == [" €40.00", " €0.00", " €60.00"]

    place_again(admin)
    tab.reload()
    expect figures_shown(tab) == ["", "", "", "", ""]
  })
}
