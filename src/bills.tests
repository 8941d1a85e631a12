import calls { Edit }
import test_tabs { css }
import server/scenarios { wait }
import ../share/billing { Figures }
import ./helpers/accounts { joined }
import ./helpers/lab_calls { correct_run, grants_of, million, place_run, record_run }
import ./helpers/labs { Cast, lab_with_two_grants, recorded_lab }
import ./helpers/screens { rows, stats }
import ./main { play }
import ./projects { Details }

// A day after run 1, run 2 gives Wolf 10M where 8M were outstanding, and Mammoth 15M of its 21M.
// That's 25M reads for €500.
fn lab_with_two_runs() -> Cast {
  Cast { ann, bo, admin } = recorded_lab()
  wait(24h)
  record_run(admin, place_run(admin, 30 * million), 500, [10 * million, 15 * million])
  Cast { ann, bo, admin }
}

test "a project's screen adds up its runs" with scenarios, test_tabs {
  play(() => {
    Cast { ann, bo, .. } = lab_with_two_runs()
    tab = ann.open_tab("/projects/2")
    expect stats(tab) == ["Requested 20M", "Delivered 22M", "Outstanding 0", "Billed €310.00"]
    expect tab.texts(css(".legend li")) == ["Delivered 20M", "Beyond the request 2M"]
    expect rows(tab, "Runs so far") == [
      "Run 1 Mar 1, 2027 | 20M | 12M | 8M short | 12M | €150.00",
      "Run 2 Mar 2, 2027 | 8M | 10M | 2M free extra | 8M | €160.00",
    ]
    expect stats(bo.open_tab("/projects/3"))
      == ["Requested 80M", "Delivered 74M", "Outstanding 6M", "Billed €1,037.50"]
    expect bo.send(Server.bills.of_project(2)) fails e and e.kind is :not_found
  })
}

test "a researcher sees only their own bills" with scenarios, test_tabs {
  play(() => {
    tab = lab_with_two_runs().ann.open_tab("/bills")
    expect stats(tab) == ["Received 58M", "Billed for 50M", "Total €685.00"]
    expect rows(tab, "Bills") == [
      "P2 Wolf |  | Run 2 | Mar 2, 2027 | 10M | 8M | €160.00",
      "P1 Cave bear |  | Run 1 | Mar 1, 2027 | 36M | 30M | €375.00",
      "P2 Wolf |  | Run 1 | Mar 1, 2027 | 12M | 12M | €150.00",
    ]
    expect joined("cy").open_tab("/bills").has_text(css(".empty"), "No bills yet")
  })
}

test "a technician totals and downloads the bills that they've searched for"
    with scenarios, test_tabs {
  play(() => {
    tab = lab_with_two_runs().admin.open_tab("/bills")
    expect stats(tab) == ["Received 132M", "Billed for 124M", "Total €1,722.50"]
    tab.type("Search", "mammoth")
    wait(1s)
    expect stats(tab) == ["Received 74M", "Billed for 74M", "Total €1,037.50"]
    tab.click("Download")
    expect tab.downloads()[0].text().lines()[1..] == [
      "2,2027-03-02,P3,Mammoth,bo,,15000000,15000000,300.00",
      "1,2027-03-01,P3,Mammoth,bo,,59000000,59000000,737.50",
    ]
  })
}

test "a downloaded bill leaves out free reads, and has the name of today but not the grant"
    with scenarios, test_tabs {
  play(() => {
    ann = recorded_lab().ann
    naming = Edit.of(Details { name: "Cave bear" }, Details { name: "Bear", grant: "ERC 101" })
    _ = ann.send(Server.projects.describe(1, naming))
    tab = ann.open_tab("/bills")
    tab.click("Download")
    expect tab.downloads()[0].text().lines()[1..] == [
      "1,2027-03-01,P1,Bear,ann,,36000000,30000000,375.00",
      "1,2027-03-01,P2,Wolf,ann,,12000000,12000000,150.00",
    ]
  })
}

test "a bill keeps the grant that its project had when the run was first recorded"
    with scenarios, test_tabs {
  play(() => {
    Cast { ann, admin, .. } = lab_with_two_grants()
    expect grants_of(ann) == ["ERC-1", "DFG-2"]
    correct_run(admin, 1, Figures { cost: 500, received: [12 * million, 38 * million] })

    tab = ann.open_tab("/bills")
    expect rows(tab, "Bills") == [
      "P1 Cave bear | DFG-2 | Run 2 | Mar 1, 2027 | 10M | 8M | €160.00",
      "P1 Cave bear | ERC-1 | Run 1 | Mar 1, 2027 | 12M | 12M | €120.00",
    ]
    tab.click("Download")
    expect tab.downloads()[0].text().lines()[1..] == [
      "2,2027-03-01,P1,Cave bear,ann,DFG-2,10000000,8000000,160.00",
      "1,2027-03-01,P1,Cave bear,ann,ERC-1,12000000,12000000,120.00",
    ]
  })
}
