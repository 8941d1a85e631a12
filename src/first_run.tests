// Follows "Your first run" in README.md, step by step.
import test_tabs { open_tab }
import server/scenarios { checkpoint }
import ./helpers/accounts { mailed_code, sign_in_by_form }
import ./helpers/screens { rows, stats }
import ./main { play }

test "the example in README.md runs as it's shown" with scenarios, test_tabs {
  set_time_limit(2m)
  play(() => {
    (office, since) = (open_tab("/"), checkpoint())
    sign_in_by_form(office, "admin", "a-password")
    office.click("People")
    office.type("Their name", "Ann")
    office.type("Their email", "ann@example.com")
    office.click("Invite")

    ann = open_tab("/reset#{mailed_code("ann", since)}", browser: "private")
    ann.type("Password", "anns-password")
    ann.click("Set password")
    ann.click("Sign in with it")
    sign_in_by_form(ann, "ann", "anns-password")
    for (name, reads) in [("Cave bear", "30M"), ("Wolf", "40M"), ("Mammoth", "50M")] {
      ann.click("Request reads")
      ann.type("Project name", name)
      ann.type("Reads", reads)
      ann.click("Join the queue")
    }

    office.click("Next run")
    office.type("Reads that this run should give", "100M")
    office.click("Place this run")
    office.click("Place run 1")
    expect office.is_visible("Pool sheet")

    office.click("Record results")
    office.type("Cost of the run (EUR)", "1000")
    office.type("Unassigned and control reads", "10M")
    for (code, count) in [("P1", "35M"), ("P2", "25M"), ("P3", "30M")] {
      office.type("Reads for {code}", count)
    }

    office.click("Record and bill")
    expect rows(office, "Shares") == [
      "P1 Cave bear Ann | 30M | 35M | 5M free extra |  | 30M | €300.00",
      "P2 Wolf Ann | 40M | 25M | 15M short |  | 25M | €250.00",
      "P3 Mammoth Ann | 30M | 30M | In full |  | 30M | €300.00",
    ]
    expect stats(office)[3] == "The lab pays €150.00"
    ann.click("Bills")
    expect stats(ann)[2] == "Total €850.00"

    office.click("Next run")
    expect rows(office, "Queue") == [
      "P2 Wolf Ann | 1. Shortfall from run 1 | 15M | 15M",
      "P3 Mammoth Ann | 2. Requested Mar 1, 2027 | 20M | 20M",
    ]
  })
}
