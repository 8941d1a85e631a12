import test_tabs { css, open_tab }
import server/scenarios { TestClient }
import ./account { join_by_form, joined, signed_in }
import ./main { play, rows }

test "a researcher lists their own projects, and a technician everyone's" with scenarios {
  play(() => {
    (ann, bo) = (joined("ann"), joined("bo"))
    _ = add_project(ann, "Cave bear", 50)
    _ = add_project(bo, "Mammoth", 80)
    expect ann.send(Server.projects.list()).map(it => copy it.name) == ["Cave bear"]
    everyone = signed_in("admin").send(Server.projects.list())
    expect everyone.map(it => "{it.name} by {it.researcher}")
      == ["Mammoth by bo", "Cave bear by ann"]
  })
}

test "a newcomer has no projects, and a sign-out clears every tab" with scenarios, test_tabs {
  play(() => {
    tab = open_tab("/")
    join_by_form(tab, "ann")
    expect tab.has_text(css(".empty"), "No projects yet")
    open_tab("/").click("Sign out")
    expect tab.is_visible("Sign in") and not tab.is_visible("ann")
  })
}

pub fn add_project(researcher: TestClient, name: ProjectName, reads: SomeReads) -> Int {
  researcher.send(Server.projects.add(reads, Details { name }))
}

test "a researcher requests reads, after a mistake is explained" with scenarios, test_tabs {
  play(() => {
    tab = joined("ann").open_tab("/")
    tab.click("Request reads")
    tab.type("Project name", "Cave bear")
    tab.type("Reads", each("1,5M", "0"))
    tab.click("Join the queue")
    expect tab.is_visible("Enter a number of reads, such as 25M or 12,500,000.")
    tab.type("Reads", "12.5M")
    expect tab.is_visible("12,500,000 reads")
    tab.click("Join the queue")
    expect tab.texts(css(".project h2")) == ["P1 Cave bear"]
    expect tab.texts(css(".project .legend li")) == ["Waiting 12.5M"]
  })
}

test "a technician's table has every project" with scenarios, test_tabs {
  play(() => {
    _ = add_project(joined("ann"), "Cave bear", 50_000_000)
    _ = add_project(joined("bo"), "Mammoth", 8_000_000)
    tab = signed_in("admin").open_tab("/")
    expect rows(tab, "Projects") == [
      "P2 Mammoth | bo | Waiting |  | 8M | 0 | 8M",
      "P1 Cave bear | ann | Waiting |  | 50M | 0 | 50M",
    ]
  })
}
