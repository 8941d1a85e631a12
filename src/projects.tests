import test_tabs { css, open_tab }
import server/scenarios
import ./account { join_by_form, joined, signed_in }
import ./main { play }

test "a researcher lists their own projects, and a technician everyone's" with scenarios {
  play(() => {
    (ann, bo) = (joined("ann"), joined("bo"))
    _ = ann.send(Server.projects.add(Details { name: "Cave bear" }, 50))
    _ = bo.send(Server.projects.add(Details { name: "Mammoth" }, 80))
    expect ann.send(Server.projects.list()).map(it => copy it.name) == ["Cave bear"]
    everyone = signed_in("admin").send(Server.projects.list())
    expect everyone.map(it => "{it.name} by {it.researcher}")
      == ["Mammoth by bo", "Cave bear by ann"]
  })
}

test "a newcomer has no projects, and a sign-out clears every tab" with scenarios, test_tabs {
  play(() => {
    tab = open_tab("/")
    join_by_form(tab, "ann")
    expect tab.has_text(css(".empty"), "No projects yet")
    open_tab("/").click("Sign out")
    expect tab.is_visible("Sign in") and not tab.is_visible("ann")
  })
}
