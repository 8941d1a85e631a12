import test_tabs { css, open_tab }
import server/scenarios { anonymous, becomes_true }
import ./helpers/accounts { id_of, joined, sign_in_by_form }
import ./helpers/lab_calls { add_project }
import ./helpers/labs { lab_with_a_run }
import ./main { play }
import ./people

test "signing in takes the right password, which its owner can change" with scenarios, test_tabs {
  play(() => {
    (_, tab) = (joined("ann"), open_tab("/"))
    sign_in_by_form(tab, "ann", "a-wrong-one")
    expect tab.is_visible("Those details don't match an account.")
    sign_in_by_form(tab, "ann", "a-password")
    tab.visit("/account")
    tab.type("Current password", "a-password")
    tab.type("New password", "another-password")
    tab.click("Change password")
    expect tab.is_visible("Your password has been changed.")
  })
}

test "a direct call to join is refused, with a code or without, and makes no account"
    with scenarios {
  play(() => {
    for code in [none, some(""), some("k7qm-2x9d-ht4b")] {
      expect anonymous()
          .send(Server.account.join("bo", "bo@example.com", "a-password", code)) fails e
        and e.kind is :forbidden
        and e.message == "You need an invitation to join."
    }

    expect anonymous().send(Server.account.sign_in("bo@example.com", "a-password")) fails _
  })
}

test "a stranger is offered no way to join, and someone who's invited can request reads"
    with scenarios, test_tabs {
  play(() => {
    expect open_tab("/").texts(css("button, a")) == ["Sign in", "Forgot your password?"]
    expect add_project(joined("ann"), "Cave bear", 50) == 1
  })
}

test "a technician who is disabled while typing has their work back once they're enabled"
    with scenarios, test_tabs {
  set_time_limit(2m)
  play(() => {
    admin = lab_with_a_run().admin
    tab = joined("tom", :technician).open_tab("/runs/1/results")
    tom_id = id_of(admin, "tom")
    tab.type("Cost of the run (EUR)", "1000")
    tab.type("Reads for P1", "30M")
    admin.send(Server.people.set_disabled(tom_id, true))
    expect becomes_true(1m, () => tab.is_visible("Your session has ended."))
    expect not tab.is_visible("Cost of the run (EUR)") and not tab.is_visible("Reads for P1")
    expect tab.texts(css("dialog :is(button, a)"))
      == ["Sign in", "Forgot your password?", "Continue as a visitor", "Dismiss"]
    sign_in_by_form(tab, "tom", "a-password")
    expect tab.is_visible("That account has been disabled.")

    admin.send(Server.people.set_disabled(tom_id, false))
    sign_in_by_form(tab, "tom", "a-password")
    expect tab.is_visible("Reads for P1") and not tab.is_visible("Your session has ended.")
    expect tab.value("Cost of the run (EUR)") == "1000" and tab.value("Reads for P1") == "30M"
  })
}
