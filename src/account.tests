// Scenes get their users from `joined` and `signed_in`, and from people.tests.
import test_tabs { BrowserTab, css, open_tab }
import server/scenarios {
  Checkpoint, TestClient, anonymous, as_user, becomes_true, checkpoint, last_as_reply,
}
import ./main { play }
import ./people { invited }
import ./projects { add_project }
import ./results { lab_with_a_run }

// `Server.FILE.NAME(…)` makes the call that the page would. A client's `send` sends it and returns
// the result, or fails as it would on the page. `post_call` returns the whole reply.
pub fn joined(name: Str) -> TestClient { invited(name).0 }

// Returns the code that ends the link in the newest mail to them.
pub fn mailed_code(name: Str, since: Checkpoint) -> Text {
  to_them: Text = "MAIL {name.lower_ascii()}@example.com"
  expect becomes_true(20s, () => not since.outgoing_calls(to_them).is_empty())
  line = copy last_as_reply(since.outgoing_calls(to_them)).body.lines()[0]
  Text(line.cut('#').1 else panic("the mail starts with a link"))
}

// The settings in `play` add an admin, who is `signed_in("admin")`.
pub fn signed_in(name: Str) -> TestClient {
  signing_in = Server.account.sign_in("{name}@example.com", "a-password")
  as_user(name).with_login(anonymous().post_call(signing_in))
}

pub fn sign_in_by_form(tab: BrowserTab, name: Str, password: Str) {
  tab.type("Email", "{name}@example.com")
  tab.type("Password", password)
  tab.click("Sign in")
}

test "signing in takes the right password, which its owner can change" with scenarios, test_tabs {
  play(() => {
    (_, tab) = (joined("ann"), open_tab("/"))
    sign_in_by_form(tab, "ann", "a-wrong-one")
    expect tab.is_visible("Those details don't match an account.")
    sign_in_by_form(tab, "ann", "a-password")
    tab.visit("/account")
    tab.type("Current password", "a-password")
    tab.type("New password", "another-password")
    tab.click("Change password")
    expect tab.is_visible("Your password has been changed.")
  })
}

test "a direct call to join is refused, with a code or without, and makes no account"
    with scenarios {
  play(() => {
    for code in [none, some(""), some("k7qm-2x9d-ht4b")] {
      expect anonymous()
          .send(Server.account.join("bo", "bo@example.com", "a-password", code)) fails e
        and e.kind is :forbidden
        and e.message == "You need an invitation to join."
    }

    expect anonymous().send(Server.account.sign_in("bo@example.com", "a-password")) fails _
  })
}

test "a stranger is offered no way to join, and someone who's invited can request reads"
    with scenarios, test_tabs {
  play(() => {
    expect open_tab("/").texts(css("button, a")) == ["Sign in", "Forgot your password?"]
    expect add_project(joined("ann"), "Cave bear", 50) == 1
  })
}

test "a technician who is disabled while typing has their work back once they're enabled"
    with scenarios, test_tabs {
  set_time_limit(2m)
  play(() => {
    ((_, _, admin), (tom, tom_id)) = (lab_with_a_run(), invited("tom", :technician))
    tab = tom.open_tab("/runs/1/results")
    tab.type("Cost of the run (EUR)", "1000")
    tab.type("Reads for P1", "30M")
    admin.send(Server.people.set_disabled(tom_id, true))
    expect becomes_true(1m, () => tab.is_visible("Your session has ended."))
    expect not tab.is_visible("Cost of the run (EUR)") and not tab.is_visible("Reads for P1")
    expect tab.texts(css("dialog :is(button, a)"))
      == ["Sign in", "Forgot your password?", "Continue as a visitor", "Dismiss"]
    sign_in_by_form(tab, "tom", "a-password")
    expect tab.is_visible("That account has been disabled.")

    admin.send(Server.people.set_disabled(tom_id, false))
    sign_in_by_form(tab, "tom", "a-password")
    expect tab.is_visible("Reads for P1") and not tab.is_visible("Your session has ended.")
    expect tab.value("Cost of the run (EUR)") == "1000" and tab.value("Reads for P1") == "30M"
  })
}
