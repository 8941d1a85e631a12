import test_tabs { css }
import server/scenarios { TestClient, anonymous, checkpoint, kill, start, wait }
import ./account { mailed_code, signed_in }
import ./main { play }
import ./people { accepts, id_of, invited }
import ./reset
import ./roles { Role }

// Returns the code in the link that they're mailed.
pub fn link_for(name: Str, sender: TestClient, role: Role = :researcher) -> Text {
  since = checkpoint()
  sender.send(Server.people.invite(name, "{name}@example.com", role))
  mailed_code(name, since)
}

// Those whom People lists as invited.
pub fn invitees(staff: TestClient) -> List<Text> {
  staff.send(Server.people.list()).filter(it => it.is_invited).map(it => copy it.name).sorted()
}

test "an admin who is disabled or demoted can't get back in by an invitation that they sent"
    with scenarios, test_tabs {
  (removal, undoing) = each(
    ("Disable eve@example.com", "Enable eve@example.com"),
    ("Make eve@example.com technician", "Make eve@example.com admin"),
  )

  play(() => {
    ((eve, _), (max, _)) = (invited("eve", :admin), invited("max", :admin))
    first_link = link_for("a", eve, :admin)
    expect accepts(link_for("b", eve))
    link_of_c = link_for("c", max, :technician)
    kill()
    start([])

    office = signed_in("admin").open_tab("/people")
    office.click(removal)
    expect not accepts(first_link)
    expect not office.has_text(css(".people ul"), "a@example.com")
    wait(1h)
    since = checkpoint()
    anonymous().send(Server.reset.send_link("a@example.com"))
    wait(1m)
    expect since.outgoing_calls("MAIL").is_empty()
    expect signed_in("b").send(Server.account.my_name()) == "b" and accepts(link_of_c)

    office.click(undoing)
    expect not accepts(first_link)
    second_link = link_for("a", max)
    expect not accepts(first_link) and accepts(second_link)
  })
}

test "an invitation belongs to whoever last sent it or set its role" with scenarios {
  (change, left) = each(("disable eve", "f"), ("disable tom", "d e"), ("promote tom", "d e f"))
  play(() => {
    ((tom, tom_id), (eve, eve_id)) = (invited("tom", :technician), invited("eve", :admin))
    var links = Map.of(["d", "e", "f"], name => (name, link_for(name, tom)))
    eve.send(Server.people.set_role(id_of(eve, "d"), :admin))
    links["e"] = link_for("e", eve)

    admin = signed_in("admin")
    match change {
      "disable eve" => admin.send(Server.people.set_disabled(eve_id, true))
      "disable tom" => admin.send(Server.people.set_disabled(tom_id, true))
      else => admin.send(Server.people.set_role(tom_id, :admin))
    }

    expect invitees(admin).join(" ") == left
    for name, link in links { expect accepts(link) == left.contains(name) }
  })
}
