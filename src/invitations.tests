import random
import test_tabs { css }
import server/scenarios { anonymous, checkpoint, kill, start, wait }
import ./account
import ./helpers/accounts { accepts, id_of, invite, invitees, joined, signed_in }
import ./main { play }
import ./people
import ./reset
import ./roles { Role }

test "an admin who is disabled or demoted can't get back in by an invitation that they sent"
    with scenarios, test_tabs {
  set_time_limit(2m)
  (removal, undoing) = each(
    ("Disable eve@example.com", "Enable eve@example.com"),
    ("Make eve@example.com technician", "Make eve@example.com admin"),
  )

  play(() => {
    (eve, max) = (joined("eve", :admin), joined("max", :admin))
    first_link = invite(eve, "a", :admin)
    expect accepts(invite(eve, "b"))
    link_of_c = invite(max, "c", :technician)
    kill()
    start([])

    office = signed_in("admin").open_tab("/people")
    office.click(removal)
    expect not accepts(first_link)
    expect not office.has_text(css(".people ul"), "a@example.com")
    wait(1h)
    since = checkpoint()
    anonymous().send(Server.reset.send_link("a@example.com"))
    wait(1m)
    expect since.outgoing_calls("MAIL").is_empty()
    expect signed_in("b").send(Server.account.my_name()) == "b" and accepts(link_of_c)

    office.click(undoing)
    expect not accepts(first_link)
    second_link = invite(max, "a")
    expect not accepts(first_link) and accepts(second_link)
  })
}

test "an invitation belongs to whoever last sent it or set its role" with scenarios {
  (change, left) = each(("disable eve", "f"), ("disable tom", "d e"), ("promote tom", "d e f"))
  play(() => {
    (tom, eve) = (joined("tom", :technician), joined("eve", :admin))
    var links = Map.of(["d", "e", "f"], name => (name, invite(tom, name)))
    eve.send(Server.people.set_role(id_of(eve, "d"), :admin))
    links["e"] = invite(eve, "e")

    admin = signed_in("admin")
    (tom_id, eve_id) = (id_of(admin, "tom"), id_of(admin, "eve"))
    match change {
      "disable eve" => admin.send(Server.people.set_disabled(eve_id, true))
      "disable tom" => admin.send(Server.people.set_disabled(tom_id, true))
      else => admin.send(Server.people.set_role(tom_id, :admin))
    }

    expect invitees(admin).join(" ") == left
    for name, link in links { expect accepts(link) == left.contains(name) }
  })
}

// ## A model of the lab's accounts, which is written from NOTES.md and shares no code with the server

// `owner` is whose invitation it is, and is none once it has been accepted.
data Seat { role: Role, is_disabled: Bool = false, owner: Text? = none, link: Text = "" }

// Both are by name. `links` has every one that was ever mailed.
data Roster { seats: Map<Text, Seat>, links: List<Text> = [] }

fn Roster.seat(self, name: Str) -> Seat { @seats.get(name) else panic("they're listed") }

fn Roster.staff(self) -> List<Text> {
  @seats.keys().filter(name => {
    seat = @seat(name)
    seat.role is not :researcher and not seat.is_disabled and seat.owner is none
  })
}

fn Roster.may_change(self, actor: Str, name: Str) -> Bool {
  actor != name and (@seat(actor).role is :admin or @seat(name).role is :researcher)
}

fn Roster.end_invitations_of(edit self, name: Str) {
  @seats.retain((_, seat) => seat.owner != name)
}

fn Roster.invite(edit self, actor: Str, name: Str, wanted: Role) {
  if @seats.get(name) is some(seat) {
    if seat.owner is none or seat.is_disabled or not @may_change(actor, name) { return }
  }

  role = if @seat(actor).role is :admin { wanted } else { Role.researcher }
  link = invite(signed_in(actor), name, role)
  @seats[name] = Seat { role, owner: Text(actor), link }
  @links.push(link)
}

fn Roster.set_role(edit self, actor: Str, name: Str, role: Role) {
  if @seat(actor).role is not :admin or actor == name { return }
  (client, was) = (signed_in(actor), @seat(name))
  client.send(Server.people.set_role(id_of(client, name), role))
  @seats[name] = Seat { ..was, role, owner: was.owner.map(_ => Text(actor)) }
  if Int(role) < Int(was.role) { @end_invitations_of(name) }
}

fn Roster.disable_or_enable(edit self, actor: Str, name: Str) {
  if not @may_change(actor, name) { return }
  (client, was) = (signed_in(actor), @seat(name))
  client.send(Server.people.set_disabled(id_of(client, name), not was.is_disabled))
  @seats[name] = Seat { ..was, is_disabled: not was.is_disabled, link: "" }
  if not was.is_disabled { @end_invitations_of(name) }
}

fn Roster.delete(edit self, actor: Str, name: Str) {
  if @seat(name).owner is none or not @may_change(actor, name) { return }
  client = signed_in(actor)
  client.send(Server.people.withdraw(id_of(client, name)))
  @seats.retain((other, _) => other != name)
}

fn Roster.try_link(edit self, link: Str) {
  invitee = @seats.keys().first_where(name => @seat(name).link == link).map(name => copy name)
  expect accepts(link) == (invitee is not none)
  if invitee is some(name) { @seats[name] = Seat { role: @seat(name).role } }
}

fn Roster.compare(self) {
  listed = signed_in(@staff()[0]).send(Server.people.list())
  expect listed.map(it => (copy it.email, it.role, it.is_disabled, it.is_invited)) == @seats.map(
    (name, it) => ("{name}@example.com", it.role, it.is_disabled, it.owner is not none)
  )
}

test "whatever staff do, a link works just while its owner hasn't been disabled or demoted" (
  seed: u16,
) with scenarios {
  set_time_limit(2m)
  play(() => {
    var roster = Roster { seats: Map() }, dice = random.new(Int(seed))
    roster.seats["admin"] = Seat { role: :admin }
    for (name, role) in [("eve", Role.admin), ("max", Role.admin), ("tom", Role.technician)] {
      _ = joined(name, role)
      roster.seats[name] = Seat { role }
    }

    for _ in 0..50 {
      wait(1m)
      (staff, names) = (roster.staff(), roster.seats.keys())
      (actor, name) = (staff[dice.below(staff.size)], names[dice.below(names.size)])
      role = Role.all[dice.below(3)]
      match dice.below(16) {
        0..=5 => roster.invite(actor, "guest{dice.below(6)}", role)
        6..=9 => roster.set_role(actor, name, role)
        10..=11 => roster.disable_or_enable(actor, name)
        12 => roster.delete(actor, name)
        13..=14 => if not roster.links.is_empty() {
          roster.try_link(copy roster.links[dice.below(roster.links.size)])
        }
        else => {
          kill()
          start([])
        }
      }

      roster.compare()
    }

    for link in copy roster.links { roster.try_link(link) }
  })
}
