// Opens data folders that earlier releases wrote.
import test_tabs
import server/scenarios
import ./account
import ./bills
import ./grants { check_pasted_grants }
import ./helpers/accounts { accepts, id_of, invite, invitees, signed_in }
import ./helpers/lab_calls { amounts, grants_of, million, queue_of, resize_to, set_grant }
import ./helpers/screens { rows, settings_on }
import ./late_corrections { check_correcting_and_back }
import ./main { play_on }
import ./people
import ./projects
import ./runs

// This has the types in saved/0002.
//
// Ann and Bo joined by themselves. Ann's P1 asked for 20M on grant ERC-1, and Bo's P2 for 100M.
// Runs 1 and 2 each held 50M and cost €1,000, and gave them 12M and 38M, and then 10M and 40M.
// Bo's P3 then asked for 5M, was in a run that was taken back, and was put on hold.
const before_grants = embed "old_data/"

// This has the types in saved/0004.
//
// Ann's P1 asked for 20M, and Bo's P2 for 100M. Run 1 held 50M, cost €1,000, and gave them 19.9M
// and 30.1M. Run 2 holds 50M, and is on the machine.
const before_settings = embed "old_data_2/"

// This has the types in saved/0006.
//
// Ann's five projects had the grants "DFG 4471", "DFG 4471 ", " DFG  4471", "dfg 4471" and " ". A
// run gave each its 10M for €1,500. Eve, an admin, then invited a@example.com as an admin, and Tom,
// a technician, invited d@example.com as a researcher. Those two were mailed these codes.
const before_owners = embed "old_data_3/"
const code_of_a = "a6ff80f81c40ececfd27913a13907edn"
const code_of_d = "7bd82105a430847630a0cd5a5406798n"

// This has the types in saved/0006.
//
// Ann's P1 had the grant " ERC\t1", and its bill of €300 was moved to "DFG\u{a0}4471 ". Eve, an
// admin, invited a@example.com as an admin, who was mailed this code. Eve was then disabled.
const after_eve_left = embed "old_data_4/"
const code_from_eve = "909261a4febcfa60808ca00e1d9d048n"

fn play_on_old_data(folder: [(Str, [u8])], scene: fn()) {
  paths = folder.map(file => "data/{file.0}")
  play_on(List.filled_by(folder.size, i => (paths[i][..], folder[i].1)), () => {
    // Every scene draws the same idempotency keys, so those in the data have to expire first.
    // Its invitations last a week.
    scenarios.wait(24h * 3)
    scene()
  })
}

test "old data opens with the same accounts, queue and bills" with scenarios {
  play_on_old_data(before_grants, () => {
    expect queue_of(signed_in("ann")) == ["P2 2M short from run 2", "P2 20M requested"]
    expect amounts(signed_in("admin")) == ["P1 160.00", "P2 800.00", "P1 240.00", "P2 760.00"]
  })
}

test "an old bill keeps the grant that it showed, through an edit and a restart" with scenarios {
  play_on_old_data(before_grants, () => {
    ann = signed_in("ann")
    expect grants_of(ann) == ["ERC-1", "ERC-1"]
    set_grant(ann, "DFG-2")
    scenarios.kill()
    scenarios.start([])
    expect grants_of(ann) == ["ERC-1", "ERC-1"]
  })
}

test "an old count is corrected as a new one is" with scenarios {
  play_on_old_data(before_grants, () => check_correcting_and_back(signed_in("admin")))
}

test "a run that an earlier release took back locks nothing" with scenarios {
  play_on_old_data(before_grants, () => { expect resize_to(signed_in("bo"), 3, million) succeeds })
}

test "old data with a run on the machine opens with the same queue, bills and plans"
    with scenarios {
  play_on_old_data(before_settings, () => {
    admin = signed_in("admin")
    expect queue_of(signed_in("ann")) == ["P2 20M requested"]
    expect amounts(admin) == ["P1 398.00", "P2 602.00"]
    expect admin.send(Server.runs.one(2)).shares.map(it => it.planned) == [100_000, 49_900_000]
  })
}

test "an old run has no settings or top-ups, and no controls in its pool sheet"
    with scenarios, test_tabs {
  play_on_old_data(before_settings, () => {
    tab = signed_in("admin").open_tab("/runs/2")
    expect settings_on(tab) == ["Controls none", "Smallest share none", "Fair share none"]
    expect rows(tab, "Shares")
      == ["P1 Cave bear ann | 100k | 0.2%", "P2 Mammoth bo | 49.9M | 99.8%"]
    tab.click("Pool sheet")
    expect tab.downloads()[0].text().lines()[1..]
      == ["P1,Cave bear,ann,100000,0,0.200", "P2,Mammoth,bo,49900000,0,99.800"]
  })
}

test "old data opens with nothing archived" with scenarios {
  (folder, project_count) = each((before_grants[..], 3), (before_settings[..], 2))
  play_on_old_data(folder, () => {
    admin = signed_in("admin")
    expect admin.send(Server.projects.archived_count()) == 0
    expect admin.send(Server.projects.list()).size == project_count
  })
}

test "old data opens with the same amounts, and its invitations work" with scenarios {
  play_on_old_data(before_owners, () => {
    expect amounts(signed_in("ann")) == List.filled_by(5, i => "P{i + 1} 300.00")
    expect accepts(code_of_a) and accepts(code_of_d)
    expect signed_in("a").send(Server.account.is_admin())
  })
}

test "old grants that differ only in white space are one grant, and no move is listed"
    with scenarios, test_tabs {
  set_time_limit(2m)
  play_on_old_data(before_owners, () => check_pasted_grants(signed_in("admin")))
}

test "an old bill keeps its move" with scenarios {
  play_on_old_data(after_eve_left, () => {
    bill = signed_in("ann").send(Server.bills.list())[0]
    expect bill.amount == 300
      and bill.moves.map(it => "{it.by}: {it.reason}") == ["Admin: It had ended"]
    expect [copy bill.moves[0].from, copy bill.moves[0].to, copy bill.grant]
      == ["ERC 1", "DFG 4471", "DFG 4471"]
  })
}

test "an old invitation ends when any technician or admin is disabled or demoted" with scenarios {
  (name, is_disabling) = (each("eve", "tom"), each(false, true))
  play_on_old_data(before_owners, () => {
    admin = signed_in("admin")
    if is_disabling {
      admin.send(Server.people.set_disabled(id_of(admin, name), true))
    } else {
      admin.send(Server.people.set_role(id_of(admin, name), :researcher))
    }

    expect not accepts(code_of_a) and not accepts(code_of_d) and invitees(admin) == []
  })
}

test "an old invitation outlasts other changes, and then belongs to whoever sets its role"
    with scenarios {
  play_on_old_data(before_owners, () => {
    admin = signed_in("admin")
    admin.send(Server.people.set_disabled(id_of(admin, "ann"), true))
    admin.send(Server.people.set_role(id_of(admin, "tom"), :admin))
    admin.send(Server.people.set_role(id_of(admin, "a"), :researcher))
    expect invitees(admin) == ["a", "d"]
    admin.send(Server.people.set_disabled(id_of(admin, "eve"), true))
    expect accepts(code_of_a) and not accepts(code_of_d)
  })
}

test "an old invitation ends if an admin was already disabled, and a new one doesn't"
    with scenarios {
  play_on_old_data(after_eve_left, () => {
    admin = signed_in("admin")
    expect not accepts(code_from_eve) and invitees(admin) == []
    link = invite(admin, "a")
    scenarios.kill()
    scenarios.start([])
    expect accepts(link)
  })
}
