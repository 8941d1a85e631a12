// Opens a data folder that an earlier release wrote, with the types in saved/0002.
//
// Ann and Bo joined by themselves. Ann's P1 asked for 20M on grant ERC-1, and Bo's P2 for 100M.
// Runs 1 and 2 each held 50M and cost €1,000, and gave them 12M and 38M, and then 10M and 40M.
// Bo's P3 then asked for 5M, was in a run that was taken back, and was put on hold.
import server/scenarios
import ./account { signed_in }
import ./bills { grants_of, set_grant }
import ./late_corrections { check_correcting_and_back }
import ./main { play_on }
import ./next_run { million }
import ./projects { resize_to }
import ./results { amounts, queue_of }

const first_file: [u8] = embed "old_data/state.0"
const journal: [u8] = embed "old_data/state.1"
const journal_end: [u8] = embed "old_data/state.end"
const repeats: [u8] = embed "old_data/state.repeats"

fn play_on_old_data(scene: fn()) {
  files: [(Str, [u8])] = [
    ("data/state.0", first_file),
    ("data/state.1", journal),
    ("data/state.end", journal_end),
    ("data/state.repeats", repeats),
  ]

  play_on(files, () => {
    // Every scene draws the same idempotency keys, so those in the data have to expire first.
    scenarios.wait(24h * 30)
    scene()
  })
}

test "old data opens with the same accounts, queue and bills" with scenarios {
  play_on_old_data(() => {
    expect queue_of(signed_in("ann")) == ["P2 2M short from run 2", "P2 20M requested"]
    expect amounts(signed_in("admin")) == ["P1 160.00", "P2 800.00", "P1 240.00", "P2 760.00"]
  })
}

test "an old bill keeps the grant that it showed, through an edit and a restart" with scenarios {
  play_on_old_data(() => {
    ann = signed_in("ann")
    expect grants_of(ann) == ["ERC-1", "ERC-1"]
    set_grant(ann, "DFG-2")
    scenarios.kill()
    scenarios.start([])
    expect grants_of(ann) == ["ERC-1", "ERC-1"]
  })
}

test "an old count is corrected as a new one is" with scenarios {
  play_on_old_data(() => check_correcting_and_back(signed_in("admin")))
}

test "a run that an earlier release took back locks nothing" with scenarios {
  play_on_old_data(() => { expect resize_to(signed_in("bo"), 3, million) succeeds })
}
