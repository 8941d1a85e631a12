import test_tabs { css }
import server/scenarios { wait }
import ./account { joined, signed_in }
import ./main { play, rows, stats, widths }
import ./projects { add_project, resize_to }

const million = 1_000_000

test "the draft fills the run in order, and a researcher can't see whose the others are"
    with scenarios, test_tabs {
  play(() => {
    (ann, bo) = (joined("ann"), joined("bo"))
    bear = add_project(ann, "Cave bear", 100 * million)
    wait(24h)
    _ = add_project(bo, "Mammoth", 340 * million)
    wait(24h)
    resize_to(ann, bear, 130 * million)

    tab = ann.open_tab("/next-run")
    expect stats(tab) == ["Capacity 400M", "Drafted 400M", "Left for later 70M"]
    expect rows(tab, "Queue") == [
      "P1 Cave bear Yours | 1. Requested Mar 1, 2027 | 100M | 100M",
      "P2 Another project | 2. Requested Mar 2, 2027 | 340M | Only 300M",
      "P1 Cave bear Yours | 3. Requested Mar 3, 2027 | 30M | Doesn't fit",
    ]
    expect widths(tab, ".flow-cell > span") == [25, 75]
    expect not tab.received_text().contains("Mammoth")
  })
}

test "a technician tries another size of run" with scenarios, test_tabs {
  play(() => {
    tab = signed_in("admin").open_tab("/next-run")
    expect tab.is_visible("Nobody is waiting for reads.")
    _ = add_project(joined("ann"), "Cave bear", 100 * million)
    tab.type("Reads that this run should give", "1B")
    expect stats(tab) == ["Capacity 1B", "Drafted 100M", "Left for later 0"]
    expect rows(tab, "Queue") == ["P1 Cave bear ann | 1. Requested Mar 1, 2027 | 100M | 100M"]
    expect tab.texts(css(".legend li")) == ["Shortfalls 0", "Requests 100M", "Spare 900M"]
  })
}
