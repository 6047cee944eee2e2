import calls { Edit, Seen }
import test_tabs { css }
import server/scenarios { wait }
import ./account { joined }
import ./batches { Assembly, assemble }
import ./bins { Details, column, recount_to }
import ./main { play }
import ./models { usual }
import ./plans { stocked_shelf }

test "the batches are listed newest first, and can be searched" with scenarios, test_tabs {
  play(() => {
    (lea, ann) = (stocked_shelf(), joined("ann"))
    tab = lea.open_tab("/models/1/batches")
    expect tab.is_visible("No batch has been recorded yet.")
    _ = lea.send(assemble(2, 3, 4, 12))
    noted = Assembly { outer: 5, inner: 6, ball: 7, bearings: 3, note: "Lot 88" }
    _ = ann.send(Server.batches.record(1, Seen.of(usual.recipe), noted))
    tab.reload()
    expect tab.texts(css("tbody strong")) == ["Batch 2", "Batch 1"]
    expect tab.texts(css("tbody .tag")) == ["OR-5", "IR-6", "B-7", "OR-2", "IR-3", "B-4"]
    expect column(tab, 3) == ["14 µm", "20 µm"] and column(tab, 5) == ["3", "12"]
    expect tab.texts(css("td:nth-child(4) .two-lines span")) == ["ann", "lea"]

    tab.type("Person, bin or note", each("ann", "IR-6", "lot 88"))
    wait(2s)
    expect tab.texts(css("tbody strong")) == ["Batch 2"]
  })
}

test "a batch keeps the looseness that it was made to" with scenarios {
  play(() => {
    lea = stocked_shelf()
    _ = lea.send(assemble(1, 3, 4, 1))
    was = lea.send(Server.bins.sheet(1)).details
    _ = lea.send(Server.bins.correct(1, Edit.of(was, Details { ..was, size: 42.5 })))
    expect lea.send(Server.batch_log.list(1, Query {})).rows[0].looseness == 10
  })
}

test "the second page starts where the first one ends" with scenarios, test_tabs {
  play(() => {
    lea = stocked_shelf()
    for i in 0..27 {
      _ = lea.send(assemble(if i < 25 { 1 } else { 2 }, 3, 4, 1))
    }

    tab = lea.open_tab("/models/1/batches")
    expect tab.texts(css("tbody strong")).last() == "Batch 3"
    tab.click("Next page")
    expect tab.texts(css("tbody strong")) == ["Batch 2", "Batch 1"]
  })
}

test "an undo says which bin got nothing back" with scenarios, test_tabs {
  play(() => {
    lea = stocked_shelf()
    _ = lea.send(assemble(1, 3, 4, 5))
    recount_to(lea, 3, 30)
    tab = lea.open_tab("/models/1/batches")
    tab.click("Undo batch 1")
    tab.click("Undo batch")
    expect tab.has_text(css("body"), "Nothing was added to IR-3")
  })
}

test "a member undoes their own batch, and isn't offered anyone else's" with scenarios, test_tabs {
  play(() => {
    (lea, ann) = (stocked_shelf(), joined("ann"))
    _ = (lea.send(assemble(2, 3, 4, 12)), ann.send(assemble(1, 3, 4, 5)))
    tab = ann.open_tab("/models/1/batches")
    expect not tab.is_visible("Undo batch 1")
    expect lea.open_tab("/models/1/batches").is_visible("Undo batch 2")
    tab.click("Undo batch 2")
    tab.click("Undo batch")
    expect tab.is_visible("Undone by ann") and tab.texts(css("del")) == ["5"]
    expect not tab.is_visible("Undo batch 2")

    tab.visit("/bins/4")
    expect column(tab, 1) == ["Batch 2 undone", "Used in batch 2", "Used in batch 1", "Counted in"]
    expect column(tab, 5) == ["904", "864", "904", "1,000"]
  })
}
