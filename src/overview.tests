import calls { Edit }
import test_tabs { css }
import server/scenarios { wait }
import ./account { joined, signed_in }
import ./batches { assemble }
import ./bins { NewBin, day }
import ./main { play }
import ./models { Settings, usual }
import ./plans { stocked_shelf }

test "the overview adds up the models, and leaves out an undone batch" with scenarios, test_tabs {
  play(() => {
    lea = stocked_shelf()
    _ = lea.send(assemble(2, 3, 4, 12))
    _ = lea.send(Server.batches.undo(lea.send(assemble(1, 3, 4, 5))))
    other = lea.send(Server.models.add(Settings { ..usual, name: "6205" }))
    lonely = NewBin { part: :outer, size: 42, count: 4, since: day("2027-01-01") }
    _ = lea.send(Server.bins.add(other, lonely))

    tab = joined("ann").open_tab("/")
    expect tab.texts(css(".stats dd")) == ["21", "20", "12"]
    expect tab.texts(css(".figure")) == ["21 to rescue", "0 to rescue"]
    expect tab.texts(css(".card-notes span"))
      == ["42 of 58 rings paired", "12 rescued", "0 of 4 rings paired", "0 rescued"]
    expect (tab.attribute(css(".model-card:first-child .share span"), "style") else "").contains(
      "72%"
    )
  })
}

test "an archived model's plan is left out, but what it rescued counts" with scenarios, test_tabs {
  play(() => {
    lea = stocked_shelf()
    _ = lea.send(assemble(2, 3, 4, 12))
    _ = lea.send(Server.models.change(1, Edit.of(usual, Settings { ..usual, is_archived: true })))
    tab = lea.open_tab("/")
    expect tab.texts(css(".stats dd")) == ["0", "0", "12"] and tab.count(css(".model-card")) == 0
    tab.click("6204")
    expect tab.is_visible("Archived")
  })
}

test "each batch is charted in its own week" with scenarios, test_tabs {
  play(() => {
    _ = stocked_shelf().send(assemble(1, 3, 4, 5))
    wait(144h)  // to Sunday
    _ = signed_in("lea").send(assemble(1, 3, 4, 3))
    wait(24h)
    lea = signed_in("lea")
    _ = lea.send(assemble(1, 3, 4, 2))
    tab = lea.open_tab("/")
    expect tab.texts(css(".weeks strong")) == ["0", "0", "0", "0", "0", "0", "8", "2"]
    expect tab.texts(css(".weeks small"))[5..] == ["Feb 22", "Mar 1", "Mar 8"]
    expect (tab.attribute(css(".weeks li:last-child .bar"), "style") else "").contains("30px")
  })
}

test "a new server tells a member what to wait for" with scenarios, test_tabs {
  play(() => {
    expect joined("ann").open_tab("/").has_text(css("main"), "Once your leader has added one")
  })
}
