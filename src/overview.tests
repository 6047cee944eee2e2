import calls { Edit }
import test_tabs { css }
import server/scenarios { TestClient, wait }
import ../share/pieces { Pieces }
import ./batches
import ./bench
import ./bins { NewBin }
import ./draws { Work }
import ./jobs
import ./main { play }
import ./models { Settings }
import ./helpers/shelves { day, stocked_shelf, three_bins, usual }
import ./helpers/users { joined, signed_in }
import ./helpers/work {
  as_first_set, assemble, finishing, job_of_second_model, recount_to, resize, to_bench,
}

test "the overview adds up the models, and leaves out an undone batch" with scenarios, test_tabs {
  play(() => {
    lea = stocked_shelf()
    _ = lea.send(assemble(2, 3, 4, 12))
    _ = lea.send(Server.batches.undo(lea.send(assemble(1, 3, 4, 5))))
    other = lea.send(Server.models.add(Settings { ..usual, name: "6205" }))
    lonely = NewBin { part: :outer, size: 42, count: 4, since: day("2027-01-01") }
    _ = lea.send(Server.bins.add(other, lonely))

    tab = joined("ann").open_tab("/")
    expect tab.texts(css(".stats dd")) == ["21", "20", "0", "12", "0"]
    expect tab.texts(css(".figure")) == ["21 to rescue", "0 to rescue"]
    expect tab.texts(css(".card-notes span")) == [
      "42 of 58 rings paired",
      "12 rescued",
      "0 at the bench",
      "0 rings scrapped",
      "0 of 4 rings paired",
      "0 rescued",
      "0 at the bench",
      "0 rings scrapped",
    ]
    expect (tab.attribute(css(".model-card:first-child .share span"), "style") else "").contains(
      "72%"
    )
  })
}

test "an archived model's plan is left out, but what it rescued counts" with scenarios, test_tabs {
  play(() => {
    lea = stocked_shelf()
    _ = lea.send(assemble(2, 3, 4, 12))
    _ = lea.send(Server.models.change(1, Edit.of(usual, Settings { ..usual, is_archived: true })))
    tab = lea.open_tab("/")
    expect tab.texts(css(".stats dd")) == ["0", "0", "0", "12", "0"]
      and tab.count(css(".model-card")) == 0
    tab.click("6204")
    expect tab.is_visible("Archived")
  })
}

test "each batch is charted in its own week" with scenarios, test_tabs {
  play(() => {
    _ = stocked_shelf().send(assemble(1, 3, 4, 5))
    wait(144h)  // to Sunday
    _ = signed_in("lea").send(assemble(1, 3, 4, 3))
    wait(24h)
    lea = signed_in("lea")
    _ = lea.send(assemble(1, 3, 4, 2))
    tab = lea.open_tab("/")
    expect tab.texts(css(".weeks strong")) == ["0", "0", "0", "0", "0", "0", "8", "2"]
    expect tab.texts(css(".weeks small"))[5..] == ["Feb 22", "Mar 1", "Mar 8"]
    expect (tab.attribute(css(".weeks li:last-child .bar"), "style") else "").contains("30px")
  })
}

test "a new server tells a member what to wait for" with scenarios, test_tabs {
  play(() => {
    expect joined("ann").open_tab("/").has_text(css("main"), "Once your leader has added one")
  })
}

// ## Jobs

// The bearings to rescue, at the bench and rescued, and the rings scrapped.
fn totals(member: TestClient) -> List<Text> {
  var shown = member.open_tab("/").texts(css(".stats dd"))
  _ = shown.remove(1)
  shown
}

test "a job moves its bearings from the plan to the bench" with scenarios, test_tabs {
  play(() => {
    lea = three_bins()
    recount_to(lea, 3, 240)
    _ = joined("ann").send(to_bench(20))
    expect totals(lea) == ["10", "20", "0", "0"]
  })
}

test "a finish counts its good bearings and its scrapped rings, until it's undone"
    with scenarios, test_tabs {
  play(() => {
    (_, ann) = (three_bins(), joined("ann"))
    _ = (ann.send(to_bench(20)), ann.send(finishing(15, Pieces { outer: 2, inner: 1, ball: 11 })))
    expect totals(ann) == ["13", "0", "15", "3"]
    resize(ann, 1, 42.02)
    expect totals(ann) == ["0", "0", "0", "3"]
    resize(ann, 1, 42)
    _ = ann.send(Server.batches.undo(1))
    expect totals(ann) == ["30", "0", "0", "0"] and ann.send(Server.bench.list(none)).is_empty()
  })
}

test "each model has its own bench and scrap, and an archived one's count in the totals"
    with scenarios, test_tabs {
  play(() => {
    lea = three_bins()
    _ = lea.send(to_bench(20))
    resize(lea, 1, 42.02)
    _ = lea.send(finishing(0, Pieces { outer: 4 }))
    _ = lea.send(finishing(5, Pieces { inner: 1 }, job: job_of_second_model(lea, 7)))
    _ = lea.send(Server.jobs.take_to_bench(2, as_first_set(usual.recipe), Work {
      outer: 4,
      inner: 5,
      ball: 6,
      bearings: 3,
    }))

    expect lea.open_tab("/").texts(css(".card-notes:last-child span"))
      == ["0 at the bench", "4 rings scrapped", "3 at the bench", "1 ring scrapped"]

    was = lea.send(Server.models.settings(2))
    _ = lea.send(Server.models.change(2, Edit.of(was, Settings { ..was, is_archived: true })))
    expect totals(lea) == ["0", "3", "5", "5"]
  })
}

test "all five figures follow batches, jobs, a corrected size and an undo"
    with scenarios, test_tabs {
  play(() => {
    (_, ann, bo) = (three_bins(), joined("ann"), joined("bo"))
    _ = (ann.send(assemble(1, 2, 3, 4)), ann.send(to_bench(10)))
    expect ann.send(finishing(6, Pieces { outer: 2, inner: 1 })) == 2
    _ = ann.send(to_bench(3))
    tab = ann.open_tab("/")
    expect tab.texts(css(".stats dd")) == ["15", "1", "3", "10", "3"]

    resize(bo, 1, 42.02)
    wait(5s)
    expect tab.texts(css(".stats dd")) == ["0", "31", "3", "0", "3"]

    _ = ann.send(Server.batches.undo(2))
    resize(bo, 1, 42)
    wait(5s)
    expect tab.texts(css(".stats dd")) == ["23", "0", "3", "4", "0"]
    expect tab.texts(css(".card-notes span"))
      == ["46 of 46 rings paired", "4 rescued", "3 at the bench", "0 rings scrapped"]
  })
}

test "a job's bearings are charted in the week of its finish" with scenarios {
  play(() => {
    _ = three_bins().send(to_bench(20))
    wait(168h)
    lea = signed_in("lea")
    _ = lea.send(finishing(15))
    expect lea.send(Server.overview.figures()).weeks[6..].map(week => week.rescued) == [0, 15]
  })
}
