import calls { Edit }
import test_tabs { BrowserTab, css }
import extra/data_table { Query }
import server/scenarios { becomes_true, kill, start, wait }
import ../share/fit { Recipe }
import ../share/pieces { Pieces }
import ./batch_log
import ./batches
import ./bins
import ./jobs { Outcome }
import ./main { play }
import ./models { Settings }
import ./overview
import ./helpers/screens { column }
import ./helpers/shelves { looser, stocked_shelf, three_bins, two_models, usual }
import ./helpers/users { joined }
import ./helpers/work {
  counts, finishing, job_of_second_model, recount_to, resize, set_recipe, story, to_bench,
}

// The text of one column of the list of jobs, counting from 1.
fn job_column(tab: BrowserTab, position: Int) -> List<Text> {
  tab.texts(css(".jobs tbody td:nth-child({position})"))
}

test "jobs are listed oldest first, even with every bin empty, and after a restart"
    with scenarios, test_tabs {
  play(() => {
    (lea, ann, bo) = (three_bins(), joined("ann"), joined("bo"))
    recount_to(lea, 3, 240)
    tab = ann.open_tab("/models/1")
    expect not tab.is_visible("At the bench")
    tab.click("Take OR-1, IR-2 and B-3")
    expect tab.value("Bearings to take") == "30"
    tab.type("Bearings to take", "20")
    tab.click("Take to the bench")
    expect tab.is_visible("Job 1 is at the bench.") and counts(lea) == [10, 10, 80]
    expect tab.texts(css(".plan-lines tbody strong")) == ["10"]

    wait(1h)
    _ = bo.send(to_bench(10))
    if each(false, true) {
      kill()
      start([])
    }

    tab.reload()
    expect tab.has_text(css("main"), "There's nothing to pair.")
    expect job_column(tab, 1) == ["Job 1", "Job 2"] and job_column(tab, 4) == ["20", "10"]
    expect tab.texts(css(".jobs td:nth-child(2) span")) == ["ann", "bo"]
    expect job_column(tab, 2)[0].contains("9:00") and job_column(tab, 2)[1].contains("10:00")
    expect tab.texts(css(".jobs tr:first-child .tag")) == ["OR-1", "IR-2", "B-3"]
  })
}

test "a member takes a combination that isn't the plan's, once, whatever the network does"
    with scenarios, test_tabs {
  play(() => {
    lea = stocked_shelf()
    tab = lea.open_tab("/models/1")
    tab.click("Take another combination")
    tab.type("Bearings to take", "25")
    tab.set_network(each(:ok, :lost_reply(1), :repeat(5s)))
    tab.click("Take to the bench")
    wait(45s)
    expect counts(lea)[..4] == [0, 12, 5, 800] and job_column(tab, 1) == ["Job 1"]
  })
}

test "a plan lists its own model's open jobs, and the overview every model's"
    with scenarios, test_tabs {
  play(() => {
    lea = three_bins()
    _ = (lea.send(to_bench(1)), job_of_second_model(lea, 2), lea.send(to_bench(3)))
    _ = lea.send(finishing(1))
    was = lea.send(Server.models.settings(2))
    _ = lea.send(Server.models.change(2, Edit.of(was, Settings { ..was, is_archived: true })))
    expect job_column(lea.open_tab("/models/1"), 1) == ["Job 3"]
    tab = lea.open_tab("/")
    expect tab.texts(css(".jobs td:first-child .two-lines > *"))
      == ["Job 2", "6205", "Job 3", "6204"]
  })
}

fn marks(tab: BrowserTab) -> List<Text> {
  wait(5s)
  tab.texts(css(".jobs .danger"))
}

test "a stopped job is marked with each reason, until it has none" with scenarios, test_tabs {
  play(() => {
    lea = three_bins()
    _ = lea.send(to_bench(20))
    tab = lea.open_tab(each("/", "/models/1"))
    expect marks(tab).is_empty()
    set_recipe(lea, Recipe { ..usual.recipe, balls: 9 })
    expect marks(tab) == ["Stopped. It took 8 balls per bearing, and the model now needs 9."]
    resize(lea, 1, 42.02)
    expect marks(tab) == [
      "Stopped. Its bins give a looseness of 30 µm, and it has to be 5 to 20 µm. It took 8 balls per bearing, and the model now needs 9.",
    ]

    resize(lea, 1, 42)
    set_recipe(lea, Recipe { tightest: 12, loosest: 20, balls: 8 })
    expect marks(tab)
      == ["Stopped. Its bins give a looseness of 10 µm, and it has to be 12 to 20 µm."]
    set_recipe(lea, Recipe { tightest: 8, loosest: 12, balls: 8 })
    expect marks(tab).is_empty()
  })
}

test "a job stays with its model, and is stopped until each of its bins is moved back"
    with scenarios, test_tabs {
  play(() => {
    lea = two_models()
    _ = lea.send(to_bench(20))
    tab = lea.open_tab("/models/1")
    for number in [1, 3] { lea.send(Server.bins.move_to(number, 2)) }
    expect marks(tab) == [
      "Stopped. OR-1 has been moved to another model, and has to be in 6204. B-3 has been moved to another model, and has to be in 6204.",
    ]
    expect lea.send(Server.bench.list(2)).is_empty()

    for number in [1, 3] { lea.send(Server.bins.move_to(number, 1)) }
    expect marks(tab).is_empty()
    expect lea.send(finishing(15)) == 1 and counts(lea) == [15, 15, 680]
  })
}

// ## Finishing

fn fill_in(tab: BrowserTab, good: Str, scrap: [Str] = ["0", "0", "0"]) {
  tab.type("Good bearings", good)
  for i, part in ["Outer rings", "Inner rings", "Balls"] { tab.type("{part} scrapped", scrap[i]) }
}

test "the form shows what will go back, and then that goes back" with scenarios, test_tabs {
  play(() => {
    (lea, ann) = (three_bins(), joined("ann"))
    _ = ann.send(to_bench(20))
    tab = ann.open_tab(each("/", "/models/1"))
    tab.click("Finish job 1")
    expect tab.value("Good bearings") == "20"
    fill_in(tab, "15", ["2", "1", "11"])
    expect tab.texts(css(".goes-back li"))
      == ["3 outer rings to OR-1", "4 inner rings to IR-2", "29 balls to B-3"]
    tab.set_network(each(:ok, :lost_reply(1)))
    tab.click("Finish job")
    expect becomes_true(45s, () => tab.is_visible("Job 1 is finished, as batch 1."))
    expect counts(lea) == [13, 14, 669] and tab.count(css(".jobs, dialog")) == 0
  })
}

test "the form explains a finish that's more than the job took" with scenarios, test_tabs {
  play(() => {
    lea = three_bins()
    _ = lea.send(to_bench(20))
    tab = lea.open_tab("/models/1")
    tab.click("Finish job 1")
    (good, scrap, why) = each(
      ("21", ["0", "0", "0"], "This job took the pieces for only 20 bearings."),
      ("15", ["6", "0", "0"], "The good bearings leave only 5 outer rings."),
      ("15", ["0", "0", "41"], "The good bearings leave only 40 balls."),
    )
    fill_in(tab, good, scrap)
    expect tab.texts(css(".goes-back")) == ["That's more than this job took."]
    tab.click("Finish job")
    expect tab.texts(css(".field-error")) == [why] and counts(lea) == [10, 10, 640]

    fill_in(tab, "15", ["-1", "0", "0"])
    tab.click("Finish job")
    expect tab.is_visible("Enter a whole number, or 0.") and counts(lea) == [10, 10, 640]
  })
}

test "a finish is refused for one part at a time, and may scrap all that's left"
    with scenarios, test_tabs {
  play(() => {
    (lea, ann) = (three_bins(), joined("ann"))
    _ = ann.send(to_bench(20))
    tab = ann.open_tab("/models/1")
    tab.click("Finish job 1")
    for (outers, too_many) in [("6", "outer"), ("5", "inner")] {
      fill_in(tab, "15", [outers, "6", "41"])
      tab.click("Finish job")
      expect tab.texts(css(".field-error, .form-error"))
        == ["The good bearings leave only 5 {too_many} rings."]
    }

    fill_in(tab, "15", ["5", "5", "40"])
    tab.click("Finish job")
    expect tab.is_visible("Job 1 is finished, as batch 1.")
    expect counts(lea) == [10, 10, 640] and story(lea) == ["lea 30", "ann -20"]
  })
}

test "only a job's taker and a leader are offered its form, and the second to finish is told"
    with scenarios, test_tabs {
  play(() => {
    (lea, ann) = (three_bins(), joined("ann"))
    _ = ann.send(to_bench(20))
    expect not joined("bo").open_tab("/models/1").is_visible("Finish job 1")
    (anns, leas) = (ann.open_tab("/models/1"), lea.open_tab("/"))
    for tab in [anns, leas] { tab.click("Finish job 1") }
    fill_in(leas, "0")
    leas.click("Finish job")
    expect leas.is_visible("Job 1 is finished, with no batch.")
    expect becomes_true(15s, () => anns.count(css(".jobs")) == 0)
    anns.click("Finish job")
    expect anns.has_text(css("dialog"), "That job has already been finished.")
    expect counts(lea) == [30, 30, 800]
  })
}

test "an open form follows whether its job is stopped" with scenarios, test_tabs {
  play(() => {
    (lea, ann) = (three_bins(), joined("ann"))
    _ = ann.send(to_bench(20))
    tab = ann.open_tab("/models/1")
    tab.click("Finish job 1")
    set_recipe(lea, Recipe { ..usual.recipe, balls: 9 })
    expect becomes_true(15s, () => tab.has_text(css("dialog"), "This job is stopped"))
    tab.click("Finish job")
    expect tab.has_text(css(".form-error"), "Job 1 is stopped")

    set_recipe(lea, Recipe { tightest: 8, loosest: 12, balls: 8 })
    expect becomes_true(15s, () => not tab.has_text(css("dialog"), "This job is stopped"))
    tab.click("Finish job")
    expect counts(lea) == [10, 10, 640] and lea.send(Server.overview.figures()).rescued == 20
    batch = lea.send(Server.batch_log.list(1, Query {})).rows[0]
    expect batch.recipe == Recipe { tightest: 8, loosest: 12, balls: 8 }
  })
}

test "one job's numbers aren't carried to another's form, and a stopped job's starts at none good"
    with scenarios, test_tabs {
  play(() => {
    lea = three_bins()
    _ = (lea.send(to_bench(20)), job_of_second_model(lea, 7))
    resize(lea, 4, 42.02)
    tab = lea.open_tab("/")
    tab.click("Finish job 1")
    fill_in(tab, "15", ["2", "1", "11"])
    if each(false, true) { tab.click("Cancel") } else { tab.press("escape") }
    tab.click("Finish job 2")
    expect tab.value("Good bearings") == "0"
    expect tab.texts(css(".goes-back li"))
      == ["7 outer rings to OR-4", "7 inner rings to IR-5", "56 balls to B-6"]
  })
}

// ## A bin's screen

test "a bin's screen and its recount form say how many of its pieces are at the bench"
    with scenarios, test_tabs {
  play(() => {
    (lea, ann) = (three_bins(), joined("ann"))
    _ = (lea.send(to_bench(3)), lea.send(finishing(0)), job_of_second_model(lea, 7))
    _ = (ann.send(to_bench(18)), lea.send(to_bench(2)))
    set_recipe(lea, Recipe { ..usual.recipe, balls: 9 })
    (bin, holds, at_bench) = each((1, "10", "20"), (2, "10", "20"), (3, "640", "160"))
    tab = joined("bo").open_tab("/bins/{bin}")
    expect tab.texts(css(".stats dd"))[..2] == [holds, at_bench]
    tab.click("Recount")
    expect tab.is_visible(
      "{at_bench} of its pieces are at the bench. A recount covers only what's in the bin."
    )
    tab.type("How many are there", "9")
    tab.click("Save count")
    expect tab.texts(css(".stats dd"))[..2] == ["9", at_bench]
  })
}

test "the forms for a recount and a move both say that one piece is at the bench"
    with scenarios, test_tabs {
  play(() => {
    (lea, ann) = (three_bins(), joined("ann"))
    _ = (lea.send(Server.models.add(looser)), ann.send(to_bench(1)))
    tab = ann.open_tab("/bins/1")
    tab.click(each("Recount", "Move to another model"))
    expect tab.has_text(css("dialog"), "1 of its pieces is at the bench.")
  })
}

test "a bin's history shows what left and what came back, by the job's number"
    with scenarios, test_tabs {
  play(() => {
    lea = three_bins()
    _ = lea.send(to_bench(4))
    _ = lea.send(Server.jobs.finish(1, Outcome { good: 0, scrap: Pieces {}, note: "Press broke" }))
    _ = lea.send(to_bench(20))
    _ = lea.send(Server.jobs.finish(2, Outcome {
      good: 15,
      scrap: Pieces { outer: 2 },
      note: "Lot 8",
    }))

    _ = lea.send(Server.batches.undo(1))
    tab = lea.open_tab("/bins/1")
    expect column(tab, 1) == [
      "Batch 1 undone From job 2",
      "Back from job 2",
      "Taken for job 2",
      "Back from job 1 Press broke",
      "Taken for job 1",
      "Counted in",
    ]
    expect column(tab, 4) == ["+17", "+3", "-20", "+4", "-4", "+30"]
  })
}
