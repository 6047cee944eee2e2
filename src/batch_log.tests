import test_server
import test_tabs { BrowserTab, css, role }
import server/scenarios { TestClient, wait }
import ../share/wording
import ./batches { Assembly }
import ./bins
import ./main { play }
import ./overview
import ./helpers/screens { column, save_size, warnings }
import ./helpers/shelves { count_in, leader_with_model, stocked_shelf, three_bins, usual }
import ./helpers/users { end_session, joined, sign_in_again }
import ./helpers/work {
  as_first_set, as_now_set, assemble, counts, finishing, recount_to, redate, resize, set_recipe,
  to_bench,
}

test "the batches are listed newest first, and can be searched" with scenarios, test_tabs {
  play(() => {
    (lea, ann) = (stocked_shelf(), joined("ann"))
    tab = lea.open_tab("/models/1/batches")
    expect tab.is_visible("No batch has been recorded yet.")
    _ = lea.send(assemble(2, 3, 4, 12))
    noted = Assembly { outer: 5, inner: 6, ball: 7, bearings: 3, note: "Lot 88" }
    _ = ann.send(Server.batches.record(1, as_first_set(usual.recipe), noted))
    tab.reload()
    expect tab.texts(css("tbody strong")) == ["Batch 2", "Batch 1"]
    expect tab.texts(css("tbody .tag")) == ["OR-5", "IR-6", "B-7", "OR-2", "IR-3", "B-4"]
    expect column(tab, 3) == ["14 µm", "20 µm"] and column(tab, 5) == ["3", "12"]
    expect tab.texts(css("td:nth-child(4) .two-lines span")) == ["ann", "lea"]

    tab.type("Person, bin or note", each("ann", "IR-6", "lot 88"))
    wait(2s)
    expect tab.texts(css("tbody strong")) == ["Batch 2"]
  })
}

// The numbers of the batches that a search finds.
fn found_by(member: TestClient, search: Str) -> List<Int> {
  member.send(Server.batch_log.list(1, Query { search })).rows.map(row => row.number)
}

test "a search for OR-1 doesn't find OR-12's batches, unless a note has it" with scenarios {
  play(() => {
    lea = three_bins()
    for _ in 4..=12 { _ = count_in(lea, :outer, 42, 5) }
    _ = (lea.send(assemble(1, 2, 3, 1)), lea.send(assemble(12, 2, 3, 1)))
    expect found_by(lea, "OR-1") == [1] and found_by(lea, "or-1") == [1]
    expect found_by(lea, "OR-12") == [2]

    // Part of a label, and any part of a name or a note, still matches.
    noted = Assembly { outer: 4, inner: 2, ball: 3, bearings: 1, note: "Was in OR-11" }
    _ = lea.send(Server.batches.record(1, as_first_set(usual.recipe), noted))
    _ = joined("bob-30").send(assemble(5, 2, 3, 1))
    expect found_by(lea, "OR-1") == [3, 1] and found_by(lea, "was OR-1") == [3]
    expect found_by(lea, "B-30") == [4] and found_by(lea, "r-1") == [3, 2, 1]
    expect found_by(lea, "OR-") == [4, 3, 2, 1]
  })
}

test "every label finds just the batches that drew on it, even if no bin has it" with scenarios {
  play(() => {
    lea = leader_with_model()
    var drawn = List<List<Text>>()
    for _ in 0..12 {
      (outer, inner, ball) =
        (count_in(lea, :outer, 42, 1), count_in(lea, :inner, 25.99, 1), count_in(lea, :ball, 8, 8))
      _ = lea.send(assemble(outer, inner, ball, 1))
      drawn.push(["OR-{outer}", "IR-{inner}", "B-{ball}"])
    }

    code = each("OR", "IR", "B")
    for number in 1..=37 {
      label = "{code}-{number}"
      expected: List<Int> = if drawn.find_where(labels => labels.has(label)) is some(i) {
        [i + 1]
      } else {
        []
      }

      expect found_by(lea, label) == expected and found_by(lea, label.lower_ascii()) == expected
    }
  })
}

test "a batch keeps the looseness that it was made to" with scenarios {
  play(() => {
    lea = stocked_shelf()
    _ = lea.send(assemble(1, 3, 4, 1))
    resize(lea, 1, 42.5)
    expect lea.send(Server.batch_log.list(1, Query {})).rows[0].looseness == 10
  })
}

test "the second page starts where the first one ends" with scenarios, test_tabs {
  play(() => {
    lea = stocked_shelf()
    for i in 0..27 {
      _ = lea.send(assemble(if i < 25 { 1 } else { 2 }, 3, 4, 1))
    }

    tab = lea.open_tab("/models/1/batches")
    expect tab.texts(css("tbody strong")).last() == "Batch 3"
    tab.click("Next page")
    expect tab.texts(css("tbody strong")) == ["Batch 2", "Batch 1"]
  })
}

test "an undo says which bin got nothing back" with scenarios, test_tabs {
  play(() => {
    lea = stocked_shelf()
    _ = lea.send(assemble(1, 3, 4, 5))
    recount_to(lea, 3, 30)
    tab = lea.open_tab("/models/1/batches")
    tab.click("Undo batch 1")
    tab.click("Undo batch")
    expect tab.has_text(css("body"), "Nothing was added to IR-3")
  })
}

test "the question before an undo names the bin that gets nothing back, and says to recount it"
    with scenarios, test_tabs {
  play(() => {
    lea = three_bins(25, 25)
    _ = lea.send(assemble(1, 2, 3, 10))
    recount_to(lea, 1, 17)
    tab = lea.open_tab("/models/1/batches")
    tab.click("Undo batch 1")
    expect tab.texts(css("dialog p")) == [
      "This is for a batch that was recorded by mistake. Nothing will be added to OR-1, because of a later recount. Recount it after recording any replacement batch. The rest of the pieces for 10 bearings go back.",
    ]
    tab.click("Undo batch")
    expect counts(lea) == [17, 25, 800]
    expect warnings(tab) == [
      "Batch 1 is undone. Nothing was added to OR-1, because of a later recount. Recount it after recording any replacement batch.",
    ]
  })
}

test "the question before an undo doesn't name a bin whose size was corrected"
    with scenarios, test_tabs {
  play(() => {
    (_, ann) = (three_bins(), joined("ann"))
    _ = ann.send(assemble(1, 2, 3, 10))
    resize(ann, 1, 42.02)
    tab = ann.open_tab("/models/1/batches")
    tab.click("Undo batch 1")
    expect tab.texts(css("dialog p")) == [
      "This is for a batch that was recorded by mistake. The rings and balls for 10 bearings go back to their bins.",
    ]
    tab.click("Undo batch")
    expect counts(ann) == [30, 30, 800] and warnings(tab).is_empty()
  })
}

// The screen is open from before the bins change.
test "an undo's question and message name just the bins whose counts then stay as they were"
    with scenarios, test_tabs {
  set_time_limit(2m)
  play(() => {
    lea = three_bins()
    _ = lea.send(assemble(1, 2, 3, 10))
    tab = lea.open_tab("/models/1/batches")
    shelf = lea.send(Server.bins.list(1))
    for bin in shelf {
      match each(0..3) {
        0 => redate(lea, bin.number, "2026-02-01")
        1 => recount_to(lea, bin.number, 17)
        else => resize(lea, bin.number, bin.size + 0.001)
      }
    }

    before = counts(lea)
    tab.click("Undo batch 1")
    question = tab.texts(css("dialog p"))[0]
    tab.click("Undo batch")
    after = counts(lea)
    stays = [0, 1, 2].map(i => after[i] == before[i])
    for text in [question, tab.texts(css(".toast"))[0]] {
      expect shelf.map(bin => text.contains(bin.label())) == stays
      expect text.contains("after recording any replacement") == stays.has(true)
    }

    expect question.contains("go back") == stays.has(false)
  })
}

test "the message after an undo names a bin that was recounted while the question was open"
    with scenarios, test_tabs {
  play(() => {
    lea = three_bins()
    _ = lea.send(assemble(1, 2, 3, 10))
    tab = lea.open_tab("/models/1/batches")
    tab.click("Undo batch 1")
    recount_to(joined("ann"), 2, 22)
    tab.click("Undo batch")
    expect counts(lea) == [30, 22, 800] and warnings(tab)[0].contains("Nothing was added to IR-2,")
  })
}

test "a member undoes their own batch, and isn't offered anyone else's" with scenarios, test_tabs {
  play(() => {
    (lea, ann) = (stocked_shelf(), joined("ann"))
    _ = (lea.send(assemble(2, 3, 4, 12)), ann.send(assemble(1, 3, 4, 5)))
    tab = ann.open_tab("/models/1/batches")
    expect not tab.is_visible("Undo batch 1")
    expect lea.open_tab("/models/1/batches").is_visible("Undo batch 2")
    tab.click("Undo batch 2")
    tab.click("Undo batch")
    expect tab.is_visible("Undone by ann") and tab.texts(css("del")) == ["5"]
    expect not tab.is_visible("Undo batch 2")

    tab.visit("/bins/4")
    expect column(tab, 1) == ["Batch 2 undone", "Used in batch 2", "Used in batch 1", "Counted in"]
    expect column(tab, 5) == ["904", "864", "904", "1,000"]
  })
}

// ## Batches that a corrected size puts out of range

// The overview's figures for the model, in all and for this week.
fn rescued(member: TestClient) -> List<Int> {
  figures = member.send(Server.overview.figures())
  [figures.models[0].rescued, figures.rescued, figures.weeks[7].rescued]
}

test "a batch isn't rescued while a corrected size has it outside its own range"
    with scenarios, test_tabs {
  play(() => {
    lea = three_bins()
    _ = lea.send(assemble(1, 2, 3, 10))
    tab = joined("ann").open_tab("/bins/1")
    save_size(tab, "42.020")
    expect rescued(lea) == [0, 0, 0] and counts(lea) == [20, 20, 720]
    tab.click("Bins of 6204")
    wait(10m)
    expect warnings(tab)
      == ["OR-1 at 42.020 mm leaves 10 bearings out of range, and not counted as rescued: batch 1."]
    tab.click("Dismiss")
    tab.visit("/models/1/batches")
    expect tab.is_visible("Out of range")
    expect tab.texts(css(".looseness > *")) == ["30 µm now", "10 µm recorded"]

    tab.visit("/bins/1")
    save_size(tab, "42.010")
    expect warnings(tab).is_empty()
    if each(false, true) { set_recipe(lea, Recipe { ..usual.recipe, loosest: 15 }) }
    tab.visit("/models/1/batches")
    expect not tab.is_visible("Out of range") and column(tab, 3) == ["10 µm"]
    expect rescued(lea) == [10, 10, 10]
  })
}

test "a batch is judged by all three of its bins, until it's undone" with scenarios, test_tabs {
  play(() => {
    lea = three_bins()
    _ = lea.send(assemble(1, 2, 3, 10))
    resize(lea, 1, 42.02)
    resize(lea, 2, 26.01)
    tab = lea.open_tab("/models/1/batches")
    expect not tab.is_visible("Out of range") and rescued(lea) == [10, 10, 10]

    resize(lea, 3, 8.003)
    wait(5s)
    expect tab.is_visible("Out of range") and rescued(lea) == [0, 0, 0]
    expect tab.texts(css(".looseness > *")) == ["4 µm now", "10 µm recorded"]

    tab.click("Undo batch 1")
    tab.click("Undo batch")
    expect tab.is_visible("Undone by lea") and not tab.is_visible("Out of range")
    expect rescued(lea) == [0, 0, 0]
  })
}

test "the warning has just this bin's bad batches, each judged by its own range"
    with scenarios, test_tabs {
  play(() => {
    lea = stocked_shelf()
    _ = (
      lea.send(assemble(1, 3, 4, 1)),
      lea.send(assemble(2, 3, 4, 2)),
      lea.send(assemble(2, 3, 4, 4)),
    )
    _ = (
      lea.send(assemble(5, 6, 7, 3)),
      lea.send(Server.batches.undo(lea.send(assemble(2, 3, 4, 5)))),
    )
    resize(lea, 5, 43)
    wide = Recipe { ..usual.recipe, loosest: 40 }
    set_recipe(lea, wide)
    _ = lea.send(Server.batches.record(1, as_now_set(lea), Assembly {
      outer: 2,
      inner: 3,
      ball: 4,
      bearings: 1,
    }))

    // OR-1's batch goes to 10.1 µm, and OR-2's to 20.1.
    tab = lea.open_tab("/bins/3")
    save_size(tab, "25.9899")
    expect warnings(tab) == [
      "IR-3 at 25.9899 mm leaves 6 bearings out of range, and not counted as rescued: batches 2 and 3.",
    ]
    expect rescued(lea) == [2, 2, 2]

    tab.click("Dismiss")
    tab.click("Correct details")
    expect tab.has_text(css("dialog"), "Pieces of another size get a new bin.")
    tab.type("Place (optional)", "Rack B")
    tab.click("Save details")
    expect tab.is_visible("Rack B") and warnings(tab).is_empty()
  })
}

test "whoever saves a size is warned, whatever the network does" with scenarios, test_tabs {
  play(() => {
    lea = three_bins()
    _ = lea.send(assemble(1, 2, 3, 10))
    tab = lea.open_tab("/bins/1")
    tab.set_network(each(:lost_request(1), :lost_reply(1), :late_request(5s)))
    save_size(tab, "42.020")
    if each(false, true) { tab.press("escape") }
    wait(45s)
    expect warnings(tab).size == 1 and warnings(tab)[0].ends_with("batch 1.")
  })
}

test "a member is told if their size was saved but its batches couldn't be checked"
    with scenarios, test_tabs {
  play(() => {
    lea = three_bins()
    _ = lea.send(assemble(1, 2, 3, 10))
    tab = lea.open_tab("/bins/1")
    tab.set_network(:lost_request(test_server.every_time), only: "/_calls/batch_range/")
    save_size(tab, "42.020")
    wait(2m)
    expect warnings(tab).size == 1 and warnings(tab)[0].contains("couldn't be checked")
  })
}

const bad_batch =
  "OR-1 at 42.020 mm leaves 10 bearings out of range, and not counted as rescued: batch 1."

// Bo records 10, and Ann then opens OR-1's screen.
fn screen_after_a_batch() -> (TestClient, BrowserTab) {
  (lea, ann) = (three_bins(), joined("ann"))
  _ = joined("bo").send(assemble(1, 2, 3, 10))
  tab = ann.open_tab("/models/1/bins")
  tab.click("OR-1")
  (lea, tab)
}

fn resizes(member: TestClient) -> Int {
  member.send(Server.bins.sheet(1)).history.count(line => line.event is :remeasured(_))
}

fn press_until_closed(tab: BrowserTab) {
  for _ in 0..4 {
    if tab.is_visible("Keep mine") { tab.click("Keep mine") }
    if tab.is_visible("Save details") { tab.click("Save details") }
    wait(2s)
  }

  expect not tab.is_visible("Save details")
}

test "whoever saves a size is warned, even if its replies are lost for a minute"
    with scenarios, test_tabs {
  play(() => {
    (lea, tab) = screen_after_a_batch()
    tab.set_network(:lost_reply(test_server.every_time))
    save_size(tab, "42.020")
    wait(1m)
    if each(false, true) {
      tab.click("Cancel")
    } else {
      tab.set_network(:ok)
      press_until_closed(tab)
    }

    wait(10m)
    expect warnings(tab) == [bad_batch]
    expect resizes(lea) == 1 and rescued(lea) == [0, 0, 0]
  })
}

test "a form that's closed while its size is in doubt says where to look, until that's dismissed"
    with scenarios, test_tabs {
  play(() => {
    (_, tab) = screen_after_a_batch()
    tab.set_network(:lost_reply(test_server.every_time), only: "/_calls/")
    save_size(tab, "42.020")
    wait(1m)
    if each(false, true) { tab.press("escape") } else { tab.click("Cancel") }
    wait(2m)
    expect warnings(tab) == [
      "OR-1's size may have been saved, but its batches couldn't be checked. Look under Batches for any that are out of range.",
    ]
  })
}

test "a size that's refused leaves no doubt" with scenarios, test_tabs {
  play(() => {
    (lea, tab) = screen_after_a_batch()
    tab.click("Correct details")
    tab.type("Size (mm)", "42.020")
    match each(0..4) {
      0 => tab.type(role(:field, "Left over since"), "2028-01-01")
      1 => tab.type("Place (optional)", "x".repeat(41))
      2 => redate(lea, 1, "2026-02-01")
      else => tab.set_network(:offline)
    }

    wait(2s)
    tab.click("Save details")
    wait(1m)
    tab.click("Cancel")
    wait(5s)
    expect resizes(lea) == 0 and warnings(tab).is_empty()
  })
}

// The last three come on top of losing the saves' replies.
type Fault =
  | lost_saves
  | lost_replies
  | no_reply_at_all
  | offline
  | new_session
  | restart
  | resized_again

type Response = waits | presses | changes_place | changes_size | cancels | goes_back

fn save_size_through(tab: BrowserTab, lea: TestClient, fault: Fault) {
  match fault {
    :lost_saves => tab.set_network(:lost_request(test_server.every_time))
    :no_reply_at_all => tab.set_network(:lost_reply(test_server.every_time), only: "/_calls/")
    :offline => tab.set_network(:offline)
    else => tab.set_network(:lost_reply(test_server.every_time), only: "/_calls/bins/correct")
  }

  save_size(tab, "42.020")
  match fault {
    :new_session => {
      end_session()
      sign_in_again(tab)
    }
    :restart => {
      scenarios.kill()
      scenarios.start([])
    }
    :resized_again => resize(lea, 1, 42.025)
    else => {}
  }
}

test "whatever becomes of a new size and its form, bad batches are never left unmentioned"
    with scenarios, test_tabs {
  set_time_limit(3m)
  play(() => {
    (lea, tab) = screen_after_a_batch()
    (fault, response) = (each(Fault.all), each(Response.all))
    save_size_through(tab, lea, fault)

    // With lost replies, the page is still asking after 35 seconds, and has given up after 60.
    wait(each(35s, 60s))
    if response is :cancels {
      tab.click("Cancel")
      wait(5s)
      expect resizes(lea) == 0 or not warnings(tab).is_empty()
    }

    if response is :goes_back { tab.back() }
    tab.set_network(:ok)
    wait(30s)
    if response is :presses | :changes_place | :changes_size and tab.is_visible("Save details") {
      if response is :changes_place { tab.type("Place (optional)", "Rack B") }
      if response is :changes_size { tab.type("Size (mm)", "42.030") }
      press_until_closed(tab)
    }

    // If Lea's size has replaced hers, the form stays in doubt until she closes it.
    if fault is :resized_again and tab.is_visible("Cancel") { tab.click("Cancel") }
    wait(20s)
    (told, size) = (warnings(tab), lea.send(Server.bins.sheet(1)).bin.size)
    usual_warning = bad_batch.replace("42.020", wording.mm(size))
    expect Set.of(told).size == told.size
    if size == 42 {
      expect told.all(text => text.contains("may have been saved"))
    } else if response is :cancels | :goes_back or fault is :resized_again {
      expect told.has(usual_warning) or told.any(text => text.contains("Look under Batches"))
    } else {
      expect told.has(usual_warning)
    }
  })
}

// ## Jobs' batches

test "a job's batch is in its finisher's name, and shows its job, its taker and its scrap"
    with scenarios, test_tabs {
  play(() => {
    (lea, ann) = (three_bins(), joined("ann"))
    _ = (lea.send(assemble(1, 2, 3, 1)), ann.send(to_bench(20)))
    _ = lea.send(finishing(15, Pieces { outer: 2, inner: 1, ball: 11 }))
    tab = lea.open_tab("/models/1/batches")
    expect column(tab, 1) == [
      "Batch 2 Job 1, taken by ann Scrapped 2 outer rings, 1 inner ring, and 11 balls",
      "Batch 1",
    ]
    expect tab.texts(css("td:nth-child(4) .two-lines span")) == ["lea", "lea"]
    expect column(tab, 5) == ["15", "1"]
    expect found_by(lea, "ann") == [2] and found_by(lea, "job 1") == [2]
  })
}

test "a batch of scrap alone is never marked as out of range" with scenarios, test_tabs {
  play(() => {
    (lea, ann) = (three_bins(), joined("ann"))
    _ = ann.send(to_bench(20))
    resize(joined("bo"), 1, 42.02)
    _ = ann.send(finishing(0, Pieces { outer: 4 }))
    tab = ann.open_tab("/models/1/batches")
    expect counts(lea) == [26, 30, 800] and column(tab, 3) == ["30 µm"] and column(tab, 5) == ["0"]
    expect tab.count(css("tbody .danger, tbody .outside")) == 0

    tab.visit("/bins/1")
    save_size(tab, "42.030")
    expect warnings(tab).is_empty()
  })
}

const recount_first = "Nothing will be added to OR-1, because of a later recount. Recount it after recording any replacement batch."

test "the question before undoing a job's batch says what goes back" with scenarios, test_tabs {
  play(() => {
    lea = three_bins()
    (good, inner, is_recounted, expected): (rows.GoodBearings, pieces.Amount, Bool, Text) = each(
      (
        15,
        0,
        false,
        "The rings and balls for 15 bearings go back to their bins, and so does the scrap.",
      ),
      (0, 0, false, "The scrap goes back to its bins."),
      (0, 0, true, recount_first),
      (
        0,
        1,
        true,
        "{recount_first} The rest of the pieces go back, including any that were scrapped.",
      ),
    )
    _ = (lea.send(to_bench(20)), lea.send(finishing(good, Pieces { outer: 2, inner })))
    if is_recounted { recount_to(lea, 1, 9) }
    tab = lea.open_tab("/models/1/batches")
    tab.click("Undo batch 1")
    expect tab.texts(css("dialog p"))
      == ["This is for a batch that was recorded by mistake. {expected} Job 1 stays finished."]
    tab.click("Undo batch")
    expect counts(lea) == [if is_recounted { 9 } else { 30 }, 30, 800]
  })
}
