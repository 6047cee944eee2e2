// Batches that a corrected size puts out of range, and how whoever saved it is told.
import test_server
import test_tabs { BrowserTab, css, role }
import extra/data_table { Query }
import server/scenarios { TestClient, wait }
import ../share/fit { Recipe }
import ../share/pieces { Pieces }
import ../share/wording
import ./batch_log
import ./batches
import ./bins
import ./main { play }
import ./overview
import ./helpers/screens { column, save_size, warnings }
import ./helpers/shelves { looser, stocked_shelf, three_bins, two_models, usual }
import ./helpers/users { end_session, joined, sign_in_again }
import ./helpers/work {
  as_first_set, as_now_set, assemble, counts, finishing, redate, rescued_by_model, resize,
  set_recipe, to_bench,
}

// The overview's figures for the model, in all and for this week.
fn rescued(member: TestClient) -> List<Int> {
  figures = member.send(Server.overview.figures())
  [figures.models[0].rescued, figures.rescued, figures.weeks[7].rescued]
}

test "a batch isn't rescued while a corrected size has it outside its own range"
    with scenarios, test_tabs {
  play(() => {
    lea = three_bins()
    _ = lea.send(assemble(1, 2, 3, 10))
    tab = joined("ann").open_tab("/bins/1")
    save_size(tab, "42.020")
    expect rescued(lea) == [0, 0, 0] and counts(lea) == [20, 20, 720]
    tab.click("Bins of 6204")
    wait(10m)
    expect warnings(tab)
      == ["OR-1 at 42.020 mm leaves 10 bearings out of range, and not counted as rescued: batch 1."]
    tab.click("Dismiss")
    tab.visit("/models/1/batches")
    expect tab.is_visible("Out of range")
    expect tab.texts(css(".looseness > *")) == ["30 µm now", "10 µm recorded"]

    tab.visit("/bins/1")
    save_size(tab, "42.010")
    expect warnings(tab).is_empty()
    if each(false, true) { set_recipe(lea, Recipe { ..usual.recipe, loosest: 15 }) }
    tab.visit("/models/1/batches")
    expect not tab.is_visible("Out of range") and column(tab, 3) == ["10 µm"]
    expect rescued(lea) == [10, 10, 10]
  })
}

test "a batch is judged by all three of its bins, until it's undone" with scenarios, test_tabs {
  play(() => {
    lea = three_bins()
    _ = lea.send(assemble(1, 2, 3, 10))
    resize(lea, 1, 42.02)
    resize(lea, 2, 26.01)
    tab = lea.open_tab("/models/1/batches")
    expect not tab.is_visible("Out of range") and rescued(lea) == [10, 10, 10]

    resize(lea, 3, 8.003)
    wait(5s)
    expect tab.is_visible("Out of range") and rescued(lea) == [0, 0, 0]
    expect tab.texts(css(".looseness > *")) == ["4 µm now", "10 µm recorded"]

    tab.click("Undo batch 1")
    tab.click("Undo batch")
    expect tab.is_visible("Undone by lea") and not tab.is_visible("Out of range")
    expect rescued(lea) == [0, 0, 0]
  })
}

test "a batch of scrap alone is never marked as out of range" with scenarios, test_tabs {
  play(() => {
    (lea, ann) = (three_bins(), joined("ann"))
    _ = ann.send(to_bench(20))
    resize(joined("bo"), 1, 42.02)
    _ = ann.send(finishing(0, Pieces { outer: 4 }))
    tab = ann.open_tab("/models/1/batches")
    expect counts(lea) == [26, 30, 800] and column(tab, 3) == ["30 µm"] and column(tab, 5) == ["0"]
    expect tab.count(css("tbody .danger, tbody .outside")) == 0

    tab.visit("/bins/1")
    save_size(tab, "42.030")
    expect warnings(tab).is_empty()
  })
}

// ## The warning after a new size

// Bo records 10, and Ann then opens OR-1's screen.
fn screen_after_a_batch() -> (TestClient, BrowserTab) {
  (lea, ann) = (three_bins(), joined("ann"))
  _ = joined("bo").send(assemble(1, 2, 3, 10))
  tab = ann.open_tab("/models/1/bins")
  tab.click("OR-1")
  (lea, tab)
}

test "the warning has just this bin's bad batches, each judged by its own range"
    with scenarios, test_tabs {
  play(() => {
    lea = stocked_shelf()
    _ = (
      lea.send(assemble(1, 3, 4, 1)),
      lea.send(assemble(2, 3, 4, 2)),
      lea.send(assemble(2, 3, 4, 4)),
    )
    _ = (
      lea.send(assemble(5, 6, 7, 3)),
      lea.send(Server.batches.undo(lea.send(assemble(2, 3, 4, 5)))),
    )
    resize(lea, 5, 43)
    wide = Recipe { ..usual.recipe, loosest: 40 }
    set_recipe(lea, wide)
    _ = lea.send(assemble(2, 3, 4, 1, seen: as_now_set(lea)))

    // OR-1's batch goes to 10.1 µm, and OR-2's to 20.1.
    tab = lea.open_tab("/bins/3")
    save_size(tab, "25.9899")
    expect warnings(tab) == [
      "IR-3 at 25.9899 mm leaves 6 bearings out of range, and not counted as rescued: batches 2 and 3.",
    ]
    expect rescued(lea) == [2, 2, 2]

    tab.click("Dismiss")
    tab.click("Correct details")
    expect tab.has_text(css("dialog"), "Pieces of another size get a new bin.")
    tab.type("Place (optional)", "Rack B")
    tab.click("Save details")
    expect tab.is_visible("Rack B") and warnings(tab).is_empty()
  })
}

test "a corrected size checks a moved bin's batches in each model, by their own ranges"
    with scenarios, test_tabs {
  play(() => {
    (_, ann, bo) = (two_models(), joined("ann"), joined("bo"))
    _ = ann.send(assemble(1, 2, 3, 10))
    ann.send(Server.bins.move_to(1, 2))
    _ = bo.send(assemble(1, 4, 5, 5, model_id: 2, seen: as_first_set(looser.recipe)))
    resize(bo, 1, 42.005)
    expect bo.send(Server.batch_range.of_bin(1)).batches == [2]
    expect bo.send(Server.batch_log.list(2, Query {})).rows[0].out_of_range_at == 30
    expect rescued_by_model(bo) == [10, 0]

    tab = bo.open_tab("/bins/1")
    save_size(tab, "42.011")
    expect tab.is_visible(
      "OR-1 at 42.011 mm leaves 15 bearings out of range, and not counted as rescued: batches 1 and 2."
    )
  })
}

test "whoever saves a size is warned, whatever the network does" with scenarios, test_tabs {
  play(() => {
    lea = three_bins()
    _ = lea.send(assemble(1, 2, 3, 10))
    tab = lea.open_tab("/bins/1")
    tab.set_network(each(:lost_request(1), :lost_reply(1), :late_request(5s)))
    save_size(tab, "42.020")
    if each(false, true) { tab.press("escape") }
    wait(45s)
    expect warnings(tab).size == 1 and warnings(tab)[0].ends_with("batch 1.")
  })
}

test "a member is told if their size was saved but its batches couldn't be checked"
    with scenarios, test_tabs {
  play(() => {
    (_, tab) = screen_after_a_batch()
    tab.set_network(:lost_request(test_server.every_time), only: "/_calls/batch_range/")
    save_size(tab, "42.020")
    wait(2m)
    expect tab.count(css(".toast")) == 1
      and warnings(tab) == [
        "OR-1's size is saved, but its batches couldn't be checked. Look under Batches for any that are out of range.",
      ]
  })
}

// ## The warning, when the save is in doubt

const bad_batch =
  "OR-1 at 42.020 mm leaves 10 bearings out of range, and not counted as rescued: batch 1."

fn resizes(member: TestClient) -> Int {
  member.send(Server.bins.sheet(1)).history.count(line => line.event is :remeasured(_))
}

fn press_until_closed(tab: BrowserTab) {
  for _ in 0..4 {
    if tab.is_visible("Keep mine") { tab.click("Keep mine") }
    if tab.is_visible("Save details") { tab.click("Save details") }
    wait(2s)
  }

  expect not tab.is_visible("Save details")
}

test "whoever saves a size is warned, even if its replies are lost for a minute"
    with scenarios, test_tabs {
  play(() => {
    (lea, tab) = screen_after_a_batch()
    tab.set_network(:lost_reply(test_server.every_time))
    save_size(tab, "42.020")
    wait(1m)
    if each(false, true) {
      tab.click("Cancel")
    } else {
      tab.set_network(:ok)
      press_until_closed(tab)
    }

    wait(10m)
    expect warnings(tab) == [bad_batch]
    expect resizes(lea) == 1 and rescued(lea) == [0, 0, 0]
  })
}

test "a form that's closed while its size is in doubt says where to look, until that's dismissed"
    with scenarios, test_tabs {
  play(() => {
    (_, tab) = screen_after_a_batch()
    tab.set_network(:lost_reply(test_server.every_time), only: "/_calls/")
    save_size(tab, "42.020")
    wait(1m)
    if each(false, true) { tab.press("escape") } else { tab.click("Cancel") }
    wait(2m)
    expect warnings(tab) == [
      "OR-1's size may have been saved, but its batches couldn't be checked. Look under Batches for any that are out of range.",
    ]
  })
}

test "a size that's refused leaves no doubt" with scenarios, test_tabs {
  play(() => {
    (lea, tab) = screen_after_a_batch()
    tab.click("Correct details")
    tab.type("Size (mm)", "42.020")
    match each(0..4) {
      0 => tab.type(role(:field, "Left over since"), "2028-01-01")
      1 => tab.type("Place (optional)", "x".repeat(41))
      2 => redate(lea, 1, "2026-02-01")
      else => tab.set_network(:offline)
    }

    wait(2s)
    tab.click("Save details")
    wait(1m)
    tab.click("Cancel")
    wait(5s)
    expect resizes(lea) == 0 and warnings(tab).is_empty()
  })
}

// The last three come on top of losing the saves' replies.
type Fault =
  | lost_saves
  | lost_replies
  | no_reply_at_all
  | offline
  | new_session
  | restart
  | resized_again

type Response = waits | presses | changes_place | changes_size | cancels | goes_back

fn save_size_through(tab: BrowserTab, lea: TestClient, fault: Fault) {
  match fault {
    :lost_saves => tab.set_network(:lost_request(test_server.every_time))
    :no_reply_at_all => tab.set_network(:lost_reply(test_server.every_time), only: "/_calls/")
    :offline => tab.set_network(:offline)
    else => tab.set_network(:lost_reply(test_server.every_time), only: "/_calls/bins/correct")
  }

  save_size(tab, "42.020")
  match fault {
    :new_session => {
      end_session()
      sign_in_again(tab)
    }
    :restart => {
      scenarios.kill()
      scenarios.start([])
    }
    :resized_again => resize(lea, 1, 42.025)
    else => {}
  }
}

test "whatever becomes of a new size and its form, bad batches are never left unmentioned"
    with scenarios, test_tabs {
  set_time_limit(3m)
  play(() => {
    (lea, tab) = screen_after_a_batch()
    (fault, response) = (each(Fault.all), each(Response.all))
    save_size_through(tab, lea, fault)

    // With lost replies, the page is still asking after 35 seconds, and has given up after 60.
    wait(each(35s, 60s))
    if response is :cancels {
      tab.click("Cancel")
      wait(5s)
      expect resizes(lea) == 0 or not warnings(tab).is_empty()
    }

    if response is :goes_back { tab.back() }
    tab.set_network(:ok)
    wait(30s)
    if response is :presses | :changes_place | :changes_size and tab.is_visible("Save details") {
      if response is :changes_place { tab.type("Place (optional)", "Rack B") }
      if response is :changes_size { tab.type("Size (mm)", "42.030") }
      press_until_closed(tab)
    }

    // If Lea's size has replaced hers, the form stays in doubt until she closes it.
    if fault is :resized_again and tab.is_visible("Cancel") { tab.click("Cancel") }
    wait(20s)
    (told, size) = (warnings(tab), lea.send(Server.bins.sheet(1)).bin.size)
    usual_warning = bad_batch.replace("42.020", wording.mm(size))
    expect Set.of(told).size == told.size
    if size == 42 {
      expect told.all(text => text.contains("may have been saved"))
    } else if response is :cancels | :goes_back or fault is :resized_again {
      expect told.has(usual_warning) or told.any(text => text.contains("Look under Batches"))
    } else {
      expect told.has(usual_warning)
    }
  })
}
