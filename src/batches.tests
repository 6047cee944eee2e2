import calls { Edit }
import tasks
import test_tabs { css }
import server/scenarios { TestClient, anonymous, becomes_true, wait }
import ./bins { Details }
import ./main { play }
import ./models { Settings }
import ./helpers/shelves { count_in, day, stocked_shelf, three_bins, untouched, usual }
import ./helpers/users { joined }
import ./helpers/work {
  add_to, as_first_set, assemble, counts, first_bin, new_visit, planned, recount_to, redate, resize,
}

test "a batch takes its rings and balls, even if it isn't the plan's" with scenarios {
  play(() => {
    (_, ann) = (stocked_shelf(), joined("ann"))
    expect ann.send(assemble(1, 3, 4, 25)) == 1
    expect counts(ann) == [0, 12, 5, 800, 9, 4, 30, 2]
  })
}

test "a batch that's short of any one part takes nothing" with scenarios {
  play(() => {
    lea = stocked_shelf()
    expect lea.send(assemble(2, 3, 4, 13)) fails e
      and e.message == "This needs 13 outer rings, but OR-2 now holds 12. Nothing was taken."
    expect lea.send(assemble(5, 6, 7, 5)) fails e and e.message.contains("IR-6 now holds 4")
    expect lea.send(assemble(5, 6, 7, 4)) fails e
      and e.message == "This needs 32 balls, but B-7 now holds 30. Nothing was taken."
    expect counts(lea) == untouched
  })
}

test "a batch is refused if it's out of range, or from the wrong bins" with scenarios {
  play(() => {
    lea = stocked_shelf()
    expect lea.send(assemble(1, 3, 7, 1)) fails e
      and e.message == "Those bins give a looseness of -10 µm, and it has to be 5 to 20 µm."
    expect lea.send(assemble(1, 1, 4, 1)) fails e
      and e.message == "Bin 1 doesn't hold this model's inner rings."
    expect lea.send(assemble(1, 3, 99, 1)) fails e and e.kind is :not_found
    expect anonymous().send(assemble(1, 3, 4, 1)) fails e and e.kind is :signed_out

    other = lea.send(Server.models.add(Settings { ..usual, name: "6205" }))
    assembly = Assembly { outer: 1, inner: 3, ball: 4, bearings: 1 }
    expect lea.send(Server.batches.record(other, as_first_set(usual.recipe), assembly)) fails e
      and e.message == "Bin 1 doesn't hold this model's outer rings."
    expect counts(lea) == untouched
  })
}

test "four members race for one bin of 30, with 12 each, and two succeed" with scenarios {
  play(() => {
    lea = stocked_shelf()
    members = ["ann", "bo", "cy", "di"].map(name => joined(name))
    simulate(only: [], () => {
      replies = tasks.map_index(4, i => members[i].post_call(assemble(1 + i % 2, 3, 4, 12)))
      winners = [0, 1, 2, 3].filter(i => replies[i].status() == 200)
      from_first = winners.count(i => i % 2 == 0)
      expect winners.size == 2
      expect counts(lea)[..4] == [25 - 12 * from_first, 12 * from_first - 12, 6, 808]
    })
  })
}

test "a batch is saved whole and once, even if the server crashes or its disk fails"
    with scenarios {
  play(() => {
    lea = stocked_shelf()
    same_call = lea.with_header("idempotency-key", "first-batch")
    recorded: List<Int> = [20, 12, 25, 960, 9, 4, 30, 2]
    _ = simulate(() => same_call.post_call(assemble(1, 3, 4, 5)))
    expect counts(lea) == untouched or counts(lea) == recorded
    expect same_call.send(assemble(1, 3, 4, 5)) == 1
    expect counts(lea) == recorded
  })
}

// ## Undoing

test "a batch is undone by its recorder or a leader, and only once" with scenarios {
  play(() => {
    (lea, ann, bo) = (stocked_shelf(), joined("ann"), joined("bo"))
    undoing = Server.batches.undo(ann.send(assemble(1, 3, 4, 5)))
    expect bo.send(undoing) fails e and e.message == "Only a leader can undo someone else's batch."
    allowed = [ann, copy lea]
    replies = tasks.map_index(2, i => allowed[i].post_call(undoing))
    expect replies.count(reply => reply.status() == 200) == 1
    expect lea.send(undoing) fails e and e.message == "That batch has already been undone."
    expect counts(lea) == untouched
  })
}

test "an undo doesn't add pieces that a later recount has already found" with scenarios {
  play(() => {
    lea = stocked_shelf()
    _ = lea.send(assemble(5, 6, 7, 1))
    recount_to(lea, 3, 30)
    number = lea.send(assemble(1, 3, 4, 5))
    recount_to(lea, 1, 25)
    expect lea.send(Server.batches.undo(number)) == ["OR-1"]
    expect counts(lea)[..4] == untouched[..4]
  })
}

test "an undo that races a recount never adds its pieces to those that were counted"
    with scenarios {
  play(() => {
    (lea, ann) = (stocked_shelf(), joined("ann"))
    number = lea.send(assemble(1, 3, 4, 5))
    seen = new_visit(ann, 1)
    simulate(only: [], () => {
      replies = tasks.map_index(2, i => {
        if i == 0 {
          lea.post_call(Server.batches.undo(number))
        } else {
          ann.post_call(Server.bins.recount(seen, 24))
        }
      })

      is_recounted = replies[1].status() == 200
      expect is_recounted or replies[1].contains("while you were counting")
      expect replies[0].status() == 200 and replies[0].contains("OR-1") == is_recounted
      expect counts(lea)[..4] == [if is_recounted { 24 } else { 25 }, 12, 30, 1_000]
    })
  })
}

test "an undo gives pieces back to a bin whose size has been corrected" with scenarios {
  play(() => {
    lea = stocked_shelf()
    number = lea.send(assemble(2, 3, 4, 12))
    resize(lea, 2, 42.05)
    expect lea.send(Server.batches.undo(number)) == []
    expect counts(lea) == untouched
  })
}

// Batch 1 has emptied OR-1 of January's rings, and two of December's have been added. OR-4 is
// June's.
fn refilled_shelf() -> TestClient {
  lea = three_bins(10, 10)
  _ = count_in(lea, :outer, 42.001, 10, since: "2026-06-01")
  _ = lea.send(assemble(1, 2, 3, 10))
  lea.send(add_to(1, 42, 2, day("2026-12-01")))
  lea
}

test "an undo gives rings their age back" with scenarios {
  play(() => {
    lea = refilled_shelf()
    is_resized = each(false, true)
    if is_resized { resize(lea, 1, 42.001) }
    _ = lea.send(Server.batches.undo(1))
    looseness = if is_resized { "11.0" } else { "10.0" }
    expect first_bin(lea) == "12 since 2026-01-05"
      and planned(lea) == ["10 from OR-1 IR-2 B-3 at {looseness}"]
  })
}

test "an undo leaves a date that has been corrected since the batch" with scenarios {
  play(() => {
    lea = refilled_shelf()
    redate(joined("ann"), 1, "2026-11-01")
    line = lea.send(Server.bins.sheet(1)).history[0]
    expect line.event == :redated(day("2026-12-01"), day("2026-11-01"))
    expect (line.who, line.change, line.held) == ("ann", 0, 2)
    _ = lea.send(Server.batches.undo(1))
    expect first_bin(lea) == "12 since 2026-11-01"
      and planned(lea) == ["10 from OR-4 IR-2 B-3 at 11.0"]
  })
}

test "an empty bin takes the undone pieces' date, and any other takes the earlier" with scenarios {
  play(() => {
    lea = three_bins(outers: 10)
    redate(lea, 1, "2026-06-01")
    _ = lea.send(assemble(1, 2, 3, 10))
    lea.send(add_to(1, 42, 2, day("2026-02-01")))
    _ = lea.send(assemble(1, 2, 3, 2))
    _ = lea.send(Server.batches.undo(1))
    expect first_bin(lea) == "10 since 2026-06-01"
    _ = lea.send(Server.batches.undo(2))
    expect first_bin(lea) == "12 since 2026-02-01"
  })
}

test "an undo leaves the date of a bin that gets nothing back" with scenarios {
  play(() => {
    lea = refilled_shelf()
    recount_to(lea, 1, 2)
    expect lea.send(Server.batches.undo(1)) == ["OR-1"] and first_bin(lea) == "2 since 2026-12-01"
  })
}

test "a correction that races an undo is either kept or refused" with scenarios {
  play(() => {
    (lea, ann) = (refilled_shelf(), joined("ann"))
    was = ann.send(Server.bins.sheet(1)).details
    change = Edit.of(was, Details { ..was, since: day("2026-11-01") })
    simulate(only: [], () => {
      replies = tasks.map_index(2, i => {
        if i == 0 {
          lea.post_call(Server.batches.undo(1))
        } else {
          ann.post_call(Server.bins.correct(1, change))
        }
      })

      is_corrected = replies[1].status() == 200
      expect replies[0].status() == 200
        and (is_corrected or replies[1].contains("changed_elsewhere"))
      expect first_bin(lea)
        == (if is_corrected { "12 since 2026-11-01" } else { "12 since 2026-01-05" })
    })
  })
}

// ## Through the page

test "a member records part of a line, and the plan shows the rest" with scenarios, test_tabs {
  play(() => {
    lea = stocked_shelf()
    tab = joined("ann").open_tab("/models/1")
    tab.click("Record OR-1, IR-3 and B-4")
    expect tab.value("Bearings assembled") == "18"
    expect tab.is_visible("In range, with enough for 25 bearings.")
    tab.type("Bearings assembled", "10")
    expect tab.is_visible("This takes 10 rings from each bin of rings, and 80 balls.")
    tab.click("Record batch")
    expect tab.is_visible("Batch 1 is recorded.")
    expect tab.texts(css("tbody strong")) == ["12", "8", "3"]
    expect counts(lea) == [15, 12, 20, 920, 9, 4, 30, 2]
  })
}

test "a canceled form's number isn't carried to another line" with scenarios, test_tabs {
  play(() => {
    tab = stocked_shelf().open_tab("/models/1")
    tab.click("Record OR-1, IR-3 and B-4")
    tab.type("Bearings assembled", "10")
    tab.click("Cancel")
    tab.click("Record OR-5, IR-6 and B-7")
    expect tab.value("Bearings assembled") == "3" and tab.value("Ball bin") == "7"
  })
}

test "a member tries other bins, and sees whether they fit" with scenarios, test_tabs {
  play(() => {
    lea = stocked_shelf()
    tab = lea.open_tab("/models/1")
    tab.click("Record another combination")
    tab.type("Ball bin", "7")
    expect tab.texts(css(".verdict > *")) == ["-10 µm", "Too tight. It has to be 5 to 20 µm."]
    tab.type("Outer ring bin", "5")
    expect tab.texts(css(".verdict > *")) == ["90 µm", "Too loose. It has to be 5 to 20 µm."]
    tab.type("Bearings assembled", "2")
    tab.click("Record batch")
    expect tab.has_text(css("dialog"), "Those bins give a looseness of 90 µm")

    tab.type("Inner ring bin", "6")
    expect tab.texts(css(".verdict > *")) == ["14 µm", "In range, with enough for 3 bearings."]
    tab.click("Record batch")
    expect counts(lea) == [25, 12, 30, 1_000, 7, 2, 14, 2]
  })
}

test "of two members on one line, the second keeps their bins and is told that one is empty"
    with scenarios, test_tabs {
  play(() => {
    lea = stocked_shelf()
    (ann, bo) = (joined("ann").open_tab("/models/1"), joined("bo").open_tab("/models/1"))
    for tab in [ann, bo] { tab.click("Record OR-2, IR-3 and B-4") }
    bo.set_network(:late_request(2s))
    bo.click("Record batch")
    ann.click("Record batch")
    expect becomes_true(15s, () => bo.has_text(css("dialog"), "but OR-2 now holds 0"))
    expect becomes_true(15s, () => bo.has_text(css("dialog"), "isn't enough for one bearing"))
    expect bo.value("Outer ring bin") == "2"
    expect counts(lea) == [25, 0, 18, 904, 9, 4, 30, 2]
  })
}

test "a batch is recorded once, whatever the network does" with scenarios, test_tabs {
  play(() => {
    lea = stocked_shelf()
    tab = lea.open_tab("/models/1")
    tab.click("Record OR-1, IR-3 and B-4")
    tab.type("Bearings assembled", "5")
    tab.set_network(each(:lost_request(1), :lost_reply(1), :repeat(5s)))
    tab.click("Record batch")
    wait(45s)
    expect counts(lea) == [20, 12, 25, 960, 9, 4, 30, 2]
    expect not tab.is_visible("Record batch")
  })
}
