// Undoing a batch, which batches.stet does.
import calls { Edit }
import tasks
import test_tabs { css }
import server/scenarios { TestClient, wait }
import ../share/pieces { Amount, Pieces }
import ./batches
import ./bins { Details }
import ./jobs { GoodBearings }
import ./main { play }
import ./people
import ./helpers/screens { column, warnings }
import ./helpers/shelves { count_in, day, stocked_shelf, three_bins, two_models, untouched }
import ./helpers/users { invited, joined, signed_in }
import ./helpers/work {
  add_to, assemble, counts, finishing, first_bin, new_visit, planned, recount_to, redate,
  refilled_bin, resize, to_bench,
}

test "a batch is undone by its recorder or a leader, and only once" with scenarios {
  play(() => {
    (lea, ann, bo) = (stocked_shelf(), joined("ann"), joined("bo"))
    undoing = Server.batches.undo(ann.send(assemble(1, 3, 4, 5)))
    expect bo.send(undoing) fails e and e.message == "Only a leader can undo someone else's batch."
    allowed = [ann, copy lea]
    replies = tasks.map_index(2, i => allowed[i].post_call(undoing))
    expect replies.count(reply => reply.status() == 200) == 1
    expect lea.send(undoing) fails e and e.message == "That batch has already been undone."
    expect counts(lea) == untouched
  })
}

test "an undo doesn't add pieces that a later recount has already found" with scenarios {
  play(() => {
    lea = stocked_shelf()
    _ = lea.send(assemble(5, 6, 7, 1))
    recount_to(lea, 3, 30)
    number = lea.send(assemble(1, 3, 4, 5))
    recount_to(lea, 1, 25)
    expect lea.send(Server.batches.undo(number)) == ["OR-1"]
    expect counts(lea)[..4] == untouched[..4]
  })
}

test "an undo that races a recount never adds its pieces to those that were counted"
    with scenarios {
  play(() => {
    (lea, ann) = (stocked_shelf(), joined("ann"))
    number = lea.send(assemble(1, 3, 4, 5))
    seen = new_visit(ann, 1)
    simulate(only: [], () => {
      replies = tasks.map_index(2, i => {
        if i == 0 {
          lea.post_call(Server.batches.undo(number))
        } else {
          ann.post_call(Server.bins.recount(seen, 24))
        }
      })

      is_recounted = replies[1].status() == 200
      expect is_recounted or replies[1].contains("while you were counting")
      expect replies[0].status() == 200 and replies[0].contains("OR-1") == is_recounted
      expect counts(lea)[..4] == [if is_recounted { 24 } else { 25 }, 12, 30, 1_000]
    })
  })
}

test "an undo gives pieces back to a bin whose size has been corrected" with scenarios {
  play(() => {
    lea = stocked_shelf()
    number = lea.send(assemble(2, 3, 4, 12))
    resize(lea, 2, 42.05)
    expect lea.send(Server.batches.undo(number)) == []
    expect counts(lea) == untouched
  })
}

// ## Dates

// Batch 1 has emptied OR-1 of January's rings, and two of December's have been added. OR-4 is
// June's.
fn refilled_shelf() -> TestClient {
  lea = three_bins(10, 10)
  _ = count_in(lea, :outer, 42.001, 10, since: "2026-06-01")
  _ = lea.send(assemble(1, 2, 3, 10))
  lea.send(add_to(1, 42, 2, day("2026-12-01")))
  lea
}

test "an undo gives rings their age back" with scenarios {
  play(() => {
    lea = refilled_shelf()
    is_resized = each(false, true)
    if is_resized { resize(lea, 1, 42.001) }
    _ = lea.send(Server.batches.undo(1))
    looseness = if is_resized { "11.0" } else { "10.0" }
    expect first_bin(lea) == "12 since 2026-01-05"
      and planned(lea) == ["10 from OR-1 IR-2 B-3 at {looseness}"]
  })
}

test "an undo leaves a date that has been corrected since the batch" with scenarios {
  play(() => {
    lea = refilled_shelf()
    redate(joined("ann"), 1, "2026-11-01")
    line = lea.send(Server.bins.sheet(1)).history[0]
    expect line.event == :redated(day("2026-12-01"), day("2026-11-01"))
    expect (line.who, line.change, line.held) == ("ann", 0, 2)
    _ = lea.send(Server.batches.undo(1))
    expect first_bin(lea) == "12 since 2026-11-01"
      and planned(lea) == ["10 from OR-4 IR-2 B-3 at 11.0"]
  })
}

test "an empty bin takes the undone pieces' date, and any other takes the earlier" with scenarios {
  play(() => {
    lea = three_bins(outers: 10)
    redate(lea, 1, "2026-06-01")
    _ = lea.send(assemble(1, 2, 3, 10))
    lea.send(add_to(1, 42, 2, day("2026-02-01")))
    _ = lea.send(assemble(1, 2, 3, 2))
    _ = lea.send(Server.batches.undo(1))
    expect first_bin(lea) == "10 since 2026-06-01"
    _ = lea.send(Server.batches.undo(2))
    expect first_bin(lea) == "12 since 2026-02-01"
  })
}

test "an undo leaves the date of a bin that gets nothing back" with scenarios {
  play(() => {
    lea = refilled_shelf()
    recount_to(lea, 1, 2)
    expect lea.send(Server.batches.undo(1)) == ["OR-1"] and first_bin(lea) == "2 since 2026-12-01"
  })
}

test "a correction that races an undo is either kept or refused" with scenarios {
  play(() => {
    (lea, ann) = (refilled_shelf(), joined("ann"))
    was = ann.send(Server.bins.sheet(1)).details
    change = Edit.of(was, Details { ..was, since: day("2026-11-01") })
    simulate(only: [], () => {
      replies = tasks.map_index(2, i => {
        if i == 0 {
          lea.post_call(Server.batches.undo(1))
        } else {
          ann.post_call(Server.bins.correct(1, change))
        }
      })

      is_corrected = replies[1].status() == 200
      expect replies[0].status() == 200
        and (is_corrected or replies[1].contains("changed_elsewhere"))
      expect first_bin(lea)
        == (if is_corrected { "12 since 2026-11-01" } else { "12 since 2026-01-05" })
    })
  })
}

// ## A job's batch

test "only a leader undoes the batch that a leader finished for someone else" with scenarios {
  play(() => {
    (lea, ann) = (two_models(), joined("ann"))
    _ = (ann.send(to_bench(20)), lea.send(finishing(15)))
    expect ann.send(Server.batches.undo(1)) fails e and e.kind is :forbidden
    expect lea.send(Server.batches.undo(1)).is_empty() and counts(lea) == [30, 30, 800]
  })
}

test "a former leader can't undo the batch that they finished for someone else"
    with scenarios, test_tabs {
  play(() => {
    (lea, ann, (cy, id)) = (three_bins(), joined("ann"), invited("cy", :leader))
    _ = (ann.send(to_bench(20)), cy.send(finishing(15)))
    _ = (cy.send(to_bench(5)), cy.send(finishing(5, job: 2)))
    tab = cy.open_tab("/models/1/batches")
    expect counts(lea) == [10, 10, 640] and tab.is_visible("Undo batch 1")

    signed_in("admin").send(Server.people.set_role(id, :member))
    wait(5s)
    expect tab.is_visible("Undo batch 2") and not tab.is_visible("Undo batch 1")
    for member in [cy, ann] {
      expect member.send(Server.batches.undo(1)) fails e and e.kind is :forbidden
    }

    tab.click("Undo batch 2")
    tab.click("Undo batch")
    expect counts(lea) == [15, 15, 680]
    expect lea.send(Server.batches.undo(1)).is_empty() and counts(lea) == [30, 30, 800]
  })
}

test "an undo gives back the good bearings' pieces and the scrap, and the job stays finished"
    with scenarios {
  play(() => {
    (lea, ann) = (three_bins(), joined("ann"))
    _ = (ann.send(to_bench(20)), ann.send(finishing(15, Pieces { outer: 2, inner: 1, ball: 11 })))
    expect ann.send(Server.batches.undo(1)).is_empty() and counts(lea) == [30, 30, 800]
    expect ann.send(finishing(15)) fails e and e.message == "That job has already been finished."
  })
}

test "a bin gets nothing from an undo only if it was recounted after the finish" with scenarios {
  play(() => {
    (lea, ann, bo) = (three_bins(), joined("ann"), joined("bo"))
    _ = ann.send(to_bench(20))
    recount_to(bo, 1, 9)
    _ = lea.send(finishing(15))
    recount_to(bo, 2, 13)
    expect ann.send(Server.batches.undo(1)) fails e and e.kind is :forbidden
    expect lea.send(Server.batches.left_out_of_undo(1)) == ["IR-2"]
    expect lea.send(Server.batches.undo(1)) == ["IR-2"] and counts(lea) == [29, 13, 800]
  })
}

test "an undo of scrap alone leaves the other bins alone, and doesn't name them" with scenarios {
  play(() => {
    lea = refilled_bin()
    _ = lea.send(finishing(0, Pieces { inner: 4 }))
    _ = lea.send(assemble(1, 2, 3, 12))
    lea.send(add_to(1, 42, 3, day("2027-01-01")))
    recount_to(lea, 3, 700)
    expect lea.send(Server.batches.undo(1)).is_empty() and counts(lea) == [3, 18, 700]
    expect first_bin(lea) == "3 since 2027-01-01"
  })
}

// ## The question before it, and the message after

test "an undo says which bin got nothing back" with scenarios, test_tabs {
  play(() => {
    lea = stocked_shelf()
    _ = lea.send(assemble(1, 3, 4, 5))
    recount_to(lea, 3, 30)
    tab = lea.open_tab("/models/1/batches")
    tab.click("Undo batch 1")
    tab.click("Undo batch")
    expect tab.has_text(css("body"), "Nothing was added to IR-3")
  })
}

test "the question before an undo names the bin that gets nothing back, and says to recount it"
    with scenarios, test_tabs {
  play(() => {
    lea = three_bins(25, 25)
    _ = lea.send(assemble(1, 2, 3, 10))
    recount_to(lea, 1, 17)
    tab = lea.open_tab("/models/1/batches")
    tab.click("Undo batch 1")
    expect tab.texts(css("dialog p")) == [
      "This is for a batch that was recorded by mistake. Nothing will be added to OR-1, because of a later recount. Recount it after recording any replacement batch. The rest of the pieces for 10 bearings go back.",
    ]
    tab.click("Undo batch")
    expect counts(lea) == [17, 25, 800]
    expect warnings(tab) == [
      "Batch 1 is undone. Nothing was added to OR-1, because of a later recount. Recount it after recording any replacement batch.",
    ]
  })
}

test "the question before an undo doesn't name a bin whose size was corrected"
    with scenarios, test_tabs {
  play(() => {
    (_, ann) = (three_bins(), joined("ann"))
    _ = ann.send(assemble(1, 2, 3, 10))
    resize(ann, 1, 42.02)
    tab = ann.open_tab("/models/1/batches")
    tab.click("Undo batch 1")
    expect tab.texts(css("dialog p")) == [
      "This is for a batch that was recorded by mistake. The rings and balls for 10 bearings go back to their bins.",
    ]
    tab.click("Undo batch")
    expect counts(ann) == [30, 30, 800] and warnings(tab).is_empty()
  })
}

// The screen is open from before the bins change.
test "an undo's question and message name just the bins whose counts then stay as they were"
    with scenarios, test_tabs {
  set_time_limit(2m)
  play(() => {
    lea = three_bins()
    _ = lea.send(assemble(1, 2, 3, 10))
    tab = lea.open_tab("/models/1/batches")
    shelf = lea.send(Server.bins.list(1))
    for bin in shelf {
      match each(0..3) {
        0 => redate(lea, bin.number, "2026-02-01")
        1 => recount_to(lea, bin.number, 17)
        else => resize(lea, bin.number, bin.size + 0.001)
      }
    }

    before = counts(lea)
    tab.click("Undo batch 1")
    question = tab.texts(css("dialog p"))[0]
    tab.click("Undo batch")
    after = counts(lea)
    stays = [0, 1, 2].map(i => after[i] == before[i])
    for text in [question, tab.texts(css(".toast"))[0]] {
      expect shelf.map(bin => text.contains(bin.label())) == stays
      expect text.contains("after recording any replacement") == stays.has(true)
    }

    expect question.contains("go back") == stays.has(false)
  })
}

test "the message after an undo names a bin that was recounted while the question was open"
    with scenarios, test_tabs {
  play(() => {
    lea = three_bins()
    _ = lea.send(assemble(1, 2, 3, 10))
    tab = lea.open_tab("/models/1/batches")
    tab.click("Undo batch 1")
    recount_to(joined("ann"), 2, 22)
    tab.click("Undo batch")
    expect counts(lea) == [30, 22, 800] and warnings(tab)[0].contains("Nothing was added to IR-2,")
  })
}

test "a member undoes their own batch, and isn't offered anyone else's" with scenarios, test_tabs {
  play(() => {
    (lea, ann) = (stocked_shelf(), joined("ann"))
    _ = (lea.send(assemble(2, 3, 4, 12)), ann.send(assemble(1, 3, 4, 5)))
    tab = ann.open_tab("/models/1/batches")
    expect not tab.is_visible("Undo batch 1")
    expect lea.open_tab("/models/1/batches").is_visible("Undo batch 2")
    tab.click("Undo batch 2")
    tab.click("Undo batch")
    expect tab.is_visible("Undone by ann") and tab.texts(css("del")) == ["5"]
    expect not tab.is_visible("Undo batch 2")

    tab.visit("/bins/4")
    expect column(tab, 1) == ["Batch 2 undone", "Used in batch 2", "Used in batch 1", "Counted in"]
    expect column(tab, 5) == ["904", "864", "904", "1,000"]
  })
}

const recount_first = "Nothing will be added to OR-1, because of a later recount. Recount it after recording any replacement batch."

test "the question before undoing a job's batch says what goes back" with scenarios, test_tabs {
  play(() => {
    lea = three_bins()
    (good, inner, is_recounted, expected): (GoodBearings, Amount, Bool, Text) = each(
      (
        15,
        0,
        false,
        "The rings and balls for 15 bearings go back to their bins, and so does the scrap.",
      ),
      (0, 0, false, "The scrap goes back to its bins."),
      (0, 0, true, recount_first),
      (
        0,
        1,
        true,
        "{recount_first} The rest of the pieces go back, including any that were scrapped.",
      ),
    )
    _ = (lea.send(to_bench(20)), lea.send(finishing(good, Pieces { outer: 2, inner })))
    if is_recounted { recount_to(lea, 1, 9) }
    tab = lea.open_tab("/models/1/batches")
    tab.click("Undo batch 1")
    expect tab.texts(css("dialog p"))
      == ["This is for a batch that was recorded by mistake. {expected} Job 1 stays finished."]
    tab.click("Undo batch")
    expect counts(lea) == [if is_recounted { 9 } else { 30 }, 30, 800]
  })
}
