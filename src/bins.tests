import tasks
import test_tabs { BrowserTab, css, role }
import extra/data_table { Query }
import server/scenarios { TestClient, anonymous, becomes_true, kill, start, wait }
import ./batch_log
import ./batches
import ./main { play }
import ./models { Settings }
import ./plans
import ./helpers/screens { column, save_size }
import ./helpers/shelves { count_in, day, leader_with_model, looser, three_bins, two_models }
import ./helpers/users { joined }
import ./helpers/work {
  add_to, assemble, counts, planned, recount_to, rescued_by_model, story, to_bench,
}

test "a bin's history says who changed it, and adds up to its count" with scenarios {
  play(() => {
    (lea, ann) = (leader_with_model(), joined("ann"))
    number = count_in(ann, :outer, 42, 30)
    lea.send(add_to(number, 42, 12, day("2027-03-01")))
    recount_to(ann, number, 40)
    kill()
    start([])
    found = lea.send(Server.bins.sheet(number))
    expect found.bin.count == 40
    expect found.history.map(line => "{line.who} {line.change} {line.held}")
      == ["ann -2 40", "lea 12 42", "ann 30 30"]
  })
}

test "a bin is as old as its oldest pieces, and starts afresh once it's empty" with scenarios {
  play(() => {
    lea = leader_with_model()
    number = count_in(lea, :outer, 42, 30, since: "2027-02-01")
    lea.send(add_to(number, 42, 1, day("2027-02-20")))
    expect lea.send(Server.bins.sheet(number)).bin.since == day("2027-02-01")
    lea.send(add_to(number, 42, 1, day("2027-01-10")))
    expect lea.send(Server.bins.sheet(number)).bin.since == day("2027-01-10")
    recount_to(lea, number, 0)
    lea.send(add_to(number, 42, 1, day("2027-03-01")))
    expect lea.send(Server.bins.sheet(number)).bin.since == day("2027-03-01")
  })
}

test "no bin is dated in the future" with scenarios {
  play(() => {
    (lea, tomorrow) = (leader_with_model(), day("2027-03-02"))
    number = count_in(lea, :ball, 8, 30)
    was = lea.send(Server.bins.sheet(number)).details
    why = "That day hasn't come yet."
    expect count_in(lea, :ball, 8, 30, since: "2027-03-02") fails e and e.message == why
    expect lea.send(add_to(number, 8, 1, tomorrow)) fails e and e.message == why
    expect lea.send(Server.bins.correct(number, Edit.of(was, Details {
      ..was,
      since: tomorrow,
    }))) fails e and e.message == why
  })
}

test "pieces that several people add at once are all counted" with scenarios {
  play(() => {
    members = [leader_with_model(), joined("ann"), joined("bo")]
    number = count_in(members[0], :inner, 26, 100)
    _ = tasks.map_index(3, i => {
      members[i].post_call(add_to(number, 26, i + 1, day("2027-03-01")))
    })

    expect counts(members[0]) == [106]
  })
}

test "a visitor can't count, and a bin needs a model" with scenarios {
  play(() => {
    expect count_in(joined("ann"), :outer, 42, 30) fails e and e.kind is :not_found
    _ = leader_with_model()
    expect count_in(anonymous(), :outer, 42, 30) fails e and e.kind is :signed_out
  })
}

// ## Moving a bin

fn labels(member: TestClient, model_id: Int) -> List<Text> {
  member.send(Server.bins.list(model_id)).map(bin => bin.label())
}

test "a moved bin is in its new model's plan at its own age, even after a restart" with scenarios {
  play(() => {
    (_, ann) = (two_models(), joined("ann"))
    was = ann.send(Server.bins.sheet(1)).bin
    ann.send(Server.bins.move_to(1, 2))
    if each(false, true) {
      kill()
      start([])
    }

    expect planned(ann, model_id: 2) == ["20 from OR-1 IR-4 B-5 at 25.0"]
    expect ann.send(Server.plans.sheet(2)).unpaired.map(it => "{it.rings} of {it.bin.label()}")
      == ["10 of OR-1", "20 of OR-6"]
    expect labels(ann, 1) == ["IR-2", "B-3"] and ann.send(Server.plans.sheet(1)).bearings == 0
    bin = ann.send(Server.bins.sheet(1)).bin
    expect bin == was and bin.count == 30 and bin.since == day("2026-01-05")
    expect story(ann) == ["lea 30", "ann 0 From 6204 to 6204 C3"]
  })
}

test "a batch stays with its model, and its undo finds the bin that has moved" with scenarios {
  play(() => {
    (_, ann) = (two_models(), joined("ann"))
    _ = ann.send(assemble(1, 2, 3, 10))
    ann.send(Server.bins.move_to(1, 2))
    listed = ann.send(Server.batch_log.list(1, Query {})).rows
    expect listed.map(row => row.number) == [1] and listed[0].out_of_range_at is none
    expect ann.send(Server.batch_log.list(2, Query {})).total == 0
    expect rescued_by_model(ann) == [10, 0]

    expect ann.send(Server.batches.undo(1)).is_empty()
    expect [1, 2, 3].map(number => Int(ann.send(Server.bins.sheet(number)).bin.count))
      == [30, 30, 800]
    expect labels(ann, 2) == ["OR-1", "IR-4", "B-5", "OR-6"]
  })
}

fn archive_looser(lea: TestClient) {
  _ = lea.send(Server.models.change(2, Edit.of(looser, Settings { ..looser, is_archived: true })))
}

test "balls take their age and their advice with them, even to an archived model" with scenarios {
  play(() => {
    (lea, ann) = (two_models(), joined("ann"))
    archive_looser(lea)
    ann.send(Server.bins.move_to(3, 2))
    expect planned(ann, model_id: 2) == ["20 from OR-6 IR-4 B-3 at 26.0"]
    left = ann.send(Server.plans.sheet(1))
    expect left.bearings == 0 and left.unpaired.sum(it => it.rings) == 60 and left.advice is none

    // An empty bin can be moved too, and out of an archived model.
    recount_to(ann, 5, 0)
    ann.send(Server.bins.move_to(5, 1))
    expect ann.send(Server.plans.sheet(1)).advice
      == plans.Advice { size: 8, balls: 240, bearings: 30 }
  })
}

test "a move needs a member, a bin and another model, or else adds no line" with scenarios {
  play(() => {
    (_, ann) = (two_models(), joined("ann"))
    expect ann.send(Server.bins.move_to(1, 1)) fails e and e.message == "OR-1 is already in 6204."
    expect ann.send(Server.bins.move_to(1, 3)) fails e
      and e.message == "There's no such bearing model."
    expect ann.send(Server.bins.move_to(7, 2)) fails e and e.message == "There's no such bin."
    expect anonymous().send(Server.bins.move_to(1, 2)) fails e and e.kind is :signed_out
    expect story(ann) == ["lea 30"] and labels(ann, 1) == ["OR-1", "IR-2", "B-3"]
  })
}

test "of two members who make the same move at the same moment, just one succeeds" with scenarios {
  play(() => {
    (lea, members) = (two_models(), [joined("ann"), joined("bo")])
    simulate(only: [], () => {
      replies = tasks.map_index(2, i => members[i].post_call(Server.bins.move_to(1, 2)))
      is_bos = replies[1].status() == 200
      expect replies[Int(is_bos)].status() == 200
        and replies[Int(not is_bos)].contains("OR-1 is already in 6204 C3.")
      expect story(lea) == ["lea 30", "{if is_bos { "bo" } else { "ann" }} 0 From 6204 to 6204 C3"]
    })
  })
}

test "a move is saved whole and once, even if the server crashes or its disk fails" with scenarios {
  play(() => {
    lea = two_models()
    same_call = lea.with_header("idempotency-key", "first-move")
    _ = simulate(() => same_call.post_call(Server.bins.move_to(1, 2)))
    expect (labels(lea, 1).size, labels(lea, 2).size, story(lea).size) is (3, 3, 1) | (2, 4, 2)
    same_call.send(Server.bins.move_to(1, 2))
    expect story(lea) == ["lea 30", "lea 0 From 6204 to 6204 C3"]
  })
}

// ## Through the page

test "a member counts one tray after another, and is told what to write on each"
    with scenarios, test_tabs {
  play(() => {
    _ = leader_with_model()
    tab = joined("ann").open_tab("/models/1/bins")
    expect tab.is_visible("No bin has anything in it. Count one above.")
    tab.type("Kind of part", "inner")
    tab.type(role(:field, "Left over since"), "2027-01-15")
    tab.type("Place (optional)", "Rack A")
    for (size, count) in [("26.004", "1200"), ("25.9985", "7")] {
      tab.type("Track size (mm)", size)
      tab.type("How many", count)
      tab.click("Add bin")
    }

    expect tab.is_visible("Write IR-2 on the bin of 25.9985 mm inner rings.")
    expect tab.value("How many") == "" and tab.is_focused("Track size (mm)")
    expect column(tab, 1) == ["IR-2", "IR-1"] and column(tab, 3) == ["25.9985", "26.004"]
    expect column(tab, 4) == ["7", "1,200"]
    expect column(tab, 5) == ["Jan 15, 2027", "Jan 15, 2027"]
    expect column(tab, 6) == ["Rack A", "Rack A"]
  })
}

test "a mistake in a new bin is explained" with scenarios, test_tabs {
  play(() => {
    lea = leader_with_model()
    tab = lea.open_tab("/models/1/bins")
    tab.type("Track size (mm)", "0")
    tab.type("How many", "0")
    tab.click("Add bin")
    expect tab.is_visible("Enter a size above 0, up to 9,999 mm.")
    expect tab.is_visible("Enter a whole number from 1 to 10,000,000.")
    expect counts(lea).is_empty()
  })
}

test "a member tops up, corrects and empties a bin" with scenarios, test_tabs {
  play(() => {
    lea = leader_with_model()
    tab = joined("ann").open_tab("/bins/{count_in(lea, :outer, 42, 30)}")
    tab.click("Add pieces")
    tab.type("How many more", "5")
    tab.click("Add to the bin")
    save_size(tab, "42.002")
    expect tab.texts(css(".stats dd")) == ["35", "0", "42.002 mm", "Feb 1, 2027"]

    tab.click("Recount")
    tab.type("How many are there", "0")
    tab.click("Save count")
    expect column(tab, 1)
      == ["Recounted", "Size corrected from 42.000 mm", "Counted in", "Counted in"]
    expect column(tab, 2) == ["ann", "ann", "ann", "lea"]
    expect column(tab, 4) == ["-35", "0", "+5", "+30"] and column(tab, 5) == ["0", "35", "35", "30"]

    tab.click("Bins of 6204")
    expect not tab.is_visible("OR-1")
    tab.click("Show empty bins")
    expect tab.is_visible("OR-1")
  })
}

test "a corrected date has a line in the history, even beside a corrected size"
    with scenarios, test_tabs {
  play(() => {
    _ = three_bins()
    tab = joined("ann").open_tab("/bins/1")
    wait(1h)
    tab.click("Correct details")
    tab.type("Size (mm)", "42.002")
    tab.type(role(:field, "Left over since"), "2025-11-01")
    tab.click("Save details")
    tab.click("Correct details")
    tab.type("Place (optional)", "Rack B")
    tab.click("Save details")
    expect column(tab, 1) == [
      "Date corrected from Jan 5, 2026 to Nov 1, 2025",
      "Size corrected from 42.000 mm",
      "Counted in",
    ]
    expect column(tab, 2) == ["ann", "ann", "lea"] and column(tab, 3)[0].contains("10:00")
    expect column(tab, 4) == ["0", "0", "+30"] and column(tab, 5) == ["30", "30", "30"]
  })
}

fn move_by_form(tab: BrowserTab, model_name: Str) {
  tab.click("Move to another model")
  tab.type("Move to", model_name)
  tab.click("Move bin")
}

test "a member moves a bin once, whatever the network does, and open screens follow"
    with scenarios, test_tabs {
  play(() => {
    lea = two_models()
    (old_list, new_plan) = (lea.open_tab("/models/1/bins"), lea.open_tab("/models/2"))
    tab = joined("ann").open_tab("/bins/1")
    wait(1h)
    tab.set_network(each(:ok, :lost_reply(1), :repeat(5s)))
    move_by_form(tab, "6204 C3")
    wait(45s)
    expect tab.is_visible("Bins of 6204 C3") and not tab.is_visible("Move bin")
    expect tab.texts(css(".stats dd")) == ["30", "0", "42.000 mm", "Jan 5, 2026"]
    expect tab.texts(css("td:first-child .two-lines > *"))
      == ["Moved to another model", "From 6204 to 6204 C3"]
    expect column(tab, 2) == ["ann", "lea"] and column(tab, 3)[0].contains("10:00")
    expect column(tab, 4) == ["0", "+30"] and column(tab, 5) == ["30", "30"]
    expect column(old_list, 1) == ["IR-2", "B-3"]
    expect new_plan.texts(css("tbody .tag")) == ["OR-1", "IR-4", "B-5"]
  })
}

test "a move is offered once there's another model, and one has to be chosen"
    with scenarios, test_tabs {
  play(() => {
    lea = three_bins()
    tab = joined("ann").open_tab("/bins/1")
    expect not tab.is_visible("Move to another model")
    _ = lea.send(Server.models.add(looser))
    expect becomes_true(15s, () => tab.is_visible("Move to another model"))
    _ = lea.send(Server.models.add(Settings { ..looser, name: "6004" }))
    archive_looser(lea)
    wait(5s)
    tab.click("Move to another model")
    expect tab.texts(css("dialog option")) == ["Choose a model", "6004", "6204 C3 (archived)"]
    tab.click("Move bin")
    expect tab.count(css(".field-error")) == 1 and story(lea) == ["lea 30"]

    expect not tab.has_text(css("dialog"), "at the bench")
    _ = lea.send(to_bench(20))
    wait(5s)
    expect tab.has_text(css("dialog"), "20 of its pieces are at the bench. A job is stopped")
  })
}

test "a member whose move someone else has just made is told so, and doesn't move it back"
    with scenarios, test_tabs {
  play(() => {
    lea = two_models()
    tab = joined("ann").open_tab("/bins/1")
    tab.click("Move to another model")
    tab.type("Move to", "6204 C3")
    lea.send(Server.bins.move_to(1, 2))
    wait(5s)
    tab.click("Move bin")
    expect tab.has_text(css("dialog"), "OR-1 is already in 6204 C3.")
    expect story(lea) == ["lea 30", "lea 0 From 6204 to 6204 C3"]
  })
}

test "an open form for a job or a batch says that its bin has been moved, and takes nothing"
    with scenarios, test_tabs {
  play(() => {
    lea = two_models()
    tab = joined("ann").open_tab("/models/1")
    (opener, saver) = each(("Take", "Take to the bench"), ("Record", "Record batch"))
    tab.click("{opener} OR-1, IR-2 and B-3")
    lea.send(Server.bins.move_to(1, 2))
    recount_to(lea, 3, 0)
    wait(5s)
    expect tab.texts(css("dialog .alert"))
      == ["OR-1 has been moved to 6204 C3, so it holds nothing for this model."]
    tab.click(saver)
    expect tab.has_text(css("dialog"), "Bin 1 doesn't hold this model's outer rings.")
    expect counts(lea) == [30, 0] and story(lea).size == 2
  })
}
