import tasks
import test_tabs { css }
import server/scenarios { anonymous, becomes_true, wait }
import ./main { play }
import ./models { Settings }
import ./helpers/screens { column }
import ./helpers/shelves { stocked_shelf, untouched, usual }
import ./helpers/users { joined }
import ./helpers/work { assemble, counts }

test "a batch takes its rings and balls, even if it isn't the plan's" with scenarios {
  play(() => {
    (_, ann) = (stocked_shelf(), joined("ann"))
    expect ann.send(assemble(1, 3, 4, 25)) == 1
    expect counts(ann) == [0, 12, 5, 800, 9, 4, 30, 2]
  })
}

test "a batch that's short of any one part takes nothing" with scenarios {
  play(() => {
    lea = stocked_shelf()
    expect lea.send(assemble(2, 3, 4, 13)) fails e
      and e.message == "This needs 13 outer rings, but OR-2 now holds 12. Nothing was taken."
    expect lea.send(assemble(5, 6, 7, 5)) fails e and e.message.contains("IR-6 now holds 4")
    expect lea.send(assemble(5, 6, 7, 4)) fails e
      and e.message == "This needs 32 balls, but B-7 now holds 30. Nothing was taken."
    expect counts(lea) == untouched
  })
}

test "a batch is refused if it's out of range, or from the wrong bins" with scenarios {
  play(() => {
    lea = stocked_shelf()
    expect lea.send(assemble(1, 3, 7, 1)) fails e
      and e.message == "Those bins give a looseness of -10 µm, and it has to be 5 to 20 µm."
    expect lea.send(assemble(1, 1, 4, 1)) fails e
      and e.message == "Bin 1 doesn't hold this model's inner rings."
    expect lea.send(assemble(1, 3, 99, 1)) fails e and e.kind is :not_found
    expect anonymous().send(assemble(1, 3, 4, 1)) fails e and e.kind is :signed_out

    other = lea.send(Server.models.add(Settings { ..usual, name: "6205" }))
    expect lea.send(assemble(1, 3, 4, 1, model_id: other)) fails e
      and e.message == "Bin 1 doesn't hold this model's outer rings."
    expect counts(lea) == untouched
  })
}

test "four members race for one bin of 30, with 12 each, and two succeed" with scenarios {
  play(() => {
    lea = stocked_shelf()
    members = ["ann", "bo", "cy", "di"].map(name => joined(name))
    simulate(only: [], () => {
      replies = tasks.map_index(4, i => members[i].post_call(assemble(1 + i % 2, 3, 4, 12)))
      winners = [0, 1, 2, 3].filter(i => replies[i].status() == 200)
      from_first = winners.count(i => i % 2 == 0)
      expect winners.size == 2
      expect counts(lea)[..4] == [25 - 12 * from_first, 12 * from_first - 12, 6, 808]
    })
  })
}

test "a batch is saved whole and once, even if the server crashes or its disk fails"
    with scenarios {
  play(() => {
    lea = stocked_shelf()
    same_call = lea.with_header("idempotency-key", "first-batch")
    recorded: List<Int> = [20, 12, 25, 960, 9, 4, 30, 2]
    _ = simulate(() => same_call.post_call(assemble(1, 3, 4, 5)))
    expect counts(lea) == untouched or counts(lea) == recorded
    expect same_call.send(assemble(1, 3, 4, 5)) == 1
    expect counts(lea) == recorded
  })
}

// ## Through the page

test "a member records part of a line, and the plan shows the rest" with scenarios, test_tabs {
  play(() => {
    lea = stocked_shelf()
    tab = joined("ann").open_tab("/models/1")
    tab.click("Record OR-1, IR-3 and B-4")
    expect tab.value("Bearings assembled") == "18"
    expect tab.is_visible("In range, with enough for 25 bearings.")
    tab.type("Bearings assembled", "10")
    expect tab.is_visible("This takes 10 rings from each bin of rings, and 80 balls.")
    tab.click("Record batch")
    expect tab.is_visible("Batch 1 is recorded.")
    expect tab.texts(css("tbody strong")) == ["12", "8", "3"]
    expect counts(lea) == [15, 12, 20, 920, 9, 4, 30, 2]
  })
}

test "a batch keeps the note that's typed on its form" with scenarios, test_tabs {
  play(() => {
    tab = stocked_shelf().open_tab("/models/1")
    tab.click("Record OR-1, IR-3 and B-4")
    tab.type("Note (optional)", "x".repeat(201))
    tab.click("Record batch")
    expect tab.texts(css(".field-error")) == ["Keep the note to 200 characters."]
    tab.type("Note (optional)", "Lot 88")
    tab.click("Record batch")
    tab.visit("/models/1/batches")
    expect column(tab, 1) == ["Batch 1 Lot 88"] and column(tab, 5) == ["18"]
  })
}

test "a canceled form's number isn't carried to another line" with scenarios, test_tabs {
  play(() => {
    tab = stocked_shelf().open_tab("/models/1")
    tab.click("Record OR-1, IR-3 and B-4")
    tab.type("Bearings assembled", "10")
    tab.click("Cancel")
    tab.click("Record OR-5, IR-6 and B-7")
    expect tab.value("Bearings assembled") == "3" and tab.value("Ball bin") == "7"
  })
}

test "a member tries other bins, and sees whether they fit" with scenarios, test_tabs {
  play(() => {
    lea = stocked_shelf()
    tab = lea.open_tab("/models/1")
    tab.click("Record another combination")
    tab.type("Ball bin", "7")
    expect tab.texts(css(".verdict > *")) == ["-10 µm", "Too tight. It has to be 5 to 20 µm."]
    tab.type("Outer ring bin", "5")
    expect tab.texts(css(".verdict > *")) == ["90 µm", "Too loose. It has to be 5 to 20 µm."]
    tab.type("Bearings assembled", "2")
    tab.click("Record batch")
    expect tab.has_text(css("dialog"), "Those bins give a looseness of 90 µm")

    tab.type("Inner ring bin", "6")
    expect tab.texts(css(".verdict > *")) == ["14 µm", "In range, with enough for 3 bearings."]
    tab.click("Record batch")
    expect counts(lea) == [25, 12, 30, 1_000, 7, 2, 14, 2]
  })
}

test "of two members on one line, the second keeps their bins and is told that one is empty"
    with scenarios, test_tabs {
  play(() => {
    lea = stocked_shelf()
    (ann, bo) = (joined("ann").open_tab("/models/1"), joined("bo").open_tab("/models/1"))
    for tab in [ann, bo] { tab.click("Record OR-2, IR-3 and B-4") }
    bo.set_network(:late_request(2s))
    bo.click("Record batch")
    ann.click("Record batch")
    expect becomes_true(15s, () => bo.has_text(css("dialog"), "but OR-2 now holds 0"))
    expect becomes_true(15s, () => bo.has_text(css("dialog"), "isn't enough for one bearing"))
    expect bo.value("Outer ring bin") == "2"
    expect counts(lea) == [25, 0, 18, 904, 9, 4, 30, 2]
  })
}

test "a batch is recorded once, whatever the network does" with scenarios, test_tabs {
  play(() => {
    lea = stocked_shelf()
    tab = lea.open_tab("/models/1")
    tab.click("Record OR-1, IR-3 and B-4")
    tab.type("Bearings assembled", "5")
    tab.set_network(each(:lost_request(1), :lost_reply(1), :repeat(5s)))
    tab.click("Record batch")
    wait(45s)
    expect counts(lea) == [20, 12, 25, 960, 9, 4, 30, 2]
    expect not tab.is_visible("Record batch")
  })
}
