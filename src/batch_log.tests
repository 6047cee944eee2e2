import test_tabs { css }
import server/scenarios { TestClient, wait }
import ./main { play }
import ./helpers/screens { column }
import ./helpers/shelves { count_in, leader_with_model, stocked_shelf, three_bins }
import ./helpers/users { joined }
import ./helpers/work { assemble, finishing, resize, to_bench }

test "the batches are listed newest first, and can be searched" with scenarios, test_tabs {
  play(() => {
    (lea, ann) = (stocked_shelf(), joined("ann"))
    tab = lea.open_tab("/models/1/batches")
    expect tab.is_visible("No batch has been recorded yet.")
    _ = lea.send(assemble(2, 3, 4, 12))
    _ = ann.send(assemble(5, 6, 7, 3, note: "Lot 88"))
    tab.reload()
    expect tab.texts(css("tbody strong")) == ["Batch 2", "Batch 1"]
    expect tab.texts(css("tbody .tag")) == ["OR-5", "IR-6", "B-7", "OR-2", "IR-3", "B-4"]
    expect column(tab, 3) == ["14 µm", "20 µm"] and column(tab, 5) == ["3", "12"]
    expect tab.texts(css("td:nth-child(4) .two-lines span")) == ["ann", "lea"]

    tab.type("Person, bin or note", each("ann", "IR-6", "lot 88"))
    wait(2s)
    expect tab.texts(css("tbody strong")) == ["Batch 2"]
  })
}

// The numbers of the batches that a search finds.
fn found_by(member: TestClient, search: Str) -> List<Int> {
  member.send(Server.batch_log.list(1, Query { search })).rows.map(row => row.number)
}

test "a search for OR-1 doesn't find OR-12's batches, unless a note has it" with scenarios {
  play(() => {
    lea = three_bins()
    for _ in 4..=12 { _ = count_in(lea, :outer, 42, 5) }
    _ = (lea.send(assemble(1, 2, 3, 1)), lea.send(assemble(12, 2, 3, 1)))
    expect found_by(lea, "OR-1") == [1] and found_by(lea, "or-1") == [1]
    expect found_by(lea, "OR-12") == [2]

    // Part of a label, and any part of a name or a note, still matches.
    _ = lea.send(assemble(4, 2, 3, 1, note: "Was in OR-11"))
    _ = joined("bob-30").send(assemble(5, 2, 3, 1))
    expect found_by(lea, "OR-1") == [3, 1] and found_by(lea, "was OR-1") == [3]
    expect found_by(lea, "B-30") == [4] and found_by(lea, "r-1") == [3, 2, 1]
    expect found_by(lea, "OR-") == [4, 3, 2, 1]
  })
}

test "every label finds just the batches that drew on it, even if no bin has it" with scenarios {
  play(() => {
    lea = leader_with_model()
    var drawn = List<List<Text>>()
    for _ in 0..12 {
      (outer, inner, ball) =
        (count_in(lea, :outer, 42, 1), count_in(lea, :inner, 25.99, 1), count_in(lea, :ball, 8, 8))
      _ = lea.send(assemble(outer, inner, ball, 1))
      drawn.push(["OR-{outer}", "IR-{inner}", "B-{ball}"])
    }

    code = each("OR", "IR", "B")
    for number in 1..=37 {
      label = "{code}-{number}"
      expected: List<Int> = if drawn.find_where(labels => labels.has(label)) is some(i) {
        [i + 1]
      } else {
        []
      }

      expect found_by(lea, label) == expected and found_by(lea, label.lower_ascii()) == expected
    }
  })
}

test "a batch keeps the looseness that it was made to" with scenarios {
  play(() => {
    lea = stocked_shelf()
    _ = lea.send(assemble(1, 3, 4, 1))
    resize(lea, 1, 42.5)
    expect lea.send(Server.batch_log.list(1, Query {})).rows[0].looseness == 10
  })
}

test "the second page starts where the first one ends" with scenarios, test_tabs {
  play(() => {
    lea = stocked_shelf()
    for i in 0..27 {
      _ = lea.send(assemble(if i < 25 { 1 } else { 2 }, 3, 4, 1))
    }

    tab = lea.open_tab("/models/1/batches")
    expect tab.texts(css("tbody strong")).last() == "Batch 3"
    tab.click("Next page")
    expect tab.texts(css("tbody strong")) == ["Batch 2", "Batch 1"]
  })
}

test "a job's batch is in its finisher's name, and shows its job, its taker and its scrap"
    with scenarios, test_tabs {
  play(() => {
    (lea, ann) = (three_bins(), joined("ann"))
    _ = (lea.send(assemble(1, 2, 3, 1)), ann.send(to_bench(20)))
    _ = lea.send(finishing(15, Pieces { outer: 2, inner: 1, ball: 11 }))
    tab = lea.open_tab("/models/1/batches")
    expect column(tab, 1) == [
      "Batch 2 Job 1, taken by ann Scrapped 2 outer rings, 1 inner ring, and 11 balls",
      "Batch 1",
    ]
    expect tab.texts(css("td:nth-child(4) .two-lines span")) == ["lea", "lea"]
    expect column(tab, 5) == ["15", "1"]
    expect found_by(lea, "ann") == [2] and found_by(lea, "job 1") == [2]
  })
}
