import test_tabs { BrowserTab, css }
import server/scenarios { becomes_true }
import ./batches
import ./main { play }
import ./models { Settings }
import ./helpers/screens { column }
import ./helpers/shelves { count_in, leader_with_model, stocked_shelf, usual }
import ./helpers/users { joined }
import ./helpers/work { assemble, recount_to, set_recipe, to_bench }

test "the plan shows what to assemble, oldest first" with scenarios, test_tabs {
  play(() => {
    _ = stocked_shelf()
    tab = joined("ann").open_tab("/models/1")
    expect tab.texts(css(".stats dd"))
      == ["33", "from 3 combinations", "16", "13 outer, 3 inner", "264", "of 1,030 in stock"]
    expect tab.texts(css("tbody .tag"))
      == ["OR-2", "IR-3", "B-4", "OR-1", "IR-3", "B-4", "OR-5", "IR-6", "B-7"]
    expect tab.texts(css("tbody tr:first-child .two-lines > span"))
      == ["OR-2 42.010 mm", "IR-3 25.990 mm", "B-4 8.000 mm"]
    expect column(tab, 4) == ["20 µm", "10 µm", "14 µm"]
    expect tab.texts(css("tbody strong")) == ["12", "18", "3"]
    expect tab.texts(css("td:nth-child(5) small")) == ["96 balls", "144 balls", "24 balls"]
  })
}

test "each ring with no partner is listed with what it's waiting for" with scenarios, test_tabs {
  play(() => {
    tab = stocked_shelf().open_tab("/models/1")
    expect tab.texts(css(".unpaired .tag")) == ["OR-1", "OR-5", "IR-6", "IR-8"]
    expect tab.texts(css(".unpaired strong")) == ["7 of 25", "6 of 9", "1 of 4", "2 of 2"]
    expect tab.texts(css(".unpaired p")) == [
      "The plan uses every inner ring that fits. One of 25.980 to 25.995 mm would do, with B-4.",
      "An inner ring fits, but the 8.010 mm balls run out.",
      "An outer ring fits, but the 8.010 mm balls run out.",
      "No outer ring fits with the balls in stock. One of 41.905 to 41.920 mm would do, with B-4.",
    ]
    expect tab.is_visible(
      "After this plan, 8 balls of 8.010 mm would rescue 1 more bearing from these rings."
    )
  })
}

test "the drawing has each bin of rings in order of size, and a band for each pair"
    with scenarios, test_tabs {
  play(() => {
    tab = stocked_shelf().open_tab("/models/1")
    expect tab.texts(css(".pairing-map .name")) == [
      "OR-1 · 42.000", "OR-2 · 42.010", "OR-5 · 42.100", "IR-8 · 25.900", "IR-3 · 25.990",
      "IR-6 · 26.066",
    ]
    expect tab.texts(css(".pairing-map .tally")) == [
      "18 of 25 paired", "12 of 12 paired", "3 of 9 paired", "0 of 2 paired", "30 of 30 paired",
      "3 of 4 paired",
    ]
    expect tab.count(css(".band")) == 3
  })
}

fn height_of(tab: BrowserTab, selector: Str) -> F64 {
  (tab.attribute(css(selector), "height") else "").to_float() else panic("it has a height")
}

test "the drawings are to scale" with scenarios, test_tabs {
  play(() => {
    tab = stocked_shelf().open_tab("/models/1")

    // The range runs from 20% to 80% of a gauge, and these lines are at 20, 10 and 14 µm.
    for (row, percent) in [(1, 80), (2, 40), (3, 56)] {
      style = tab.attribute(css("tr:nth-child({row}) .gauge-needle"), "style") else ""
      expect style.contains("{percent}%")
    }

    // The 46 outer rings are 340 high in all, and 18 of the first bin's 25 are paired.
    expect height_of(tab, "g:first-of-type .whole").round() == 185.0
    expect height_of(tab, "g:first-of-type .paired").round() == 133.0
  })
}

test "a ring that no size of partner could fit is called out" with scenarios, test_tabs {
  play(() => {
    lea = leader_with_model()
    _ = (count_in(lea, :outer, 4.2, 5), count_in(lea, :ball, 8, 80))
    tab = lea.open_tab("/models/1")
    expect tab.is_visible("Nothing in the bins makes a good bearing yet.")
    expect tab.is_visible("No inner ring fits with the balls in stock. Check this bin's size.")
    expect not tab.is_visible("Record another combination")
  })
}

test "balls that have run out are advised again" with scenarios, test_tabs {
  play(() => {
    lea = leader_with_model()
    _ = (count_in(lea, :outer, 42, 5), count_in(lea, :inner, 25.99, 3))
    recount_to(lea, count_in(lea, :ball, 8, 80), 0)
    tab = lea.open_tab("/models/1")
    expect tab.texts(css(".unpaired p")) == [
      "No inner ring fits with the balls in stock.",
      "No outer ring fits with the balls in stock.",
    ]
    expect tab.is_visible(
      "After this plan, 24 balls of 8.000 mm would rescue 3 more bearings from these rings."
    )
  })
}

test "a mistyped bin of balls doesn't hide the advice, once it's recounted to zero" with scenarios {
  play(() => {
    lea = leader_with_model()
    _ = (
      count_in(lea, :outer, 42, 10),
      count_in(lea, :inner, 25.975, 10),
      count_in(lea, :ball, 8, 8),
    )
    recount_to(lea, count_in(lea, :ball, 80, 800), 0)
    expect lea.send(Server.plans.sheet(1)).advice == Advice { size: 8.003, balls: 80, bearings: 10 }

    // B-3 is now empty too, but a batch has drawn on it.
    _ = lea.send(assemble(1, count_in(lea, :inner, 25.99, 1), 3, 1))
    expect lea.send(Server.plans.sheet(1)).advice == Advice { size: 8.003, balls: 72, bearings: 9 }

    // And that still counts once it's undone.
    recount_to(lea, 3, 0)
    recount_to(lea, 5, 0)
    _ = lea.send(Server.batches.undo(1))
    expect lea.send(Server.plans.sheet(1)).advice == Advice { size: 8.003, balls: 80, bearings: 10 }
  })
}

test "for the advice on balls, a job counts as drawing on its bins" with scenarios {
  play(() => {
    lea = leader_with_model()
    _ = (
      count_in(lea, :outer, 42, 10),
      count_in(lea, :inner, 25.975, 10),
      count_in(lea, :ball, 8, 8),
    )
    recount_to(lea, count_in(lea, :ball, 80, 800), 0)
    _ = lea.send(to_bench(1, outer: 1, inner: count_in(lea, :inner, 25.99, 1), ball: 3))
    expect lea.send(Server.plans.sheet(1)).advice == Advice { size: 8.003, balls: 72, bearings: 9 }
  })
}

test "an open plan follows the leader's range" with scenarios, test_tabs {
  play(() => {
    lea = stocked_shelf()
    tab = joined("ann").open_tab("/models/1")
    set_recipe(lea, Recipe { tightest: 5, loosest: 19.9, balls: 10 })
    expect becomes_true(15s, () => tab.texts(css("tbody strong")) == ["25", "3"])
    expect tab.is_visible("Looseness 5 to 19.9 µm · 10 balls per bearing")
  })
}

test "a plan has only its own model's bins, and says when there are none"
    with scenarios, test_tabs {
  play(() => {
    lea = stocked_shelf()
    id = lea.send(Server.models.add(Settings { ..usual, name: "6205" }))
    expect lea.open_tab("/models/{id}").has_text(css("main"), "There's nothing to pair.")
    expect lea.open_tab("/models/9").is_visible("There's no such bearing model.")
  })
}
