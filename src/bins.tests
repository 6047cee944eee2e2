import calls { ExportCall }
import tasks
import test_tabs { BrowserTab, css, role }
import server/scenarios { TestClient, anonymous, becomes_true, kill, start, wait }
import ./account { joined }
import ./main { play }
import ./models { leader_with_model }

// Scenes start on 2027-03-01.
pub fn day(text: Str) -> time.Date { time.Date.parse(text) else panic("that isn't a date") }

// Counts a new bin of model 1, and returns its number.
pub fn count_in(
  member: TestClient,
  part: Part,
  size: PartSize,
  count: Quantity,
  since: Str = "2027-02-01",
) -> Int {
  member.send(Server.bins.add(1, NewBin { part, size, count, since: day(since) })).number
}

// Returns the leader, once she has counted OR-1, IR-2 and B-3, which fit at 10 µm.
pub fn three_bins(outers: Quantity = 30, inners: Quantity = 30) -> TestClient {
  (lea, since) = (leader_with_model(), "2026-01-05")
  _ = count_in(lea, :outer, 42, outers, since: since)
  _ = count_in(lea, :inner, 25.99, inners, since: since)
  _ = count_in(lea, :ball, 8, 800, since: since)
  lea
}

// The counts of model 1's bins, in the order that they were added.
pub fn counts(member: TestClient) -> List<Int> {
  member.send(Server.bins.list(1)).map(bin => Int(bin.count))
}

pub fn recount_to(member: TestClient, number: Int, count: Recount) {
  member.send(Server.bins.recount(Seen.of(member.send(Server.bins.sheet(number)).tally), count))
}

pub fn add_to(number: Int, size: PartSize, count: Quantity, since: time.Date) -> ExportCall<()> {
  Server.bins.top_up(Seen.of(Marking { number, size }), count, since)
}

pub fn resize(member: TestClient, number: Int, size: PartSize) {
  was = member.send(Server.bins.sheet(number)).details
  _ = member.send(Server.bins.correct(number, Edit.of(was, Details { ..was, size })))
}

pub fn redate(member: TestClient, number: Int, since: Str) {
  was = member.send(Server.bins.sheet(number)).details
  _ = member.send(Server.bins.correct(number, Edit.of(was, Details { ..was, since: day(since) })))
}

test "a bin's history says who changed it, and adds up to its count" with scenarios {
  play(() => {
    (lea, ann) = (leader_with_model(), joined("ann"))
    number = count_in(ann, :outer, 42, 30)
    lea.send(add_to(number, 42, 12, day("2027-03-01")))
    recount_to(ann, number, 40)
    kill()
    start([])
    found = lea.send(Server.bins.sheet(number))
    expect found.bin.count == 40
    expect found.history.map(line => "{line.who} {line.change} {line.held}")
      == ["ann -2 40", "lea 12 42", "ann 30 30"]
  })
}

test "a bin is as old as its oldest pieces, and starts afresh once it's empty" with scenarios {
  play(() => {
    lea = leader_with_model()
    number = count_in(lea, :outer, 42, 30, since: "2027-02-01")
    lea.send(add_to(number, 42, 1, day("2027-02-20")))
    expect lea.send(Server.bins.sheet(number)).bin.since == day("2027-02-01")
    lea.send(add_to(number, 42, 1, day("2027-01-10")))
    expect lea.send(Server.bins.sheet(number)).bin.since == day("2027-01-10")
    recount_to(lea, number, 0)
    lea.send(add_to(number, 42, 1, day("2027-03-01")))
    expect lea.send(Server.bins.sheet(number)).bin.since == day("2027-03-01")
  })
}

test "no bin is dated in the future" with scenarios {
  play(() => {
    (lea, tomorrow) = (leader_with_model(), day("2027-03-02"))
    number = count_in(lea, :ball, 8, 30)
    was = lea.send(Server.bins.sheet(number)).details
    why = "That day hasn't come yet."
    expect count_in(lea, :ball, 8, 30, since: "2027-03-02") fails e and e.message == why
    expect lea.send(add_to(number, 8, 1, tomorrow)) fails e and e.message == why
    expect lea.send(Server.bins.correct(number, Edit.of(was, Details {
      ..was,
      since: tomorrow,
    }))) fails e and e.message == why
  })
}

test "a late recount is refused, even if the count has come back to what it was" with scenarios {
  play(() => {
    (lea, ann) = (leader_with_model(), joined("ann"))
    number = count_in(ann, :outer, 42, 30)
    seen = Seen.of(ann.send(Server.bins.sheet(number)).tally)
    recount_to(lea, number, 25)
    lea.send(add_to(number, 42, 5, day("2027-03-01")))
    expect ann.send(Server.bins.recount(seen, 29)) fails e
      and e.message.contains("while you were counting")
    expect counts(ann) == [30]
  })
}

test "pieces that several people add at once are all counted" with scenarios {
  play(() => {
    members = [leader_with_model(), joined("ann"), joined("bo")]
    number = count_in(members[0], :inner, 26, 100)
    _ = tasks.map_index(3, i => {
      members[i].post_call(add_to(number, 26, i + 1, day("2027-03-01")))
    })

    expect counts(members[0]) == [106]
  })
}

test "a visitor can't count, and a bin needs a model" with scenarios {
  play(() => {
    expect count_in(joined("ann"), :outer, 42, 30) fails e and e.kind is :not_found
    _ = leader_with_model()
    expect count_in(anonymous(), :outer, 42, 30) fails e and e.kind is :signed_out
  })
}

// ## Through the page

// The text of the cells in one column of the screen's table, counting from 1.
pub fn column(tab: BrowserTab, position: Int) -> List<Text> {
  tab.texts(css("tbody td:nth-child({position})"))
}

test "a member counts one tray after another, and is told what to write on each"
    with scenarios, test_tabs {
  play(() => {
    _ = leader_with_model()
    tab = joined("ann").open_tab("/models/1/bins")
    expect tab.is_visible("No bin has anything in it. Count one above.")
    tab.type("Kind of part", "inner")
    tab.type(role(:field, "Left over since"), "2027-01-15")
    tab.type("Place (optional)", "Rack A")
    for (size, count) in [("26.004", "1200"), ("25.9985", "7")] {
      tab.type("Track size (mm)", size)
      tab.type("How many", count)
      tab.click("Add bin")
    }

    expect tab.is_visible("Write IR-2 on the bin of 25.9985 mm inner rings.")
    expect tab.value("How many") == "" and tab.is_focused("Track size (mm)")
    expect column(tab, 1) == ["IR-2", "IR-1"] and column(tab, 3) == ["25.9985", "26.004"]
    expect column(tab, 4) == ["7", "1,200"]
    expect column(tab, 5) == ["Jan 15, 2027", "Jan 15, 2027"]
    expect column(tab, 6) == ["Rack A", "Rack A"]
  })
}

test "a mistake in a new bin is explained" with scenarios, test_tabs {
  play(() => {
    lea = leader_with_model()
    tab = lea.open_tab("/models/1/bins")
    tab.type("Track size (mm)", "0")
    tab.type("How many", "0")
    tab.click("Add bin")
    expect tab.is_visible("Enter a size above 0, up to 9,999 mm.")
    expect tab.is_visible("Enter a whole number from 1 to 10,000,000.")
    expect counts(lea).is_empty()
  })
}

test "a recount is stopped once if the bin changes while its form is open"
    with scenarios, test_tabs {
  play(() => {
    lea = leader_with_model()
    tab = joined("ann").open_tab("/bins/{count_in(lea, :outer, 42, 30)}")
    tab.click("Recount")
    tab.type("How many are there", "28")
    lea.send(add_to(1, 42, 5, day("2027-03-01")))
    expect becomes_true(15s, () => tab.has_text(css("dialog"), "The records say 35."))
    tab.click("Save count")
    expect counts(lea) == [35] and tab.has_text(css("dialog"), "has changed")
    tab.type("How many are there", "33")
    tab.click("Save count")
    expect counts(lea) == [33]
  })
}

test "a recount is stopped if the bin changed while its member was counting, with no form open"
    with scenarios, test_tabs {
  play(() => {
    lea = leader_with_model()
    tab = joined("ann").open_tab("/bins/{count_in(lea, :outer, 42, 30)}")
    recount_to(lea, 1, 20)
    wait(5s)
    tab.click("Recount")
    tab.type("How many are there", "28")
    tab.click("Save count")
    expect counts(lea) == [20] and tab.has_text(css("dialog"), "has changed")
  })
}

test "rings aren't added to a bin that has just been given another size" with scenarios, test_tabs {
  play(() => {
    lea = leader_with_model()
    tab = joined("ann").open_tab("/bins/{count_in(lea, :outer, 42, 30)}")
    tab.click("Add pieces")
    tab.type("How many more", "5")
    tab.set_network(:late_request(2s))
    tab.click("Add to the bin")
    resize(lea, 1, 42.1)
    wait(5s)
    expect counts(lea) == [30] and tab.has_text(css("dialog"), "changed this bin's size")
  })
}

test "a member isn't stopped by a size that they corrected themselves" with scenarios, test_tabs {
  play(() => {
    lea = leader_with_model()
    tab = lea.open_tab("/bins/{count_in(lea, :outer, 42, 30)}")
    tab.click("Correct details")
    tab.type("Size (mm)", "42.002")
    tab.click("Save details")
    tab.click("Add pieces")
    tab.type("How many more", "5")
    tab.click("Add to the bin")
    expect counts(lea) == [35]
  })
}

test "a member tops up, corrects and empties a bin" with scenarios, test_tabs {
  play(() => {
    lea = leader_with_model()
    tab = joined("ann").open_tab("/bins/{count_in(lea, :outer, 42, 30)}")
    tab.click("Add pieces")
    tab.type("How many more", "5")
    tab.click("Add to the bin")
    tab.click("Correct details")
    tab.type("Size (mm)", "42.002")
    tab.click("Save details")
    expect tab.texts(css(".stats dd")) == ["35", "0", "42.002 mm", "Feb 1, 2027"]

    tab.click("Recount")
    tab.type("How many are there", "0")
    tab.click("Save count")
    expect column(tab, 1)
      == ["Recounted", "Size corrected from 42.000 mm", "Counted in", "Counted in"]
    expect column(tab, 2) == ["ann", "ann", "ann", "lea"]
    expect column(tab, 4) == ["-35", "0", "+5", "+30"] and column(tab, 5) == ["0", "35", "35", "30"]

    tab.click("Bins of 6204")
    expect not tab.is_visible("OR-1")
    tab.click("Show empty bins")
    expect tab.is_visible("OR-1")
  })
}

test "a corrected date has a line in the history, even beside a corrected size"
    with scenarios, test_tabs {
  play(() => {
    _ = three_bins()
    tab = joined("ann").open_tab("/bins/1")
    wait(1h)
    tab.click("Correct details")
    tab.type("Size (mm)", "42.002")
    tab.type(role(:field, "Left over since"), "2025-11-01")
    tab.click("Save details")
    tab.click("Correct details")
    tab.type("Place (optional)", "Rack B")
    tab.click("Save details")
    expect column(tab, 1) == [
      "Date corrected from Jan 5, 2026 to Nov 1, 2025",
      "Size corrected from 42.000 mm",
      "Counted in",
    ]
    expect column(tab, 2) == ["ann", "ann", "lea"] and column(tab, 3)[0].contains("10:00")
    expect column(tab, 4) == ["0", "0", "+30"] and column(tab, 5) == ["30", "30", "30"]
  })
}
