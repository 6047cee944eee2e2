// A member reads a screen, works at the bench, and only then saves. Something else may have changed
// in between.
import calls { Edit }
import test_server
import test_tabs { BrowserTab, css }
import server/scenarios { TestClient, becomes_true, kill, start, wait }
import ../share/fit { Recipe }
import ../share/pieces { Pieces }
import ./bins
import ./main { play }
import ./models { Settings }
import ./plans
import ./helpers/screens { column }
import ./helpers/shelves {
  count_in, day, leader_with_model, looser, stocked_shelf, three_bins, two_models, untouched, usual,
}
import ./helpers/users { end_session, joined, sign_in_again, signed_in }
import ./helpers/work {
  add_to, as_now_set, assemble, counts, finishing, new_visit, recount_to, redate, resize,
  set_recipe, story, to_bench,
}

// ## The forms, and the changes that stop them

table Form | opener: Str                 | field: Str           | saver: Str {
  top_up   | "Add pieces"                | "How many more"      | "Add to the bin"
  recount  | "Recount"                   | "How many are there" | "Save count"
  size     | "Correct details"           | "Size (mm)"          | "Save details"
  place    | "Correct details"           | "Place (optional)"   | "Save details"
  batch    | "Record OR-1, IR-2 and B-3" | "Bearings assembled" | "Record batch"
  job      | "Take OR-1, IR-2 and B-3"   | "Bearings to take"   | "Take to the bench"
  finish   | "Finish job 1"              | "Good bearings"      | "Finish job"
}

fn Form.is_on_plan(self) -> Bool { self is :batch | :job | :finish }

// A job and a batch share one stop, which is listed as the job's.
fn Form.stop(self) -> Form {
  if self is :batch { :job } else { self }
}

fn fill_in(tab: BrowserTab, form: Form, text: Str) {
  wait(1s)  // The page drops a click on a button that has only just moved.
  tab.click(form.opener)
  tab.type(form.field, text)
}

fn save(tab: BrowserTab, form: Form, text: Str) {
  fill_in(tab, form, text)
  tab.click(form.saver)
}

// The tab is offline by now, and comes back three seconds after the press.
fn save_in_outage(tab: BrowserTab, form: Form, text: Str) {
  save(tab, form, text)
  wait(3s)
  tab.set_network(:ok)
  wait(10s)
  expect not tab.is_visible(form.saver)
}

fn is_stopped(tab: BrowserTab) -> Bool { tab.has_text(css("dialog .form-error"), "changed") }

// What each line of OR-1's history added, oldest first.
fn changes(member: TestClient) -> List<Int> {
  member.send(Server.bins.sheet(1)).history.reversed().map(line => line.change)
}

type Change = nothing | pieces_added | pieces_used | size | date | range | balls | name

// This follows NOTES.md, and is kept apart from the rule that the server and the page go by.
table stop_for(change: Change) -> List<Form> {
  :size                         => [:top_up, :recount]
  :pieces_added or :pieces_used => [:recount]
  :range or :balls              => [:job]
  _                             => []
}

// Doing this twice puts a size, a date or a setting back as it was.
fn make_change(member: TestClient, lea: TestClient, change: Change) {
  (bin, was) = (lea.send(Server.bins.sheet(1)).bin, lea.send(Server.models.settings(1)))
  var settings = copy was
  match change {
    :nothing => {}
    :pieces_added => member.send(add_to(1, bin.size, 1, bin.since))
    :pieces_used => _ = member.send(assemble(1, 2, 3, 1, seen: as_now_set(member)))
    :size => resize(member, 1, if bin.size == 42 { 42.001 } else { 42 })
    :date => redate(member, 1, if bin.since.day == 5 { "2026-01-06" } else { "2026-01-05" })
    :range => settings.recipe = Recipe { ..was.recipe, loosest: 45 - was.recipe.loosest }
    :balls => settings.recipe = Recipe { ..was.recipe, balls: 17 - was.recipe.balls }
    :name => settings.name = if was.name == "6204" { "6204 ZZ" } else { "6204" }
  }

  if settings != was {
    _ = lea.send(Server.models.change(1, Edit.of(was, settings)))
  }
}

// ## On the server

test "a late recount is refused, even if the count has come back to what it was" with scenarios {
  play(() => {
    (lea, ann) = (leader_with_model(), joined("ann"))
    number = count_in(ann, :outer, 42, 30)
    seen = new_visit(ann, number)
    recount_to(lea, number, 25)
    lea.send(add_to(number, 42, 5, day("2027-03-01")))
    expect ann.send(Server.bins.recount(seen, 29)) fails e
      and e.message.contains("while you were counting")
    expect counts(ann) == [30]
  })
}

test "a finish stops a late recount, unless it gives that bin nothing" with scenarios {
  play(() => {
    lea = three_bins()
    _ = lea.send(to_bench(20))
    seen = [1, 2].map(number => new_visit(lea, number))
    _ = lea.send(finishing(15, Pieces { inner: 5 }))
    expect lea.send(Server.bins.recount(seen[0], 9)) fails e
      and e.message.contains("while you were counting")
    lea.send(Server.bins.recount(seen[1], 9))
    expect counts(lea) == [15, 9, 680]
  })
}

test "a batch doesn't take a number of balls that its member never saw" with scenarios {
  play(() => {
    (lea, ann) = (stocked_shelf(), joined("ann"))
    set_recipe(lea, Recipe { ..usual.recipe, balls: 9 })
    expect ann.send(assemble(1, 3, 4, 1)) fails e and e.message.contains("The leader has changed")
    expect counts(ann) == untouched
  })
}

test "a job doesn't take a number of balls that its member never saw" with scenarios {
  play(() => {
    lea = three_bins()
    set_recipe(lea, Recipe { ..usual.recipe, balls: 9 })
    expect lea.send(to_bench(1)) fails e and e.message.contains("The leader has changed")
    expect counts(lea) == [30, 30, 800]
  })
}

// ## Through the page

type Timing = before_the_form | in_the_form | after_the_press

test "a save is stopped once, just if what it depends on has changed since its screen opened"
    with scenarios, test_tabs {
  set_time_limit(3m)
  play(() => {
    (lea, form) = (three_bins(), each(Form.top_up, :recount, :batch, :job))
    tab = joined("ann").open_tab(if form.is_on_plan() { "/models/1" } else { "/bins/1" })
    (change, timing) = (each(Change.all), each(Timing.all))
    if timing is :before_the_form { make_change(lea, lea, change) }
    wait(3s)
    fill_in(tab, form, "3")
    if timing is :in_the_form { make_change(lea, lea, change) }
    wait(3s)
    if timing is :after_the_press {
      tab.set_network(:late_request(2s))
      tab.click(form.saver)
      make_change(lea, lea, change)
    }

    before = counts(lea)
    if timing is not :after_the_press { tab.click(form.saver) }
    wait(10s)
    tab.set_network(:ok)

    if stop_for(change).has(form.stop()) {
      expect counts(lea) == before and is_stopped(tab)
      tab.click(form.saver)
    }

    expect counts(lea) != before and not tab.is_visible(form.saver)
  })
}

test "a job and a direct batch share one stop" with scenarios, test_tabs {
  play(() => {
    (lea, tab) = (three_bins(), joined("ann").open_tab("/models/1"))
    set_recipe(lea, Recipe { ..usual.recipe, balls: 9 })
    wait(each(0s, 5s))
    save(tab, :job, "10")
    expect counts(lea) == [30, 30, 800] and is_stopped(tab)
    tab.click("Cancel")
    save(tab, :batch, "10")
    expect counts(lea) == [20, 20, 710]
  })
}

test "a new size stops a top-up and a recount, once each" with scenarios, test_tabs {
  play(() => {
    (_, bo, tab) = (three_bins(), joined("bo"), joined("ann").open_tab("/bins/1"))
    resize(bo, 1, 42.002)
    for (form, text, held, then_held) in [(Form.top_up, "5", 30, 35), (:recount, "34", 35, 34)] {
      save(tab, form, text)
      expect counts(bo)[0] == held and is_stopped(tab)
      tab.click(form.saver)
      expect counts(bo)[0] == then_held
    }
  })
}

test "the server's stop says whether to take the work or to record again"
    with scenarios, test_tabs {
  play(() => {
    (lea, tab) = (three_bins(), joined("ann").open_tab("/models/1"))
    (form, again) = each((Form.job, "take the work again"), (:batch, "record again"))
    fill_in(tab, form, "10")
    tab.set_network(:late_request(2s))
    tab.click(form.saver)
    set_recipe(lea, Recipe { ..usual.recipe, balls: 9 })
    wait(10s)
    expect counts(lea) == [30, 30, 800]
    expect tab.texts(css("dialog .form-error"))
      == ["The leader has changed the looseness or the balls per bearing. Check them, and {again}."]
  })
}

test "a recount is stopped once if the bin changes while its form is open"
    with scenarios, test_tabs {
  play(() => {
    lea = leader_with_model()
    tab = joined("ann").open_tab("/bins/{count_in(lea, :outer, 42, 30)}")
    fill_in(tab, :recount, "28")
    lea.send(add_to(1, 42, 5, day("2027-03-01")))
    expect becomes_true(15s, () => tab.has_text(css("dialog"), "The records say 35."))
    tab.click("Save count")
    expect counts(lea) == [35] and tab.has_text(css("dialog"), "has changed")
    tab.type("How many are there", "33")
    tab.click("Save count")
    expect counts(lea) == [33]
  })
}

test "a recount is stopped if the bin changed while its member was counting, with no form open"
    with scenarios, test_tabs {
  play(() => {
    lea = leader_with_model()
    tab = joined("ann").open_tab("/bins/{count_in(lea, :outer, 42, 30)}")
    recount_to(lea, 1, 20)
    wait(5s)
    save(tab, :recount, "28")
    expect counts(lea) == [20] and tab.has_text(css("dialog"), "has changed")
  })
}

test "rings aren't added to a bin that has just been given another size" with scenarios, test_tabs {
  play(() => {
    lea = leader_with_model()
    tab = joined("ann").open_tab("/bins/{count_in(lea, :outer, 42, 30)}")
    fill_in(tab, :top_up, "5")
    tab.set_network(:late_request(2s))
    tab.click("Add to the bin")
    resize(lea, 1, 42.1)
    wait(5s)
    expect counts(lea) == [30] and tab.has_text(css("dialog"), "changed this bin's size")
  })
}

test "a member isn't stopped by a size that they corrected themselves" with scenarios, test_tabs {
  play(() => {
    lea = leader_with_model()
    tab = lea.open_tab("/bins/{count_in(lea, :outer, 42, 30)}")
    save(tab, :size, "42.002")
    save(tab, :top_up, "5")
    expect counts(lea) == [35]
  })
}

test "a member is stopped once if the recipe changes under their form" with scenarios, test_tabs {
  play(() => {
    lea = stocked_shelf()
    tab = joined("ann").open_tab("/models/1")
    tab.click("Record OR-2, IR-3 and B-4")
    set_recipe(lea, Recipe { ..usual.recipe, balls: 10 })
    expect becomes_true(15s, () => tab.has_text(css("dialog"), "and 120 balls"))
    tab.click("Record batch")
    expect counts(lea) == untouched
    tab.click("Record batch")
    expect counts(lea)[3] == 880
  })
}

test "a move doesn't stop a recount, and its line follows the models' names"
    with scenarios, test_tabs {
  play(() => {
    (lea, ann) = (two_models(), joined("ann"))
    tab = joined("bo").open_tab("/bins/1")
    fill_in(tab, :recount, "28")
    ann.send(Server.bins.move_to(1, 2))
    wait(each(0s, 5s))
    tab.click("Save count")
    expect not tab.is_visible("Save count")
    ann.send(Server.bins.move_to(1, 1))
    expect ann.send(Server.plans.sheet(1)).bearings == 28

    _ = lea.send(Server.models.change(2, Edit.of(looser, Settings {
      ..looser,
      name: "6204 Loose",
    })))

    wait(5s)
    expect tab.texts(css("td:first-child small"))
      == ["From 6204 Loose to 6204", "From 6204 to 6204 Loose"]
    expect column(tab, 2) == ["ann", "bo", "ann", "lea"]
      and column(tab, 4) == ["0", "-2", "0", "+30"]
  })
}

test "a move doesn't stop a top-up" with scenarios, test_tabs {
  play(() => {
    lea = two_models()
    tab = joined("bo").open_tab("/bins/1")
    fill_in(tab, :top_up, "5")
    lea.send(Server.bins.move_to(1, 2))
    wait(each(0s, 5s))
    tab.click("Add to the bin")
    expect story(lea) == ["lea 30", "lea 0 From 6204 to 6204 C3", "bo 5"]
  })
}

test "a member's own saves on a screen never stop them" with scenarios, test_tabs {
  play(() => {
    (_, bo, tab) = (three_bins(), joined("bo"), joined("ann").open_tab("/bins/1"))
    end_session()
    sign_in_again(tab)
    tab.set_network(:offline)
    save_in_outage(tab, :top_up, "5")
    save(tab, :size, "42.002")
    redate(bo, 1, "2026-01-02")
    wait(11m)
    save(tab, :top_up, "1")
    save(tab, :recount, "34")
    expect changes(bo) == [30, 5, 0, 0, 1, -2] and counts(bo)[0] == 34
  })
}

test "nor does a save of theirs whose reply was lost" with scenarios, test_tabs {
  play(() => {
    (lea, tab) = (three_bins(), joined("ann").open_tab("/bins/1"))
    tab.set_network(:lost_reply(test_server.every_time))
    save(tab, :size, "42.002")
    wait(1m)
    tab.click("Cancel")
    tab.set_network(:ok)
    save(tab, :top_up, "5")
    save(tab, :recount, "34")
    expect changes(lea) == [30, 0, 5, -1]
  })
}

test "a member's save in another tab stops them like anyone else's" with scenarios, test_tabs {
  play(() => {
    (lea, ann) = (three_bins(), joined("ann"))
    (tab, other) = (ann.open_tab("/bins/1"), ann.open_tab("/bins/1"))
    save(other, :top_up, "5")
    save(tab, :recount, "30")
    expect changes(lea) == [30, 5] and is_stopped(tab)
  })
}

test "a second change stops the second press" with scenarios, test_tabs {
  play(() => {
    (lea, tab) = (three_bins(), joined("ann").open_tab("/bins/1"))
    is_offline = each(false, true)
    fill_in(tab, :recount, "27")
    for held in [29, 28] {
      if is_offline { tab.set_network(:offline) }
      _ = lea.send(assemble(1, 2, 3, 1))
      wait(2s)
      tab.click("Save count")
      tab.set_network(:ok)
      wait(10s)
      expect counts(lea)[0] == held and is_stopped(tab)
    }

    tab.click("Save count")
    expect counts(lea)[0] == 27
  })
}

test "a reload, or leaving and coming back, opens a screen afresh" with scenarios, test_tabs {
  play(() => {
    (_, bo, tab) = (three_bins(), joined("bo"), joined("ann").open_tab("/bins/1"))
    _ = bo.send(assemble(1, 2, 3, 10))
    wait(5s)
    if each(false, true) {
      tab.reload()
    } else {
      tab.click("Bins of 6204")
      tab.back()
    }

    save(tab, :recount, "19")
    expect changes(bo) == [30, -10, -1]
  })
}

// ## After a wait, an outage or a new sign-in

test "a late recount is stopped after a new sign-in" with scenarios, test_tabs {
  play(() => {
    (_, bo, tab) = (three_bins(), joined("bo"), joined("ann").open_tab("/bins/1"))
    is_typed_first = each(false, true)
    if is_typed_first { fill_in(tab, :recount, "30") }
    end_session()
    _ = bo.send(assemble(1, 2, 3, 10))
    sign_in_again(tab)
    if not is_typed_first { fill_in(tab, :recount, "30") }
    tab.click("Save count")
    expect changes(bo) == [30, -10] and is_stopped(tab)
    tab.type("How many are there", "19")
    tab.click("Save count")
    expect changes(bo) == [30, -10, -1]
  })
}

test "a late top-up is stopped after a new sign-in" with scenarios, test_tabs {
  play(() => {
    (_, bo, tab) = (three_bins(), joined("bo"), joined("ann").open_tab("/bins/1"))
    end_session()
    resize(bo, 1, 42.008)
    sign_in_again(tab)
    save(tab, :top_up, "5")
    expect counts(bo)[0] == 30 and is_stopped(tab)
    tab.click("Add to the bin")
    expect counts(bo)[0] == 35
  })
}

test "a late job or batch is stopped after a new sign-in" with scenarios, test_tabs {
  play(() => {
    (lea, tab) = (three_bins(), joined("ann").open_tab("/models/1"))
    end_session()
    set_recipe(lea, Recipe { ..usual.recipe, balls: 9 })
    sign_in_again(tab)
    form = each(Form.batch, :job)
    save(tab, form, "10")
    expect counts(lea) == [30, 30, 800] and is_stopped(tab)
    tab.click(form.saver)
    expect counts(lea) == [20, 20, 710]
  })
}

test "a late recount is stopped after another save has waited out an outage"
    with scenarios, test_tabs {
  play(() => {
    (_, bo, tab) = (three_bins(), joined("bo"), joined("ann").open_tab("/bins/1"))
    tab.set_network(:offline)
    _ = bo.send(assemble(1, 2, 3, 10))
    (form, text, added) = each((Form.top_up, "5", 5), (:place, "Rack B", 0))
    save_in_outage(tab, form, text)
    save(tab, :recount, "{30 + added}")
    expect counts(bo)[0] == 20 + added and is_stopped(tab)
  })
}

test "a late recount is stopped after a long wait and a top-up" with scenarios, test_tabs {
  play(() => {
    (_, bo, tab) = (three_bins(), joined("bo"), joined("ann").open_tab("/bins/1"))
    _ = bo.send(assemble(1, 2, 3, 10))
    wait(each(9m, 11m, 2h))
    save(tab, :top_up, "5")
    save(tab, :recount, "35")
    expect counts(bo)[0] == 25 and is_stopped(tab)
  })
}

test "a late batch is stopped after a finish has waited out an outage" with scenarios, test_tabs {
  play(() => {
    (lea, ann) = (three_bins(), joined("ann"))
    _ = ann.send(to_bench(20))
    tab = ann.open_tab("/models/1")
    tab.set_network(:offline)
    set_recipe(lea, Recipe { ..usual.recipe, balls: 9 })
    save_in_outage(tab, :finish, "0")
    save(tab, :batch, "10")
    expect counts(lea) == [30, 30, 800] and is_stopped(tab)
  })
}

// ## Generated shifts
// Ann keeps OR-1's screen and the plan open, in two tabs. In each round something is changed
// elsewhere, and she then saves one form.

// What the page goes through around that change.
type Trouble =
  | calm
  | long_wait
  | outage
  | press_in_outage
  | lost_replies
  | new_session
  | hidden
  | restart

data Round {
  change: Change,
  is_changed_back: Bool = false,
  is_by_ann: Bool = false,  // on another device
  trouble: Trouble,
  form: Form,
  gives_up: Bool = false,  // if she's stopped
}

type Rounds = List<Round> where it.size <= 4

// Makes the round's change in the midst of its trouble, which may go on through Ann's press.
fn disturb(tab: BrowserTab, lea: TestClient, round: Round) {
  match round.trouble {
    :outage | :press_in_outage => tab.set_network(:offline)
    :new_session => end_session()
    :hidden => tab.hide()
    :restart => {
      kill()
      start([])
    }
    :calm | :long_wait | :lost_replies => {}
  }

  member = if round.is_by_ann { signed_in("ann") } else { copy lea }
  for _ in 0..=Int(round.is_changed_back) {
    make_change(member, lea, round.change)
    wait(2s)
  }

  match round.trouble {
    :long_wait => wait(11m)
    :outage => {
      wait(1m)
      tab.set_network(:ok)
    }
    :lost_replies => tab.set_network(:lost_reply(test_server.every_time), optional: true)
    :new_session => sign_in_again(tab)
    :hidden => tab.show()
    :calm | :press_in_outage | :restart => {}
  }

  wait(5s)
}

// Presses, and lets the network recover. Returns whether OR-1 has a new line of history.
fn press_saves(tab: BrowserTab, lea: TestClient, form: Form, trouble: Trouble = :calm) -> Bool {
  before = changes(lea)
  tab.click(form.saver)
  wait(if trouble is :lost_replies { 1m } else { 3s })
  tab.set_network(:ok)
  wait(10s)
  changes(lea) != before
}

// Returns whether the save went through in the end.
fn try_to_save(tab: BrowserTab, lea: TestClient, round: Round, is_late: Bool) -> Bool {
  form = round.form
  fill_in(tab, form, match form {
    :recount => "28"
    :size => "42.002"
    :finish => "0"
    else => "1"
  })

  var is_saved = press_saves(tab, lea, form, round.trouble)
  is_guarded = form is :top_up | :recount | :batch | :job
  if is_guarded { expect is_saved == not is_late }
  if is_late {
    expect is_stopped(tab)
    is_saved = not round.gives_up
    if is_saved { expect press_saves(tab, lea, form) }
  } else if is_guarded and round.trouble is :lost_replies {
    // Until she learns that it was saved, the page takes her next save for a second try at it.
    expect not press_saves(tab, lea, form) and not tab.is_visible(form.saver)
  }

  if tab.is_visible("Cancel") { tab.click("Cancel") }
  is_saved
}

fn work_a_shift(rounds: [Round]) {
  play(() => {
    (lea, ann) = (three_bins(), joined("ann"))
    _ = ann.send(to_bench(2))
    (bin_tab, plan_tab) = (ann.open_tab("/bins/1"), ann.open_tab("/models/1"))
    var due = List<Form>()
    for round in rounds {
      tab = if round.form.is_on_plan() { plan_tab } else { bin_tab }
      if round.form is :finish and not tab.is_visible("Finish job 1") { continue }
      stop = round.form.stop()

      // An offline page stops her for an earlier change, so this one is still news afterwards.
      stays_due =
        due.has(stop) and round.trouble is :press_in_outage and stop_for(round.change).has(stop)
      disturb(tab, lea, round)
      due += stop_for(round.change)
      attempt = Round { ..round, gives_up: round.gives_up or stays_due }
      is_saved = try_to_save(tab, lea, attempt, is_late: due.has(stop))
      if not stays_due { due.retain(form => form != stop) }

      // To the bin's screen, her work on the plan is anyone else's.
      if is_saved and round.form.is_on_plan() { due.push(:recount) }
    }
  })
}

fn calm_save(form: Form) -> Round { Round { change: :nothing, trouble: :calm, form } }

test "a save is stopped once by each change from elsewhere, whatever its screen has been through" (
  rounds: Rounds,
) with scenarios, test_tabs {
  set_time_limit(2m)
  work_a_shift(rounds + [calm_save(:top_up), calm_save(:recount), calm_save(:batch)])
}

test "no trouble hides a change, even one that has been changed back" with scenarios, test_tabs {
  set_time_limit(3m)
  (change, form) = each((Change.size, Form.top_up), (:pieces_used, :recount), (:balls, :batch))
  work_a_shift([Round { change, is_changed_back: true, trouble: each(Trouble.all), form }])
}
