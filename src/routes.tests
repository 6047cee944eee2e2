// Tests that cut across the routes. The first runs generated days of work on both the server and a
// plain ledger, which follows NOTES.md and calls none of the server's code.
import calls { Edit, Seen }
import test_tabs { css }
import time
import extra/data_table { Query }
import server/scenarios { TestClient, kill, start, wait }
import ../share/fit { Bin, Millimeters, Part, PartSize, Recipe }
import ../share/pieces { Pieces }
import ./account { joined }
import ./batches { Assembly, assemble }
import ./bins { Details, NewBin, add_to, counts, day, recount_to, redate, resize }
import ./jobs { Outcome, Work }
import ./main { play }
import ./models { Settings, leader_with_model, set_recipe, usual }
import ./planner { Dials, Few, each_bearing, one_at_a_time }
import ./plans { stocked_shelf }

// A `pick` chooses among whatever bins, jobs or batches there are by then.
type Action =
  | add_bin(is_second_model: Bool, part: Part, step: Few, count: Few, age: Few)
  | top_up(pick: Few, count: Few, age: Few)
  | recount(pick: Few, count: Few)
  | correct(pick: Few, step: Few, age: Few)
  | record(is_leader: Bool, outer: Few, inner: Few, ball: Few, bearings: Few)
  | take_job(is_leader: Bool, outer: Few, inner: Few, ball: Few, bearings: Few)
  | finish(is_leader: Bool, pick: Few, good: Few, outer: Few, inner: Few, ball: Few)
  | undo(is_leader: Bool, pick: Few)
  | set_recipe(dials: Dials)
  | crash

type Actions = List<Action> where it.size <= 20

data LedgerBin { model_id: Int, bin: Bin }

// A recount crosses its bin off `owed`, which has each bin as it was, and the pieces that it gave.
// `redated` has the bins whose dates have been corrected since.
data LedgerBatch {
  bins: List<Int>,
  recipe: Recipe,
  bearings: Int,
  rings_scrapped: Int = 0,
  is_leaders: Bool,
  is_undone: Bool = false,
  used_bins: Int = 3,
  owed: List<(Bin, Int)>,
  redated: List<Int> = [],
}

// `held` has each bin as it was, and the pieces that it gave.
data LedgerJob {
  bearings: Int,
  balls_each: Int,
  is_leaders: Bool,
  is_open: Bool = true,
  held: List<(Bin, Int)>,
  redated: List<Int> = [],
}

type Ledger {
  recipes: List<Recipe> = [usual.recipe, Recipe { tightest: 0, loosest: 15, balls: 3 }],
  bins: List<LedgerBin> = [],
  batches: List<LedgerBatch> = [],  // all of model 1
  jobs: List<LedgerJob> = [],       // likewise
}

fn Ledger.bins_of(self, model_id: Int) -> List<Bin> {
  @bins.filter(it => it.model_id == model_id).map(it => it.bin)
}

// A step of 0 for each part gives a looseness of 10 µm.
fn size_of(part: Part, step: Few) -> PartSize {
  Millimeters.units(match part {
    :outer => 420_000 + step % 3 * 50
    :inner => 259_900 + step % 3 * 50
    :ball => 80_000 + step % 3 * 25
  })
}

fn days_ago(age: Few) -> time.Date { day("2027-02-{28 - age}") }

fn pieces_of(part: Part, count: Few) -> Int {
  if part is :ball { count * 11 } else { count }
}

fn Ledger.add_bin(edit self, member: TestClient, model_id: Int, new: NewBin) {
  NewBin { part, size, count, since, .. } = new
  bin = Bin { number: @bins.size + 1, part, size, count, since }
  expect member.send(Server.bins.add(model_id, new)) == bin
  @bins.push(LedgerBin { model_id, bin })
}

// The bins are of the right parts, but may be the other model's.
fn Ledger.draw(
  edit self,
  member: TestClient,
  is_leaders: Bool,
  picks: [Few],
  bearings: Int,
  is_job: Bool,
) {
  chosen = Part.all.map(part => {
    like = @bins.filter(it => it.bin.part == part)
    copy like[picks[Int(part)] % like.size]
  })

  (outer, inner, ball, recipe) = (chosen[0].bin, chosen[1].bin, chosen[2].bin, @recipes[0])
  owed: List<(Bin, Int)> = [(outer, bearings), (inner, bearings), (ball, bearings * recipe.balls)]
  gap = outer.size.units - inner.size.units - 2 * ball.size.units
  is_good = chosen.all(it => it.model_id == 1)
    and recipe.tightest.units <= gap <= recipe.loosest.units
    and owed.all(((bin, pieces)) => pieces <= bin.count)

  assembly = Assembly { outer: outer.number, inner: inner.number, ball: ball.number, bearings }
  work = Work { outer: outer.number, inner: inner.number, ball: ball.number, bearings }
  call = if is_job {
    Server.jobs.take_to_bench(1, Seen.of(recipe), work)
  } else {
    Server.batches.record(1, Seen.of(recipe), assembly)
  }

  if not is_good {
    expect member.send(call) fails e and e.kind is :invalid
    return
  }

  expect member.send(call) == (if is_job { @jobs.size } else { @batches.size }) + 1
  for (bin, pieces) in owed { @bins[bin.number - 1].bin.count -= pieces }
  if is_job {
    @jobs.push(LedgerJob { bearings, balls_each: recipe.balls, is_leaders, held: owed })
    return
  }

  bins = chosen.map(it => it.bin.number)
  @batches.push(LedgerBatch { bins, recipe, bearings, is_leaders, owed })
}

fn Ledger.is_stopped(self, job: LedgerJob) -> Bool {
  bins = job.held.map(((bin, _)) => bin.number)
  not @fit_now(bins, @recipes[0]) or job.balls_each != @recipes[0].balls
}

fn Ledger.finish(
  edit self,
  member: TestClient,
  is_leader: Bool,
  number: Int,
  good: Few,
  scrap: [Few],
) {
  job = copy @jobs[number - 1]
  call = Server.jobs.finish(number, Outcome {
    good,
    scrap: Pieces { outer: scrap[0], inner: scrap[1], ball: scrap[2] },
  })

  if not job.is_open or (job.is_leaders and not is_leader) {
    expect member.send(call) fails e and e.kind is :forbidden
    return
  }

  used = [good + scrap[0], good + scrap[1], good * job.balls_each + scrap[2]]
  if (good > 0 and @is_stopped(job)) or [0, 1, 2].any(i => used[i] > job.held[i].1) {
    expect member.send(call) fails e and e.kind is :invalid
    return
  }

  @jobs[number - 1].is_open = false
  for i, (was, count) in job.held { @put_back(was, count - used[i], job.redated) }
  if used.sum() == 0 {
    expect member.send(call) is none
    return
  }

  expect member.send(call) == @batches.size + 1
  @batches.push(LedgerBatch {
    bins: job.held.map(((bin, _)) => bin.number),
    recipe: @recipes[0],
    bearings: good,
    rings_scrapped: scrap[0] + scrap[1],
    is_leaders: is_leader,
    used_bins: used.count(count => count > 0),
    owed: [0, 1, 2].filter(i => used[i] > 0).map(i => (copy job.held[i].0, used[i])),
    redated: job.redated,
  })
}

fn Ledger.put_back(edit self, was: Bin, count: Int, redated: [Int]) {
  edit bin = @bins[was.number - 1].bin
  if count > 0 and not redated.has(bin.number) {
    bin.since = if bin.count == 0 { was.since } else { min(bin.since, was.since) }
  }

  bin.count += count
}

fn Ledger.undo(edit self, member: TestClient, is_leader: Bool, number: Int) {
  batch = copy @batches[number - 1]
  if batch.is_undone or (batch.is_leaders and not is_leader) {
    expect member.send(Server.batches.undo(number)) fails e and e.kind is :forbidden
    return
  }

  @batches[number - 1].is_undone = true
  for (was, count) in batch.owed { @put_back(was, count, batch.redated) }
  expect member.send(Server.batches.undo(number)).size == batch.used_bins - batch.owed.size
}

fn Ledger.act(edit self, lea: TestClient, ann: TestClient, action: Action) {
  match action {
    :add_bin(is_second_model, part, step, count, age) => {
      new = NewBin {
        part,
        size: size_of(part, step),
        count: pieces_of(part, count) + 1,
        since: days_ago(age),
      }

      @add_bin(ann, if is_second_model { 2 } else { 1 }, new)
    }
    :top_up(pick, count, age) => {
      edit bin = @bins[pick % @bins.size].bin
      more = pieces_of(bin.part, count) + 1
      ann.send(add_to(bin.number, bin.size, more, days_ago(age)))
      bin.since = if bin.count == 0 { days_ago(age) } else { min(bin.since, days_ago(age)) }
      bin.count += more
    }
    :recount(pick, count) => {
      edit bin = @bins[pick % @bins.size].bin
      bin.count = pieces_of(bin.part, count)
      recount_to(ann, bin.number, bin.count)
      for edit batch in @batches { batch.owed.retain(((was, _)) => was.number != bin.number) }
    }
    :correct(pick, step, age) => {
      edit bin = @bins[pick % @bins.size].bin
      was = Details { size: bin.size, since: bin.since, place: "" }
      details = Details { ..was, size: size_of(bin.part, step), since: days_ago(age) }
      _ = ann.send(Server.bins.correct(bin.number, Edit.of(was, details)))
      if details.since != was.since {
        for edit batch in @batches { batch.redated.push(bin.number) }
        for edit job in @jobs { job.redated.push(bin.number) }
      }

      bin = Bin { ..bin, size: details.size, since: details.since }
    }
    :record(is_leader, outer, inner, ball, bearings) => @draw(
      if is_leader { lea } else { ann },
      is_leader,
      [outer, inner, ball],
      bearings + 1,
      is_job: false,
    )
    :take_job(is_leader, outer, inner, ball, bearings) => @draw(
      if is_leader { lea } else { ann },
      is_leader,
      [outer, inner, ball],
      bearings % 3 + 1,
      is_job: true,
    )

    // Small numbers are the likeliest to be accepted.
    :finish(is_leader, pick, good, outer, inner, ball) => @finish(
      if is_leader { lea } else { ann },
      is_leader,
      @jobs.size - pick % @jobs.size,
      good % 4,
      [outer % 2, inner % 3, ball],
    )
    :undo(is_leader, pick) =>
      @undo(if is_leader { lea } else { ann }, is_leader, pick % @batches.size + 1)
    :set_recipe(dials) => {
      @recipes[0] = dials.recipe()
      set_recipe(lea, dials.recipe())
    }
    :crash => {
      kill()
      start([])
    }
  }
}

fn Ledger.fit_now(self, bins: [Int], recipe: Recipe) -> Bool {
  sizes = bins.map(number => @bins[number - 1].bin.size.units)
  recipe.tightest.units <= sizes[0] - sizes[1] - 2 * sizes[2] <= recipe.loosest.units
}

fn Ledger.fits_now(self, batch: LedgerBatch) -> Bool { @fit_now(batch.bins, batch.recipe) }

fn Ledger.compare(self, member: TestClient) {
  figures = member.send(Server.overview.figures())
  cards = figures.models
  for i, recipe in @recipes {
    (shelf, sheet) = (@bins_of(i + 1), member.send(Server.plans.sheet(i + 1)))
    expect member.send(Server.bins.list(i + 1)) == shelf

    made = one_at_a_time(recipe, shelf)
    left_over =
      shelf.filter(bin => bin.part is not :ball).sum(bin => Int(bin.count)) - 2 * made.size
    expect each_bearing(sheet.lines) == made and sheet.bearings == made.size
    expect sheet.unpaired.sum(item => item.rings) == left_over
    expect (cards[i].to_rescue, cards[i].unpaired) == (made.size, left_over)
  }

  rescued =
    @batches.filter(batch => not batch.is_undone and @fits_now(batch)).sum(batch => batch.bearings)
  expect cards.map(card => card.rescued) == [rescued, 0]
  expect figures.rescued == rescued and figures.weeks.sum(week => week.rescued) == rescued

  listed = member.send(Server.batch_log.list(1, Query {})).rows.reversed()
  expect listed.map(row => row.out_of_range_at is not none)
    == @batches.map(batch => not batch.is_undone and batch.bearings > 0 and not @fits_now(batch))

  open = @jobs.filter(job => job.is_open)
  at_bench = open.sum(job => job.bearings)
  scrapped = @batches.filter(batch => not batch.is_undone).sum(batch => batch.rings_scrapped)
  expect cards.map(card => (card.at_bench, card.scrapped)) == [(at_bench, scrapped), (0, 0)]
  expect (figures.at_bench, figures.scrapped) == (at_bench, scrapped)
  expect member.send(Server.bench.list(1))
      .map(job => (Int(job.bearings), job.why_stopped is not none))
    == open.map(job => (job.bearings, @is_stopped(job)))
}

fn play_on_both(actions: [Action]) {
  play(() => {
    (lea, ann) = (leader_with_model(), joined("ann"))
    var ledger = Ledger {}
    _ = lea.send(Server.models.add(Settings { name: "6205", recipe: ledger.recipes[1] }))

    // So that even a short list has bins that fit, a batch to undo and a job to finish.
    for part in Part.all {
      new = NewBin {
        part,
        size: size_of(part, 0),
        count: pieces_of(part, 6) + pieces_of(part, 3),
        since: days_ago(3),
      }

      ledger.add_bin(ann, 1, new)
    }

    ledger.draw(ann, false, [0, 0, 0], 1, is_job: false)
    ledger.draw(ann, false, [0, 0, 0], 3, is_job: true)
    for action in actions {
      ledger.act(lea, ann, action)
      ledger.compare(ann)
    }

    held = ledger.jobs.filter(job => job.is_open).flat_map(job => copy job.held)
    for LedgerBin { bin, .. } in ledger.bins {
      sheet = ann.send(Server.bins.sheet(bin.number))
      expect sheet.history[0].held == bin.count
      expect sheet.at_bench
        == held.filter(((was, _)) => was.number == bin.number).sum(((_, count)) => count)
    }
  })
}

test "the server agrees with a plain ledger" (actions: Actions) with scenarios {
  set_time_limit(2m)
  play_on_both(actions)
}

// The work above seldom empties a bin, refills it and then gives it pieces back, so this all goes
// to OR-1.
type Chore =
  | use_one
  | take_one
  | finish(pick: Few, good: Few, scrapped: Few)
  | refill(age: Few)
  | redate(age: Few)
  | recount(count: Few)
  | undo(pick: Few)

type Chores = List<Chore> where it.size <= 12

test "the server agrees with the ledger on a bin that keeps running out" (chores: Chores)
    with scenarios {
  set_time_limit(2m)

  // This empties OR-1, and leaves its partners enough for some more.
  var actions: List<Action> = [:record(false, 0, 0, 0, 4), :top_up(1, 6, 3), :top_up(2, 6, 3)]
  for chore in chores {
    actions.push(match chore {
      :use_one => :record(false, 0, 0, 0, 0)
      :take_one => :take_job(false, 0, 0, 0, 0)
      :finish(pick, good, scrapped) => :finish(true, pick, good % 2, scrapped, 0, 0)
      :refill(age) => :top_up(0, 0, age)
      :redate(age) => :correct(0, 0, age)
      :recount(count) => :recount(0, count % 2)
      :undo(pick) => :undo(true, pick)
    })
  }

  play_on_both(
    actions + [:undo(true, 0), :undo(true, 1), :finish(true, 0, 0, 1, 0, 0), :undo(true, 2)]
  )
}

// ## Screens that change under a member
// Members read a screen, work at the bench, and only then open a form.

table Form | path: Str   | opener: Str                 | field: Str           | saver: Str {
  top_up   | "/bins/1"   | "Add pieces"                | "How many more"      | "Add to the bin"
  recount  | "/bins/1"   | "Recount"                   | "How many are there" | "Save count"
  batch    | "/models/1" | "Record OR-1, IR-3 and B-4" | "Bearings assembled" | "Record batch"
  job      | "/models/1" | "Take OR-1, IR-3 and B-4"   | "Bearings to take"   | "Take to the bench"
}

type Interruption = pieces_added | pieces_used | new_size | new_date | new_range | more_balls
type Timing = before_the_form | in_the_form | after_the_press

table depends_on(form: Form, change: Interruption) -> Bool {
  :top_up        | :new_size                 => true
  :recount       | :pieces_added or :pieces_used or :new_size => true
  :batch or :job | :new_range or :more_balls => true
  _              | _                         => false
}

fn interrupt(lea: TestClient, change: Interruption) {
  match change {
    :pieces_added => lea.send(add_to(1, 42, 5, day("2027-03-01")))
    :pieces_used => _ = lea.send(assemble(1, 3, 4, 2))
    :new_size => resize(lea, 1, 42.001)
    :new_date => redate(lea, 1, "2027-02-09")
    :new_range => set_recipe(lea, Recipe { ..usual.recipe, loosest: 25 })
    :more_balls => set_recipe(lea, Recipe { ..usual.recipe, balls: 9 })
  }
}

test "a save is stopped once, just if what it depends on has changed since its screen opened"
    with scenarios, test_tabs {
  set_time_limit(3m)
  play(() => {
    lea = stocked_shelf()
    form = each(Form.all)
    tab = joined("ann").open_tab(form.path)
    (change, timing) = (each(Interruption.all), each(Timing.all))
    if timing is :before_the_form { interrupt(lea, change) }
    wait(3s)
    tab.click(form.opener)
    tab.type(form.field, "3")
    if timing is :in_the_form { interrupt(lea, change) }
    wait(3s)
    if timing is :after_the_press {
      tab.set_network(:late_request(2s))
      tab.click(form.saver)
      interrupt(lea, change)
    }

    before = counts(lea)
    if timing is not :after_the_press { tab.click(form.saver) }
    wait(10s)
    tab.set_network(:ok)

    if depends_on(form, change) {
      expect counts(lea) == before and tab.has_text(css("dialog"), "changed")
      tab.click(form.saver)
    }

    expect counts(lea) != before and not tab.is_visible(form.saver)
  })
}
