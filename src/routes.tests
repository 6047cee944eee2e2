// These run generated days of work on both the server and a plain ledger, which follows NOTES.md
// and calls none of the server's code.
import calls { Edit, Seen }
import format { Flat }
import time
import extra/data_table { Query }
import server/scenarios { TestClient, kill, start }
import ../share/fit { Bin, Millimeters, Part, PartSize, Recipe }
import ../share/history { Event }
import ../share/late_saves { Terms }
import ../share/pieces { Pieces }
import ./batch_log
import ./batches { Assembly }
import ./bench
import ./bins { Details, NewBin }
import ./draws { Work }
import ./jobs { Outcome }
import ./main { play }
import ./models { Settings }
import ./overview { ModelCard }
import ./planner { Dials, Few, each_bearing, one_at_a_time }
import ./plans
import ./helpers/shelves { day, leader_with_model, usual }
import ./helpers/users { joined }
import ./helpers/work { add_to, recount_to, redate, resize, set_recipe }

// A `pick` chooses among whatever bins, jobs or batches there are by then.
type Action =
  | add_bin(is_second_model: Bool, part: Part, step: Few, count: Few, age: Few)
  | top_up(pick: Few, count: Few, age: Few)
  | recount(pick: Few, count: Few)
  | correct(pick: Few, step: Few, age: Few)
  | record(is_leader: Bool, outer: Few, inner: Few, ball: Few, bearings: Few)
  | take_job(is_leader: Bool, outer: Few, inner: Few, ball: Few, bearings: Few)
  | finish(is_leader: Bool, pick: Few, good: Few, outer: Few, inner: Few, ball: Few)
  | undo(is_leader: Bool, pick: Few)
  | move(pick: Few, is_second_model: Bool)
  | work_on_second_model(is_job: Bool, outer: Few, inner: Few, ball: Few, bearings: Few)
  | set_recipe(dials: Dials)
  | crash

type Actions = List<Action> where it.size <= 20

data LedgerBin { model_id: Int, bin: Bin, moves: List<Event> = [] }

// A recount crosses its bin off `owed`, which has each bin as it was, and the pieces that it gave.
// `redated` has the bins whose dates have been corrected since.
data LedgerBatch {
  model_id: Int,
  bins: List<Int>,
  recipe: Recipe,
  bearings: Int,
  rings_scrapped: Int = 0,
  is_leaders: Bool,
  is_undone: Bool = false,
  used_bins: Int = 3,
  owed: List<(Bin, Int)>,
  redated: List<Int> = [],
}

// `held` has each bin as it was, and the pieces that it gave.
data LedgerJob {
  model_id: Int,
  bearings: Int,
  balls_each: Int,
  is_leaders: Bool,
  is_open: Bool = true,
  held: List<(Bin, Int)>,
  redated: List<Int> = [],
}

type Ledger {
  recipes: List<Recipe> = [usual.recipe, Recipe { tightest: 0, loosest: 15, balls: 3 }],
  revisions: List<Int> = [0, 0],
  bins: List<LedgerBin> = [],
  batches: List<LedgerBatch> = [],
  jobs: List<LedgerJob> = [],
}

fn Ledger.bins_of(self, model_id: Int) -> List<Bin> {
  @bins.filter(it => it.model_id == model_id).map(it => it.bin)
}

// A step of 0 for each part gives a looseness of 10 µm.
fn size_of(part: Part, step: Few) -> PartSize {
  Millimeters.units(match part {
    :outer => 420_000 + step % 3 * 50
    :inner => 259_900 + step % 3 * 50
    :ball => 80_000 + step % 3 * 25
  })
}

fn days_ago(age: Few) -> time.Date { day("2027-02-{28 - age}") }

fn pieces_of(part: Part, count: Few) -> Int {
  if part is :ball { count * 11 } else { count }
}

fn Ledger.add_bin(edit self, member: TestClient, model_id: Int, new: NewBin) {
  NewBin { part, size, count, since, .. } = new
  bin = Bin { number: @bins.size + 1, part, size, count, since }
  expect member.send(Server.bins.add(model_id, new)) == bin
  @bins.push(LedgerBin { model_id, bin })
}

// The bins are of the right parts, but may be the other model's.
fn Ledger.draw(
  edit self,
  member: TestClient,
  is_leaders: Bool,
  picks: [Few],
  bearings: Int,
  is_job: Bool,
  model_id: Int = 1,
) {
  chosen = Part.all.map(part => {
    like = @bins.filter(it => it.bin.part == part)
    copy like[picks[Int(part)] % like.size]
  })

  (outer, inner, ball, recipe) =
    (chosen[0].bin, chosen[1].bin, chosen[2].bin, @recipes[model_id - 1])
  owed: List<(Bin, Int)> = [(outer, bearings), (inner, bearings), (ball, bearings * recipe.balls)]
  gap = outer.size.units - inner.size.units - 2 * ball.size.units
  is_good = chosen.all(it => it.model_id == model_id)
    and recipe.tightest.units <= gap <= recipe.loosest.units
    and owed.all(((bin, pieces)) => pieces <= bin.count)

  work = Work { outer: outer.number, inner: inner.number, ball: ball.number, bearings }
  seen = Seen.of(Terms { recipe, revision: @revisions[model_id - 1] })
  call = if is_job {
    Server.jobs.take_to_bench(model_id, seen, work)
  } else {
    Server.batches.record(model_id, seen, Assembly { work: Flat(work) })
  }

  if not is_good {
    expect member.send(call) fails e and e.kind is :invalid
    return
  }

  expect member.send(call) == (if is_job { @jobs.size } else { @batches.size }) + 1
  for (bin, pieces) in owed { @bins[bin.number - 1].bin.count -= pieces }
  if is_job {
    @jobs.push(LedgerJob { model_id, bearings, balls_each: recipe.balls, is_leaders, held: owed })
    return
  }

  bins = chosen.map(it => it.bin.number)
  @batches.push(LedgerBatch { model_id, bins, recipe, bearings, is_leaders, owed })
}

fn Ledger.is_stopped(self, job: LedgerJob) -> Bool {
  bins = job.held.map(((bin, _)) => bin.number)
  recipe = @recipes[job.model_id - 1]
  not @fit_now(bins, recipe)
    or job.balls_each != recipe.balls
    or bins.any(number => @bins[number - 1].model_id != job.model_id)
}

fn Ledger.finish(
  edit self,
  member: TestClient,
  is_leader: Bool,
  number: Int,
  good: Few,
  scrap: [Few],
) {
  job = copy @jobs[number - 1]
  call = Server.jobs.finish(number, Outcome {
    good,
    scrap: Pieces { outer: scrap[0], inner: scrap[1], ball: scrap[2] },
  })

  if not job.is_open or (job.is_leaders and not is_leader) {
    expect member.send(call) fails e and e.kind is :forbidden
    return
  }

  used = [good + scrap[0], good + scrap[1], good * job.balls_each + scrap[2]]
  if (good > 0 and @is_stopped(job)) or [0, 1, 2].any(i => used[i] > job.held[i].1) {
    expect member.send(call) fails e and e.kind is :invalid
    return
  }

  @jobs[number - 1].is_open = false
  for i, (was, count) in job.held { @put_back(was, count - used[i], job.redated) }
  if used.sum() == 0 {
    expect member.send(call) is none
    return
  }

  expect member.send(call) == @batches.size + 1
  @batches.push(LedgerBatch {
    model_id: job.model_id,
    bins: job.held.map(((bin, _)) => bin.number),
    recipe: @recipes[job.model_id - 1],
    bearings: good,
    rings_scrapped: scrap[0] + scrap[1],
    is_leaders: is_leader,
    used_bins: used.count(count => count > 0),
    owed: [0, 1, 2].filter(i => used[i] > 0).map(i => (copy job.held[i].0, used[i])),
    redated: job.redated,
  })
}

fn Ledger.put_back(edit self, was: Bin, count: Int, redated: [Int]) {
  edit bin = @bins[was.number - 1].bin
  if count > 0 and not redated.has(bin.number) {
    bin.since = if bin.count == 0 { was.since } else { min(bin.since, was.since) }
  }

  bin.count += count
}

fn Ledger.undo(edit self, member: TestClient, is_leader: Bool, number: Int) {
  batch = copy @batches[number - 1]
  if batch.is_undone or (batch.is_leaders and not is_leader) {
    expect member.send(Server.batches.undo(number)) fails e and e.kind is :forbidden
    return
  }

  @batches[number - 1].is_undone = true
  for (was, count) in batch.owed { @put_back(was, count, batch.redated) }
  expect member.send(Server.batches.undo(number)).size == batch.used_bins - batch.owed.size
}

fn Ledger.move(edit self, member: TestClient, number: Int, model_id: Int) {
  edit moved = @bins[number - 1]
  if moved.model_id == model_id {
    expect member.send(Server.bins.move_to(number, model_id)) fails e and e.kind is :invalid
    return
  }

  member.send(Server.bins.move_to(number, model_id))
  moved.moves.push(:moved(moved.model_id, model_id))
  moved.model_id = model_id
}

fn Ledger.act(edit self, lea: TestClient, ann: TestClient, action: Action) {
  match action {
    :add_bin(is_second_model, part, step, count, age) => {
      new = NewBin {
        part,
        size: size_of(part, step),
        count: pieces_of(part, count) + 1,
        since: days_ago(age),
      }

      @add_bin(ann, if is_second_model { 2 } else { 1 }, new)
    }
    :top_up(pick, count, age) => {
      edit bin = @bins[pick % @bins.size].bin
      more = pieces_of(bin.part, count) + 1
      ann.send(add_to(bin.number, bin.size, more, days_ago(age)))
      bin.since = if bin.count == 0 { days_ago(age) } else { min(bin.since, days_ago(age)) }
      bin.count += more
    }
    :recount(pick, count) => {
      edit bin = @bins[pick % @bins.size].bin
      bin.count = pieces_of(bin.part, count)
      recount_to(ann, bin.number, bin.count)
      for edit batch in @batches { batch.owed.retain(((was, _)) => was.number != bin.number) }
    }
    :correct(pick, step, age) => {
      edit bin = @bins[pick % @bins.size].bin
      was = Details { size: bin.size, since: bin.since, place: "" }
      details = Details { ..was, size: size_of(bin.part, step), since: days_ago(age) }
      _ = ann.send(Server.bins.correct(bin.number, Edit.of(was, details)))
      if details.since != was.since {
        for edit batch in @batches { batch.redated.push(bin.number) }
        for edit job in @jobs { job.redated.push(bin.number) }
      }

      bin = Bin { ..bin, size: details.size, since: details.since }
    }
    :record(is_leader, outer, inner, ball, bearings) => @draw(
      if is_leader { lea } else { ann },
      is_leader,
      [outer, inner, ball],
      bearings + 1,
      is_job: false,
    )
    :take_job(is_leader, outer, inner, ball, bearings) => @draw(
      if is_leader { lea } else { ann },
      is_leader,
      [outer, inner, ball],
      bearings % 3 + 1,
      is_job: true,
    )

    // Small numbers are the likeliest to be accepted.
    :finish(is_leader, pick, good, outer, inner, ball) => @finish(
      if is_leader { lea } else { ann },
      is_leader,
      @jobs.size - pick % @jobs.size,
      good % 4,
      [outer % 2, inner % 3, ball],
    )
    :undo(is_leader, pick) =>
      @undo(if is_leader { lea } else { ann }, is_leader, pick % @batches.size + 1)
    :move(pick, is_second_model) =>
      @move(ann, pick % @bins.size + 1, if is_second_model { 2 } else { 1 })
    :work_on_second_model(is_job, outer, inner, ball, bearings) =>
      @draw(ann, false, [outer, inner, ball], bearings % 3 + 1, is_job, model_id: 2)
    :set_recipe(dials) => {
      if @recipes[0] != dials.recipe() { @revisions[0] += 1 }
      @recipes[0] = dials.recipe()
      set_recipe(lea, dials.recipe())
    }
    :crash => {
      kill()
      start([])
    }
  }
}

fn Ledger.fit_now(self, bins: [Int], recipe: Recipe) -> Bool {
  sizes = bins.map(number => @bins[number - 1].bin.size.units)
  recipe.tightest.units <= sizes[0] - sizes[1] - 2 * sizes[2] <= recipe.loosest.units
}

fn Ledger.fits_now(self, batch: LedgerBatch) -> Bool { @fit_now(batch.bins, batch.recipe) }

fn Ledger.compare(self, member: TestClient) {
  figures = member.send(Server.overview.figures())
  cards = figures.models
  for i, recipe in @recipes {
    (shelf, sheet) = (@bins_of(i + 1), member.send(Server.plans.sheet(i + 1)))
    expect member.send(Server.bins.list(i + 1)) == shelf

    made = one_at_a_time(recipe, shelf)
    left_over =
      shelf.filter(bin => bin.part is not :ball).sum(bin => Int(bin.count)) - 2 * made.size
    expect each_bearing(sheet.lines) == made and sheet.bearings == made.size
    expect sheet.unpaired.sum(item => item.rings) == left_over
    expect (cards[i].to_rescue, cards[i].unpaired) == (made.size, left_over)
    @compare_work(member, i + 1, cards[i])
  }

  rescued = cards.sum(card => card.rescued)
  expect figures.rescued == rescued and figures.weeks.sum(week => week.rescued) == rescued
  expect figures.at_bench == cards.sum(card => card.at_bench)
  expect figures.scrapped == cards.sum(card => card.scrapped)
}

fn Ledger.compare_work(self, member: TestClient, model_id: Int, card: ModelCard) {
  made = @batches.filter(batch => batch.model_id == model_id)
  standing = made.filter(batch => not batch.is_undone)
  expect card.rescued == standing.filter(batch => @fits_now(batch)).sum(batch => batch.bearings)
  expect card.scrapped == standing.sum(batch => batch.rings_scrapped)

  listed = member.send(Server.batch_log.list(model_id, Query {})).rows.reversed()
  expect listed.map(row => row.out_of_range_at is not none)
    == made.map(batch => not batch.is_undone and batch.bearings > 0 and not @fits_now(batch))

  open = @jobs.filter(job => job.model_id == model_id and job.is_open)
  expect card.at_bench == open.sum(job => job.bearings)
  expect member.send(Server.bench.list(model_id))
      .map(job => (Int(job.bearings), job.why_stopped is not none))
    == open.map(job => (job.bearings, @is_stopped(job)))
}

fn play_on_both(actions: [Action]) {
  play(() => {
    (lea, ann) = (leader_with_model(), joined("ann"))
    var ledger = Ledger {}
    _ = lea.send(Server.models.add(Settings { name: "6205", recipe: ledger.recipes[1] }))

    // So that even a short list has bins that fit, a batch to undo and a job to finish.
    for part in Part.all {
      new = NewBin {
        part,
        size: size_of(part, 0),
        count: pieces_of(part, 6) + pieces_of(part, 3),
        since: days_ago(3),
      }

      ledger.add_bin(ann, 1, new)
    }

    ledger.draw(ann, false, [0, 0, 0], 1, is_job: false)
    ledger.draw(ann, false, [0, 0, 0], 3, is_job: true)
    for action in actions {
      ledger.act(lea, ann, action)
      ledger.compare(ann)
    }

    held = ledger.jobs.filter(job => job.is_open).flat_map(job => copy job.held)
    for LedgerBin { bin, moves, .. } in ledger.bins {
      sheet = ann.send(Server.bins.sheet(bin.number))
      expect sheet.history[0].held == bin.count
      expect sheet.history.reversed().map(line => line.event).filter(it => it is :moved(_, _))
        == moves
      expect sheet.at_bench
        == held.filter(((was, _)) => was.number == bin.number).sum(((_, count)) => count)
    }
  })
}

test "the server agrees with a plain ledger" (actions: Actions) with scenarios {
  set_time_limit(2m)
  play_on_both(actions)
}

// The work above seldom empties a bin, refills it and then gives it pieces back, so this all goes
// to OR-1.
type Chore =
  | use_one
  | take_one
  | finish(pick: Few, good: Few, scrapped: Few)
  | refill(age: Few)
  | redate(age: Few)
  | recount(count: Few)
  | undo(pick: Few)

type Chores = List<Chore> where it.size <= 12

test "the server agrees with the ledger on a bin that keeps running out" (chores: Chores)
    with scenarios {
  set_time_limit(2m)

  // This empties OR-1, and leaves its partners enough for some more.
  var actions: List<Action> = [:record(false, 0, 0, 0, 4), :top_up(1, 6, 3), :top_up(2, 6, 3)]
  for chore in chores {
    actions.push(match chore {
      :use_one => :record(false, 0, 0, 0, 0)
      :take_one => :take_job(false, 0, 0, 0, 0)
      :finish(pick, good, scrapped) => :finish(true, pick, good % 2, scrapped, 0, 0)
      :refill(age) => :top_up(0, 0, age)
      :redate(age) => :correct(0, 0, age)
      :recount(count) => :recount(0, count % 2)
      :undo(pick) => :undo(true, pick)
    })
  }

  play_on_both(
    actions + [:undo(true, 0), :undo(true, 1), :finish(true, 0, 0, 1, 0, 0), :undo(true, 2)]
  )
}

// Nor does it often bring three bins to the second model, so here they go to and fro, singly or
// together, between jobs and batches in each.
type Errand =
  | move_one(pick: Few, is_second_model: Bool)
  | move_all(is_second_model: Bool)
  | work(is_job: Bool)
  | finish(pick: Few, good: Few, scrapped: Few)
  | resize(pick: Few, step: Few)
  | undo(pick: Few)

type Errands = List<Errand> where it.size <= 8

test "the server agrees with the ledger on bins that keep moving" (errands: Errands)
    with scenarios {
  set_time_limit(2m)

  var actions = move_all(true) + [:work_on_second_model(false, 0, 0, 0, 0)]
  for errand in errands {
    actions.append(match errand {
      :move_one(pick, is_second_model) => [:move(pick, is_second_model)]
      :move_all(is_second_model) => move_all(is_second_model)
      :work(is_job) => [
        if is_job { :take_job(false, 0, 0, 0, 0) } else { :record(false, 0, 0, 0, 0) },
        :work_on_second_model(is_job, 0, 0, 0, 0),
      ]
      :finish(pick, good, scrapped) => [:finish(true, pick, good % 2, scrapped, 0, 0)]
      :resize(pick, step) => [:correct(pick, step, 3)]
      :undo(pick) => [:undo(true, pick)]
    })
  }

  play_on_both(actions)
}

fn move_all(is_second_model: Bool) -> List<Action> {
  [:move(0, is_second_model), :move(1, is_second_model), :move(2, is_second_model)]
}
