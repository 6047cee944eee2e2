// These tests break each rule on purpose. The mutations never do, so nothing else would notice if a
// rule were weakened or removed.
import time
import ../share/fit { Part, PartSize, Recipe }
import ../share/history { Event }
import ../share/pieces { Pieces }
import ./rows { Draw, Finish, Stamp }

const model = Model { name: "6204", recipe: Recipe { tightest: 5, loosest: 20, balls: 8 } }

// Bins 1, 2 and 3 hold 100 each of outer rings, inner rings and balls, which fit at 10 µm. Bin 4
// is another model's. Ann has then recorded batch 1.
fn sample_state() -> State {
  var sample = State {}
  sample.models.insert(1, model)
  add_bin(edit sample, :outer, 42)
  add_bin(edit sample, :inner, 25.99)
  add_bin(edit sample, :ball, 8)
  sample.models.insert(2, Model { ..model, name: "6304" })
  add_bin(edit sample, :ball, 8, model_id: 2)
  force_batch(edit sample, "ann", batch)
  sample
}

fn add_bin(edit db: State, part: Part, size: PartSize, model_id: Int = 1) {
  (number, since) = (db.bins.size() + 1, time.date(Moment.epoch()))
  db.bins.insert(number, SavedBin { model_id, part, size, count: 0, since, place: "" })
  force_entry(edit db, "ann", number, :counted, 100)
}

fn stamp_of(user_id: Str) -> Stamp { Stamp { user_id, at: Moment.epoch() } }

// Changes a bin's count and its history together, with none of the mutations' checks.
fn force_entry(edit db: State, user_id: Str, bin: Int, event: Event, change: Int) {
  entry = Entry { bin, event, change, stamp: stamp_of(user_id) }
  db.history.insert((bin, "{db.history.count_under(bin)}"), entry)
  _ = db.bins.update(bin, saved => { saved.count += change })
}

// Returns the name of the first rule that the edit breaks, or "". Lea is the leader.
fn broken_by(user_id: Str, make_edit: fn(edit State)) -> Text {
  broken_from(sample_state(), user_id, make_edit)
}

fn broken_from(before: State, user_id: Str, make_edit: fn(edit State)) -> Text {
  role: Role = if user_id == "lea" { :leader } else { :member }
  var after = copy before, tx = saved_state.fake_tx(user_id, Moment.epoch(), role.rank())
  make_edit(edit after)
  saved_state.run_rules(before, after, edit tx)
  if tx.broken_rule is some(rule) { "{rule.text()}" } else { "" }
}

test "only a leader can set someone else's name" {
  expect broken_by(each("ann", "lea"), db => db.names.put("ann", "Ann")) == ""
  expect broken_by("bo", db => db.names.put("ann", "Ann")).contains("someone else's name")
}

test "only a leader sets a model, and none is removed" {
  (id, renamed) = (each(1, 2), Model { ..model, name: "6205" })
  expect broken_by("lea", db => db.models.put(id, renamed)) == ""
  expect broken_by("ann", db => db.models.put(id, renamed)).contains("only a leader")
  expect broken_by("lea", db => db.models.remove(1)).contains("none is removed")
}

test "a model's revision goes up just when its recipe changes" {
  (balls, revision) = (each(8, 9), each(0, 1))
  changed = Model { ..model, recipe: Recipe { ..model.recipe, balls }, revision }
  broken = broken_by("lea", db => db.models.put(1, changed))
  expect if balls - 8 == revision { broken == "" } else { broken.contains("revision goes up") }
}

test "a bin keeps its part, and is never removed" {
  expect broken_by("ann", db => {
    _ = db.bins.update(1, bin => { bin.place = "A" })
  }) == ""

  rule = "a bin keeps"
  expect broken_by("lea", db => {
    _ = db.bins.update(1, bin => { bin.part = :inner })
  }).contains(rule)

  expect broken_by("lea", db => db.bins.remove(1)).contains(rule)
}

test "history is only added to, in one's own name" {
  expect broken_by("bo", db => force_entry(edit db, "bo", 1, :counted, 5)) == ""
  rule = "history is only added to"
  expect broken_by("bo", db => force_entry(edit db, "ann", 1, :counted, 5)).contains(rule)
  expect broken_by("ann", db => {
    _ = db.history.update((1, "0"), entry => { entry.event = :recounted })
  }).contains(rule)
}

test "a line is filed under its own bin, at the time of its change" {
  (bin, at) = each((2, Moment.epoch()), (1, Moment.epoch() + 1h))
  expect broken_by("ann", db => {
    stamp = Stamp { user_id: "ann", at }
    db.history.insert((bin, "new"), Entry { bin: 1, event: :counted, change: 5, stamp })
    _ = db.bins.update(1, saved => { saved.count += 5 })
  }).contains("history is only added to")
}

test "a new bin belongs to a model" {
  expect broken_by("ann", db => add_bin(edit db, :ball, 8, model_id: 2)) == ""
  expect broken_by("ann", db => add_bin(edit db, :ball, 8, model_id: 3)).contains("its model")
}

test "no bin is dated later than today" {
  expect broken_by("ann", db => {
    _ = db.bins.update(1, bin => { bin.since = time.date(Moment.epoch() + 24h) })
  }).contains("later than today")
}

test "pieces that are counted in add to a bin that exists" {
  (bin, change) = each((1, -50), (1, 0), (9, 5))
  expect broken_by("ann", db => force_entry(edit db, "ann", bin, :counted, change))
    .contains("does what it says")
}

fn set_mark(edit db: State, number: Int, mark: Int) {
  _ = db.bins.update(number, bin => { bin.recounted_after = mark })
}

fn force_recount(edit db: State, number: Int, change: Int, mark: Int) {
  set_mark(edit db, number, mark)
  force_entry(edit db, "ann", number, :recounted, change)
}

test "a recount marks its bin with the newest batch" {
  change = each(-50, 0, 7)
  expect broken_by("ann", db => force_recount(edit db, 1, change, mark: 1)) == ""
  mark = each(0, 2)
  expect broken_by("ann", db => force_recount(edit db, 1, change, mark))
    .contains("does what it says")
}

test "only a recount of that bin marks it, and nothing takes the mark off" {
  rule = "only a recount marks"
  expect broken_by("lea", db => set_mark(edit db, 1, 1)).contains(rule)
  expect broken_by("ann", db => {
    set_mark(edit db, 1, 1)
    force_entry(edit db, "ann", 1, :counted, 5)
    force_recount(edit db, 2, 0, mark: 1)
  }).contains(rule)

  expect broken_by("ann", db => {
    add_bin(edit db, :ball, 8)
    set_mark(edit db, 5, 9)
  }).contains(rule)

  var recounted = sample_state()
  force_recount(edit recounted, 1, 0, mark: 1)
  expect broken_from(recounted, "lea", db => set_mark(edit db, 1, 0)).contains(rule)
}

fn set_size(edit db: State, number: Int, size: PartSize) {
  _ = db.bins.update(number, bin => { bin.size = size })
}

test "a bin's size only changes with a line in its own history" {
  expect broken_by("ann", db => {
    set_size(edit db, 3, 8.001)
    force_entry(edit db, "ann", 3, :remeasured(8), 0)
  }) == ""

  rule = "size only changes with a line"
  expect broken_by("lea", db => set_size(edit db, 3, 8.001)).contains(rule)
  expect broken_by("ann", db => {
    for number in [3, 4] { set_size(edit db, number, 8.001) }
    force_entry(edit db, "ann", 3, :counted, 5)
    force_entry(edit db, "ann", 4, :remeasured(8), 0)
  }).contains(rule)
}

test "a line that corrects a size has the old one, and moves no pieces" {
  (size, old_size, change): (PartSize, PartSize, Int) =
    each((8.001, 7.9, 0), (8.001, 8, -5), (8, 8, 0))
  expect broken_by("ann", db => {
    set_size(edit db, 3, size)
    force_entry(edit db, "ann", 3, :remeasured(old_size), change)
  }).contains("does what it says")
}

// The sample's bins are dated 0 days ago.
fn days_ago(days: Int) -> time.Date {
  time.date(Moment.epoch()).plus_days(-days) else panic("that's a date")
}

fn set_date(edit db: State, number: Int, age: Int) {
  _ = db.bins.update(number, bin => { bin.since = days_ago(age) })
}

fn set_date_mark(edit db: State, number: Int, mark: Int) {
  _ = db.bins.update(number, bin => { bin.redated_after = mark })
}

fn set_job_mark(edit db: State, number: Int, mark: Int) {
  _ = db.bins.update(number, bin => { bin.redated_after_job = mark })
}

fn force_redate(edit db: State, number: Int, age: Int) {
  was = db.bins.get(number) else panic("there's such a bin")
  set_date(edit db, number, age)
  set_date_mark(edit db, number, db.batches.size())
  set_job_mark(edit db, number, db.jobs.size())
  force_entry(edit db, "ann", number, :redated(was.since, days_ago(age)), 0)
}

test "a bin's date only changes with a line in its own history" {
  expect broken_by("ann", db => force_redate(edit db, 1, 9)) == ""
  rule = "date only changes with a line"
  expect broken_by("lea", db => set_date(edit db, 1, 9)).contains(rule)
  expect broken_by("ann", db => {
    set_date(edit db, 1, 9)
    force_recount(edit db, 1, 5, mark: 1)
    force_redate(edit db, 2, 9)
    force_entry(edit db, "ann", 3, :counted, 5)
  }).contains(rule)
}

test "a top-up only makes a bin younger if it was empty" {
  (held, age, is_allowed) = each((98, 9, true), (0, 1, true), (1, 1, false))
  var older = sample_state()
  set_date(edit older, 1, 5)
  force_recount(edit older, 1, held - 98, mark: 1)
  broken = broken_from(older, "ann", db => {
    set_date(edit db, 1, age)
    force_entry(edit db, "ann", 1, :counted, 5)
  })

  expect if is_allowed { broken == "" } else { broken.contains("date only changes with a line") }
}

test "a line that corrects a date has the old one and the new, and moves no pieces" {
  (age, old_age, new_age, change) = each((9, 1, 9, 0), (9, 0, 8, 0), (9, 0, 9, -5), (0, 0, 0, 0))
  expect broken_by("ann", db => {
    set_date(edit db, 1, age)
    set_date_mark(edit db, 1, 1)
    force_entry(edit db, "ann", 1, :redated(days_ago(old_age), days_ago(new_age)), change)
  }).contains("does what it says")
}

test "a corrected date marks its bin with the newest batch, and nothing else marks it" {
  mark = each(0, 2)
  expect broken_by("ann", db => {
    force_redate(edit db, 1, 9)
    set_date_mark(edit db, 1, mark)
  }).contains("does what it says")

  marked = each(1, 5)
  expect broken_by("ann", db => {
    add_bin(edit db, :ball, 8)
    force_redate(edit db, 2, 9)
    set_date_mark(edit db, marked, 1)
  }).contains("only a corrected date marks")
}

test "a bin's count is the sum of its history" {
  expect broken_by("lea", db => {
    _ = db.bins.update(1, bin => { bin.count += 1 })
  }).contains("the sum of its history")
}

// Ann's batch of two bearings, from bins 1, 2 and 3.
const batch = Batch {
  model_id: 1,
  outer: Draw { bin: 1, size: 42, since: days_ago(0) },
  inner: Draw { bin: 2, size: 25.99, since: days_ago(0) },
  ball: Draw { bin: 3, size: 8, since: days_ago(0) },
  recipe: model.recipe,
  bearings: 2,
  note: "",
  recorded: stamp_of("ann"),
}

fn force_batch(edit db: State, user_id: Str, made: Batch, taken: [Int] = [2, 2, 16]) {
  number = db.batches.size() + 1
  db.batches.insert(number, made)
  for i, draw in [made.outer, made.inner, made.ball] {
    force_entry(edit db, user_id, draw.bin, :used(number), -taken[i])
  }
}

test "a batch takes its rings and balls together" {
  expect broken_by("ann", db => force_batch(edit db, "ann", batch)) == ""
  taken = each([0, 2, 16], [2, 0, 16], [2, 2, 0], [2, 2, 2], [3, 2, 16])
  expect broken_by("ann", db => force_batch(edit db, "ann", batch, taken)).contains("together")
  expect broken_by("ann", db => {
    force_batch(edit db, "ann", batch)
    db.batches.insert(db.batches.size() + 1, batch)
  }).contains("together")
}

test "a batch has its model's recipe and bins, and its recorder's name" {
  forged = each(
    Batch { ..batch, recipe: Recipe { ..model.recipe, loosest: 99 } },
    Batch { ..batch, inner: Draw { ..batch.inner, size: 25.991 } },
    Batch { ..batch, outer: Draw { ..batch.outer, since: days_ago(1) } },
    Batch { ..batch, outer: Draw { ..batch.outer, since: none } },
    Batch { ..batch, ball: Draw { ..batch.ball, bin: 4 } },
    Batch { ..batch, recorded: stamp_of("bo") },
    Batch { ..batch, recorded: Stamp { user_id: "ann", at: Moment.epoch() + 1h } },
    Batch { ..batch, undone: stamp_of("ann") },
    Batch { ..batch, scrap: Pieces { outer: 1 } },
    Batch { ..batch, job: 1 },
  )
  expect broken_by("ann", db => force_batch(edit db, "ann", forged)).contains("a batch is in range")
}

test "pieces are only used by a batch that's recorded" {
  number = each(1, 9)
  expect broken_by("ann", db => force_entry(edit db, "ann", 1, :used(number), -2))
    .contains("only used")
}

fn force_undo(edit db: State, user_id: Str, given: [Int] = [2, 2, 16], number: Int = 1) {
  _ = db.batches.update(number, saved => { saved.undone = stamp_of(user_id) })
  for i, pieces in given {
    force_entry(edit db, user_id, i + 1, :undone(number), pieces)
  }
}

test "a batch only changes by being undone, by its recorder or a leader" {
  allowed = each("ann", "lea")
  expect broken_by(allowed, db => force_undo(edit db, allowed)) == ""
  rule = "only changes by being undone"
  expect broken_by("bo", db => force_undo(edit db, "bo")).contains(rule)
  expect broken_by("ann", db => force_undo(edit db, "ann", [2, 2, 0])).contains(rule)
  expect broken_by("lea", db => db.batches.put(1, Batch { ..batch, bearings: 1 })).contains(rule)
  expect broken_by("lea", db => db.batches.remove(1)).contains(rule)
}

test "a batch takes nothing from a fourth bin, and changes nothing else about one" {
  expect broken_by("ann", db => {
    force_batch(edit db, "ann", batch)
    force_entry(edit db, "ann", 4, :used(2), -50)
  }).contains("and nothing else")

  expect broken_by("ann", db => {
    force_batch(edit db, "ann", batch)
    force_recount(edit db, 4, -50, mark: 2)
  }).contains("and nothing else")

  expect broken_by("ann", db => {
    force_batch(edit db, "ann", batch)
    _ = db.bins.update(4, bin => { bin.place = "A" })
  }).contains("and nothing else")
}

test "an undo gives nothing to a fourth bin" {
  event = each(Event.undone(1), :counted)
  expect broken_by("ann", db => {
    force_undo(edit db, "ann")
    force_entry(edit db, "ann", 4, event, 50)
  }).contains("and nothing else")
}

// In these, each bin's count comes out right.
test "a batch or an undo can't hide other lines among its own" {
  (event, pieces) = each((Event.counted, 2), (:used(2), 2), (:used(2), 0))
  expect broken_by("ann", db => {
    force_batch(edit db, "ann", batch, [2 + pieces, 2, 16])
    force_entry(edit db, "ann", 1, event, pieces)
  }).contains("and nothing else")

  expect broken_by("ann", db => {
    force_undo(edit db, "ann", [0, 2, 16])
    force_entry(edit db, "ann", 1, :counted, 2)
  }).contains("and nothing else")
}

test "pieces are only given back when their batch is undone" {
  (number, pieces) = (each(1, 9), each(0, 2, 50))
  expect broken_by("ann", db => force_entry(edit db, "ann", 1, :undone(number), pieces))
    .contains("only given back")
}

test "a batch is undone just once, and gives its pieces back just once" {
  var undone = sample_state()
  force_undo(edit undone, "ann")
  expect broken_from(undone, "lea", db => force_undo(edit db, "lea")).contains("undone, once")
  expect broken_from(undone, "ann", db => force_undo(edit db, "ann")).contains("only given back")
}

test "an undo gives nothing to a bin that has been recounted, and all to the rest, at any size" {
  var changed = sample_state()
  set_mark(edit changed, 1, 1)
  if each(false, true) { set_size(edit changed, 2, 25.991) }
  expect broken_from(changed, "ann", db => force_undo(edit db, "ann", [0, 2, 16])) == ""
  given = each([2, 2, 16], [0, 0, 16])
  expect broken_from(changed, "ann", db => force_undo(edit db, "ann", given)).contains("undone")
}

// What has happened to bin 1 since the batch took its rings, which were 5 days old.
type Since = nothing | emptied | recounted | redated | upgraded | clock_set_back

// The bin is now `age` days old.
table age_after_undo(since: Since, age: Int) -> Int {
  :nothing             | 9 => 9
  :nothing or :emptied | _ => 5
  _                    | _ => age
}

test "an undo leaves its bin with just the one date that's right" {
  (since, age, tried) = (each(Since.all), each(1, 9), each(0, 1, 5, 9))
  var before = sample_state()
  theirs: time.Date? = match since {
    :upgraded => none
    :clock_set_back => days_ago(-3)
    else => days_ago(5)
  }

  before.batches.put(1, Batch { ..batch, outer: Draw { ..batch.outer, since: theirs } })
  set_date(edit before, 1, age)
  if since is :emptied | :clock_set_back { force_entry(edit before, "ann", 1, :used(1), -98) }
  if since is :recounted { set_mark(edit before, 1, 1) }
  if since is :redated { set_date_mark(edit before, 1, 1) }
  broken = broken_from(before, "ann", db => {
    force_undo(edit db, "ann", [if since is :recounted { 0 } else { 2 }, 2, 16])
    set_date(edit db, 1, tried)
  })

  expect if tried == age_after_undo(since, age) {
    broken == ""
  } else {
    broken.contains("being undone")
  }
}

test "recording a batch changes no date, and undoing it no other bin's" {
  number = each(1, 4)
  expect broken_by("ann", db => {
    force_batch(edit db, "ann", batch)
    set_date(edit db, number, 9)
  }).contains("date only changes with a line")

  expect broken_by("ann", db => {
    force_undo(edit db, "ann")
    set_date(edit db, 4, 9)
    force_entry(edit db, "ann", 4, :undone(1), 0)
  }).contains("and nothing else")
}

// ## Moves

fn set_model(edit db: State, number: Int, model_id: Int) {
  _ = db.bins.update(number, bin => { bin.model_id = model_id })
}

// Moves one of model 1's bins.
fn force_move(edit db: State, number: Int, model_id: Int = 2) {
  set_model(edit db, number, model_id)
  force_entry(edit db, "ann", number, :moved(1, model_id), 0)
}

test "a bin's model only changes with a line in its own history, and to one that exists" {
  expect broken_by("ann", db => force_move(edit db, 1)) == ""
  expect broken_by("ann", db => force_move(edit db, 1, model_id: 3)).contains("one that exists")
  rule = "model only changes with a line"
  expect broken_by("lea", db => set_model(edit db, 1, 2)).contains(rule)
  expect broken_by("ann", db => {
    set_model(edit db, 1, 2)
    force_entry(edit db, "ann", 1, :counted, 5)
    force_move(edit db, 2)
  }).contains(rule)
}

test "a line for a move has the old model and the new, and moves no pieces" {
  (model_id, old_model, new_model, change) =
    each((2, 3, 2, 0), (2, 1, 3, 0), (2, 1, 2, -5), (1, 1, 1, 0), (1, 1, 2, 0))
  expect broken_by("ann", db => {
    set_model(edit db, 1, model_id)
    force_entry(edit db, "ann", 1, :moved(old_model, new_model), change)
  }).contains("does what it says")
}

test "a move changes nothing else about its bin or any other, and has one line" {
  (number, extra) = (each(1, 2), each(0..7))
  expect broken_by("ann", db => {
    force_move(edit db, 1)
    match extra {
      0 => _ = db.bins.update(number, bin => { bin.place = "A" })
      1 => force_entry(edit db, "ann", number, :counted, 5)
      2 => force_recount(edit db, number, 0, mark: 1)
      3 => force_redate(edit db, number, 9)
      4 => force_move(edit db, number)
      5 => add_bin(edit db, :ball, 8)
      else => force_undo(edit db, "ann")
    }
  }).contains("a move changes one bin's model")
}

// ## Jobs

// Ann's job of five bearings, from bins 1, 2 and 3.
const job = Job {
  model_id: 1,
  outer: batch.outer,
  inner: batch.inner,
  ball: batch.ball,
  recipe: model.recipe,
  bearings: 5,
  taken: stamp_of("ann"),
}

fn force_job(edit db: State, made: Job, taken: [Int] = [5, 5, 40]) {
  number = db.jobs.size() + 1
  db.jobs.insert(number, made)
  for i, draw in [made.outer, made.inner, made.ball] {
    force_entry(edit db, "ann", draw.bin, :taken(number), -taken[i])
  }
}

test "a job takes its rings and balls together" {
  expect broken_by("ann", db => force_job(edit db, job)) == ""
  taken = each([0, 5, 40], [5, 0, 40], [5, 5, 0], [5, 5, 5], [6, 5, 40])
  expect broken_by("ann", db => force_job(edit db, job, taken)).contains("a job is in range")
  expect broken_by("ann", db => {
    force_job(edit db, job)
    db.jobs.insert(2, job)
  }).contains("a job is in range")
}

test "a job has its model's recipe and bins, and its taker's name" {
  forged = each(
    Job { ..job, recipe: Recipe { ..model.recipe, loosest: 99 } },
    Job { ..job, inner: Draw { ..job.inner, size: 25.991 } },
    Job { ..job, outer: Draw { ..job.outer, since: days_ago(1) } },
    Job { ..job, ball: Draw { ..job.ball, bin: 4 } },
    Job { ..job, taken: stamp_of("bo") },
    Job { ..job, finished: Finish { stamp: stamp_of("ann"), batch: none, note: "" } },
  )
  expect broken_by("ann", db => force_job(edit db, forged)).contains("a job is in range")
}

test "a job takes nothing from a fourth bin, and changes nothing else about its own" {
  expect broken_by("ann", db => {
    force_job(edit db, job)
    force_entry(edit db, "ann", 4, :taken(1), -50)
  }).contains("a job changes its three bins")

  expect broken_by("ann", db => {
    force_job(edit db, job)
    force_redate(edit db, 1, 9)
  }).contains("a job changes its three bins")
}

test "a job and a batch can't both claim the same pieces" {
  expect broken_by("ann", db => {
    force_batch(edit db, "ann", Batch { ..batch, bearings: 5 }, [5, 5, 40])
    db.jobs.insert(1, job)
  }).contains("a job changes its three bins")
}

fn with_job() -> State {
  var db = sample_state()
  force_job(edit db, job)
  db
}

test "pieces only go to the bench with a new job, and only come back by finishing it" {
  number = each(1, 9)
  (event, change) = each((Event.taken(number), -2), (:returned(number), 2))
  expect broken_from(with_job(), "ann", db => force_entry(edit db, "ann", 1, event, change))
    .contains("only go to the bench")
}

// Two good bearings and some scrap, which leave 2, 3 and 20 of the job's pieces.
const outcome = Batch { ..batch, job: 1, scrap: Pieces { outer: 1, ball: 4 } }

fn force_finish(edit db: State, user_id: Str, made: Batch?, back: [Int] = [2, 3, 20]) {
  stamp = stamp_of(user_id)
  if made is some(it_made) { db.batches.put(2, Batch { ..it_made, recorded: stamp }) }
  finish = Finish { stamp, batch: made.map(_ => 2), note: "" }
  _ = db.jobs.update(1, saved => { saved.finished = finish })
  for i, count in back {
    if count != 0 { force_entry(edit db, user_id, i + 1, :returned(1), count) }
  }
}

test "a job only changes by being finished, once, by its taker or a leader" {
  allowed = each("ann", "lea")
  expect broken_from(with_job(), allowed, db => force_finish(edit db, allowed, outcome)) == ""
  rule = "only changes by being finished"
  expect broken_from(with_job(), "bo", db => force_finish(edit db, "bo", outcome)).contains(rule)
  expect broken_from(with_job(), "lea", db => db.jobs.put(1, Job { ..job, bearings: 1 }))
    .contains(rule)
  expect broken_from(with_job(), "lea", db => db.jobs.remove(1)).contains(rule)

  var finished = with_job()
  force_finish(edit finished, "ann", none, [5, 5, 40])
  expect broken_from(finished, "lea", db => force_finish(edit db, "lea", none, [5, 5, 40]))
    .contains(rule)
  expect broken_from(finished, "lea", db => db.jobs.put(1, job)).contains(rule)
}

test "a finish accounts for each piece exactly once" {
  expect broken_from(with_job(), "ann", db => force_finish(edit db, "ann", none, [5, 5, 40])) == ""
  (made, back): (Batch?, List<Int>) = each(
    (none, [5, 5, 39]),
    (outcome, [3, 3, 20]),
    (outcome, [2, 0, 20]),
    (outcome, [2, 3, 24]),
    (Batch { ..outcome, scrap: Pieces { outer: 4 } }, [-1, 3, 24]),
    (Batch { ..outcome, bearings: 6, scrap: Pieces {} }, [-1, -1, -8]),
    (Batch { ..outcome, bearings: 0, scrap: Pieces {} }, [5, 5, 40]),
  )
  expect broken_from(with_job(), "ann", db => force_finish(edit db, "ann", made, back))
    .contains("each piece of a finished job")
}

test "a job's batch has the present sizes and settings, and good bearings the job's balls" {
  var (changed, nine) = (with_job(), Recipe { ..model.recipe, balls: 9 })
  var made = outcome
  match each(0..4) {
    0 => set_size(edit changed, 1, 42.02)
    1 => changed.models.put(1, Model { ..model, recipe: Recipe { ..model.recipe, tightest: 12 } })
    2 => {
      changed.models.put(1, Model { ..model, recipe: nine })
      made = Batch { ..made, recipe: nine }
    }
    else => made = Batch { ..made, ball: Draw { ..made.ball, bin: 4 } }
  }

  expect broken_from(changed, "ann", db => force_finish(edit db, "ann", made))
    .contains("each piece of a finished job")
}

test "a job with a bin in another model makes scrap, but no good bearing" {
  var before = with_job()
  force_move(edit before, each(1, 2, 3))
  scrap_alone = Batch { ..outcome, bearings: 0 }
  expect broken_from(before, "ann", db => force_finish(edit db, "ann", scrap_alone, [4, 5, 36]))
    == ""
  expect broken_from(before, "ann", db => force_finish(edit db, "ann", outcome))
    .contains("each piece of a finished job")
}

test "a job has no batch but the one that finishes it" {
  var before = with_job()
  if each(false, true) { force_finish(edit before, "ann", outcome) }
  expect broken_from(before, "ann", db => db.batches.insert(db.batches.size() + 1, outcome))
    .contains("a batch is in range")
}

test "a finish gives nothing to a fourth bin" {
  expect broken_from(with_job(), "ann", db => force_finish(edit db, "ann", outcome, [2, 3, 20, 7]))
    .contains("a job changes its three bins")
}

test "a corrected date marks its bin with the newest job, and nothing else marks it" {
  expect broken_from(with_job(), "ann", db => force_redate(edit db, 1, 9)) == ""
  mark = each(0, 2)
  expect broken_from(with_job(), "ann", db => {
    force_redate(edit db, 1, 9)
    set_job_mark(edit db, 1, mark)
  }).contains("does what it says")

  expect broken_from(with_job(), "ann", db => set_job_mark(edit db, 1, 1))
    .contains("only a corrected date marks")
}

test "a finish leaves its bin with just the one date that's right" {
  since = each(Since.nothing, :emptied, :redated, :clock_set_back)
  (age, tried, back) = (each(1, 9), each(0, 1, 5, 9), each(0, 2))
  var before = with_job()
  outer = Draw { ..job.outer, since: days_ago(if since is :clock_set_back { -3 } else { 5 }) }
  before.jobs.put(1, Job { ..job, outer })
  set_date(edit before, 1, age)
  if since is :emptied | :clock_set_back { force_entry(edit before, "ann", 1, :used(1), -93) }
  if since is :redated { set_job_mark(edit before, 1, 1) }
  made = Batch { ..outcome, outer, scrap: Pieces { outer: 3 - back, ball: 4 } }
  broken = broken_from(before, "ann", db => {
    force_finish(edit db, "ann", made, [back, 3, 20])
    set_date(edit db, 1, tried)
  })

  expect (broken == "") == (tried == if back == 0 { age } else { age_after_undo(since, age) })
}

// Bo was a leader when he finished Ann's job.
test "a job's batch is only undone by a leader, or by one who both took and finished it" {
  (finisher, undoer) = (each("ann", "bo", "lea"), each("ann", "bo", "lea"))
  var finished = with_job()
  force_finish(edit finished, finisher, outcome)
  broken = broken_from(finished, undoer, db => force_undo(edit db, undoer, [3, 2, 20], number: 2))
  is_allowed = undoer == "lea" or (finisher == "ann" and undoer == "ann")
  expect if is_allowed { broken == "" } else { broken.contains("being undone") }
}

test "undoing a job's batch gives back its scrap too" {
  var finished = with_job()
  force_finish(edit finished, "ann", outcome)
  back = each([3, 2, 20], [2, 2, 20], [3, 2, 16], [5, 5, 40])
  broken = broken_from(finished, "ann", db => force_undo(edit db, "ann", back, number: 2))
  expect if back == [3, 2, 20] { broken == "" } else { broken.contains("being undone") }
}

test "undoing a job's batch leaves a date that was corrected before the finish" {
  var finished = with_job()
  force_redate(edit finished, 1, -9)
  force_finish(edit finished, "ann", outcome)
  expect broken_from(finished, "ann", db => force_undo(edit db, "ann", [3, 2, 20], number: 2)) == ""
  expect broken_from(finished, "ann", db => {
    force_undo(edit db, "ann", [3, 2, 20], number: 2)
    set_date(edit db, 1, 0)
  }).contains("being undone")
}
