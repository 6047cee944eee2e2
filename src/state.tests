// These tests break each rule on purpose. The mutations never do, so nothing else would notice if a
// rule were weakened or removed.
import time
import ../share/fit { Part, PartSize, Recipe }
import ./rows { Event, Stamp }

const model = Model { name: "6204", recipe: Recipe { tightest: 5, loosest: 20, balls: 8 } }

// Bins 1, 2 and 3 hold 100 each of outer rings, inner rings and balls, which fit at 10 µm.
fn sample_state() -> State {
  var sample = State {}
  sample.models.insert(1, model)
  add_bin(edit sample, :outer, 42)
  add_bin(edit sample, :inner, 25.99)
  add_bin(edit sample, :ball, 8)
  sample
}

fn add_bin(edit db: State, part: Part, size: PartSize, model_id: Int = 1) {
  (number, since) = (db.bins.size() + 1, time.date(Moment.epoch()))
  db.bins.insert(number, SavedBin { model_id, part, size, count: 0, since, place: "" })
  force_entry(edit db, "ann", number, :counted, 100)
}

fn stamp_of(user_id: Str) -> Stamp { Stamp { user_id, at: Moment.epoch() } }

// Changes a bin's count and its history together, with none of the mutations' checks.
fn force_entry(edit db: State, user_id: Str, bin: Int, event: Event, change: Int) {
  entry = Entry { bin, event, change, stamp: stamp_of(user_id) }
  db.history.insert((bin, "{db.history.count_under(bin)}"), entry)
  _ = db.bins.update(bin, saved => { saved.count += change })
}

// Returns the name of the first rule that the edit breaks, or "". Lea is the leader.
fn broken_by(user_id: Str, make_edit: fn(edit State)) -> Text {
  before = sample_state()
  role: Role = if user_id == "lea" { :leader } else { :member }
  var after = copy before, tx = saved_state.fake_tx(user_id, Moment.epoch(), role.rank())
  make_edit(edit after)
  saved_state.run_rules(before, after, edit tx)
  if tx.broken_rule is some(rule) { "{rule.text()}" } else { "" }
}

test "only a leader can set someone else's name" {
  expect broken_by(each("ann", "lea"), db => db.names.put("ann", "Ann")) == ""
  expect broken_by("bo", db => db.names.put("ann", "Ann")).contains("someone else's name")
}

test "only a leader sets a model, and none is removed" {
  (id, renamed) = (each(1, 2), Model { ..model, name: "6205" })
  expect broken_by("lea", db => db.models.put(id, renamed)) == ""
  expect broken_by("ann", db => db.models.put(id, renamed)).contains("only a leader")
  expect broken_by("lea", db => db.models.remove(1)).contains("none is removed")
}

test "a bin keeps its model and its part" {
  expect broken_by("ann", db => {
    _ = db.bins.update(1, bin => { bin.place = "A" })
  }) == ""

  rule = "a bin keeps"
  expect broken_by("lea", db => {
    _ = db.bins.update(1, bin => { bin.part = :inner })
  }).contains(rule)

  expect broken_by("lea", db => {
    _ = db.bins.update(1, bin => { bin.model_id = 2 })
  }).contains(rule)

  expect broken_by("lea", db => db.bins.remove(1)).contains(rule)
}

test "history is only added to, in one's own name" {
  expect broken_by("bo", db => force_entry(edit db, "bo", 1, :counted, 5)) == ""
  rule = "history is only added to"
  expect broken_by("bo", db => force_entry(edit db, "ann", 1, :counted, 5)).contains(rule)
  expect broken_by("ann", db => {
    _ = db.history.update((1, "0"), entry => { entry.event = :recounted })
  }).contains(rule)
}

test "a bin's count is the sum of its history" {
  expect broken_by("lea", db => {
    _ = db.bins.update(1, bin => { bin.count = 99 })
  }).contains("the sum of its history")
}
