// These tests break each rule on purpose. The mutations never do, so nothing else would notice if a
// rule were weakened or removed.

const model = Model { name: "6204", recipe: Recipe { tightest: 5, loosest: 20, balls: 8 } }

fn sample_state() -> State {
  var sample = State {}
  sample.models.insert(1, model)
  sample
}

// Returns the name of the first rule that the edit breaks, or "". Lea is the leader.
fn broken_by(user_id: Str, make_edit: fn(edit State)) -> Text {
  before = sample_state()
  role: Role = if user_id == "lea" { :leader } else { :member }
  var after = copy before, tx = saved_state.fake_tx(user_id, Moment.epoch(), role.rank())
  make_edit(edit after)
  saved_state.run_rules(before, after, edit tx)
  if tx.broken_rule is some(rule) { "{rule.text()}" } else { "" }
}

test "only a leader can set someone else's name" {
  expect broken_by(each("ann", "lea"), db => db.names.put("ann", "Ann")) == ""
  expect broken_by("bo", db => db.names.put("ann", "Ann")).contains("someone else's name")
}

test "only a leader sets a model, and none is removed" {
  (id, renamed) = (each(1, 2), Model { ..model, name: "6205" })
  expect broken_by("lea", db => db.models.put(id, renamed)) == ""
  expect broken_by("ann", db => db.models.put(id, renamed)).contains("only a leader")
  expect broken_by("lea", db => db.models.remove(1)).contains("none is removed")
}
