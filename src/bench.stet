// What's at the bench: the jobs that are open.
import server/backend { User }
import ../share/fit { BallCount, Quantity }
import ../share/wording
import ./access
import ./account
import ./rows { Job, Model, SavedBin }
import ./state { State }

pub data OpenJob {
  key number: Int,
  model_id: Int,
  model_name: Text,
  outer: Int,
  inner: Int,
  ball: Int,
  bearings: Quantity,
  balls_each: BallCount,
  who: Text,
  at: Moment,
  why_stopped: Text?,
  may_finish: Bool,
}

// Gives the oldest first, of one model or else of them all.
export query list(user: User, db: State, model_id: Int?) -> List<OpenJob> {
  found = match model_id {
    some(id) => db.jobs.all_with_key(it => it.open_model, id).to_list()
    none => db.jobs.all_by(it => it.open_model).to_list()
  }

  found.map(((number, job)) => listed(db, user, number, job)).sorted_by(job => job.number)
}

fn listed(db: State, user: User, number: Int, job: Job) -> OpenJob {
  OpenJob {
    number,
    model_id: job.model_id,
    model_name: access.model(db, job.model_id).name,
    outer: job.outer.bin,
    inner: job.inner.bin,
    ball: job.ball.bin,
    bearings: job.bearings,
    balls_each: job.recipe.balls,
    who: account.name_of(db, job.taken.user_id),
    at: job.taken.at,
    why_stopped: why_stopped(db, job),
    may_finish: access.finish_refusal(user.id, user.role, job) is none,
  }
}

// How many of a bin's pieces the open jobs have.
pub fn pieces_from(db: State, bin: Int) -> Int {
  jobs = db.jobs.all_with_key(it => it.open_bin, bin).values()
  jobs.sum(job => if job.ball.bin == bin { job.balls() } else { Int(job.bearings) })
}

// Returns none unless the job is stopped. That's worked out afresh each time, so it passes once the
// sizes or the settings allow, and its bins are back in its model.
pub fn why_stopped(db: State, job: Job) -> Text? {
  claim succeeds == has_its_rows(db, job)
  claim if succeeds { (result is not none) == is_stopped(db, job) }

  Model { name, recipe, .. } = access.model(db, job.model_id)
  outer = access.bin(db, job.outer.bin)
  inner = access.bin(db, job.inner.bin)
  ball = access.bin(db, job.ball.bin)
  looseness = fit.looseness(outer.size, inner.size, ball.size)

  var reasons = List<Text>()
  if not recipe.accepts(looseness) {
    reasons.push(
      "Its bins give a looseness of {wording.microns(looseness)} µm, and it has to be {wording.range(recipe)}."
    )
  }

  if recipe.balls != job.recipe.balls {
    reasons.push(
      "It took {job.recipe.balls.with_noun("ball", "balls")} per bearing, and the model now needs {recipe.balls}."
    )
  }

  if outer.model_id != job.model_id { reasons.push(moved_away(outer, job.outer.bin, name)) }
  if inner.model_id != job.model_id { reasons.push(moved_away(inner, job.inner.bin, name)) }
  if ball.model_id != job.model_id { reasons.push(moved_away(ball, job.ball.bin, name)) }
  if reasons.is_empty() { none } else { reasons.join(" ") }
}

fn moved_away(bin: SavedBin, number: Int, model_name: Str) -> Text {
  "{fit.bin_label(bin.part, number)} has been moved to another model, and has to be in {model_name}."
}

// ## What the claims mean

// This is always so, since no model or bin is ever removed.
pub spec fn has_its_rows(db: State, job: Job) -> Bool {
  db.models.row(job.model_id) is not none
    and db.bins.row(job.outer.bin) is not none
    and db.bins.row(job.inner.bin) is not none
    and db.bins.row(job.ball.bin) is not none
}

pub spec fn is_stopped(db: State, job: Job) -> Bool {
  opaque  // Otherwise it slows the proofs about a finish too much.

  not (db.models.row(job.model_id) is some(model)
    and db.bins.row(job.outer.bin) is some(outer)
    and db.bins.row(job.inner.bin) is some(inner)
    and db.bins.row(job.ball.bin) is some(ball)
    and (outer.model_id, inner.model_id, ball.model_id)
      == (job.model_id, job.model_id, job.model_id)
    and fit.is_in_range(model.recipe, outer.size, inner.size, ball.size)
    and model.recipe.balls == job.recipe.balls)
}
