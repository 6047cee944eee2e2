// What's at the bench: the jobs that are open.
import ../share/fit
import ../share/wording
import ./access
import ./rows { Job }
import ./state { State }

// Returns none unless the job is stopped. That's worked out afresh each time, so it passes once the
// sizes or the settings allow.
pub fn why_stopped(db: State, job: Job) -> Text? {
  recipe = access.model(db, job.model_id).recipe
  looseness = fit.looseness(
    access.bin(db, job.outer.bin).size,
    access.bin(db, job.inner.bin).size,
    access.bin(db, job.ball.bin).size,
  )

  var reasons = List<Text>()
  if not recipe.accepts(looseness) {
    reasons.push(
      "Its bins give a looseness of {wording.microns(looseness)} µm, and it has to be {wording.range(recipe)}."
    )
  }

  if recipe.balls != job.recipe.balls {
    reasons.push(
      "It took {job.recipe.balls.with_noun("ball", "balls")} per bearing, and the model now needs {recipe.balls}."
    )
  }

  if reasons.is_empty() { none } else { reasons.join(" ") }
}
