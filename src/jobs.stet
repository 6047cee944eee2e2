// Taking work to the bench, and recording how it turned out.
import calls { Seen }
import server/backend { Tx, User }
import ../share/fit { Quantity, Recipe }
import ./access
import ./batches { Assembly }
import ./rows { Job }
import ./state { State }
import ./stock

// The numbers of the three bins, and how many bearings are to be made from them.
pub data Work { outer: Int, inner: Int, ball: Int, bearings: Quantity }

fn Work.as_batch(self) -> Assembly {
  Assembly { outer: @outer, inner: @inner, ball: @ball, bearings: @bearings }
}

// `seen` is the recipe that the member chose the bins by. Returns the job's number.
export mutation take_to_bench(
  _: User,
  edit db: State,
  edit tx: Tx,
  model_id: Int,
  seen: Seen<Recipe>,
  work: Work,
) -> Int {
  // This is just when batches.record succeeds.
  claim succeeds
    == (old db.models.row(model_id)?.recipe == seen.value
      and batches.can_be_made(old db, model_id, work.as_batch()))
  claim if succeeds {
    db.jobs.row(result) is some(job)
      and old db.jobs.row(result) is none
      and job.model_id == model_id
      and (job.outer.bin, job.inner.bin, job.ball.bin) == (work.outer, work.inner, work.ball)
      and job.bearings == work.bearings
  }

  recipe = access.model(db, model_id).recipe
  seen.check_unchanged(
    recipe,
    message: "The leader has changed the looseness or the balls per bearing. Check them, and take the work again.",
  )
  (outer, inner, ball) = batches.draws_for(db, model_id, recipe, work.as_batch())

  number = db.jobs.size() + 1
  job = Job {
    model_id,
    outer,
    inner,
    ball,
    recipe,
    bearings: work.bearings,
    taken: stock.stamp(tx),
  }

  stock.move_pieces(edit db, edit tx, job.outer.bin, :taken(number), -job.bearings)
  stock.move_pieces(edit db, edit tx, job.inner.bin, :taken(number), -job.bearings)
  stock.move_pieces(edit db, edit tx, job.ball.bin, :taken(number), -job.balls())
  db.jobs.insert(number, job)
  number
}
