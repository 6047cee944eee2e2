// Taking work to the bench, and recording how it turned out.
import calls { Seen }
import server/backend { Tx, User }
import ../share/finishing { what_goes_back }
import ../share/late_saves { Terms }
import ../share/pieces { Amount, Pieces }
import ./access
import ./batch_range
import ./bench
import ./draws { Drawn, Work }
import ./roles { Role }
import ./rows { Batch, Draw, Finish, Job }
import ./state { State }
import ./stock

pub type GoodBearings = rows.GoodBearings
pub type Note = rows.Note

// ## Taking

// Returns the job's number.
export mutation take_to_bench(
  _: User,
  edit db: State,
  edit tx: Tx,
  model_id: Int,
  seen: Seen<Terms>,
  work: Work,
) -> Int {
  // This is just when batches.record succeeds.
  claim succeeds
    == (draws.are_current(old db, model_id, seen.value)
      and draws.can_be_made(old db, model_id, work))
  claim if succeeds {
    db.jobs.row(result) is some(job)
      and old db.jobs.row(result) is none
      and job.model_id == model_id
      and (job.outer.bin, job.inner.bin, job.ball.bin) == (work.outer, work.inner, work.ball)
      and job.bearings == work.bearings
  }

  claim if succeeds { loses_no_piece(old db, db) }

  number = db.jobs.size() + 1
  Drawn { recipe, outer, inner, ball } =
    draws.take_pieces(edit db, edit tx, model_id, seen, work, :taken(number), "take the work again")
  db.jobs.insert(number, Job {
    model_id,
    outer,
    inner,
    ball,
    recipe,
    bearings: work.bearings,
    taken: stock.stamp(tx),
  })

  number
}

// ## Finishing

pub data Outcome { good: GoodBearings, scrap: Pieces, note: Note = "" }

// Returns the batch's number, or none if nothing was good and nothing was scrapped.
export mutation finish(
  _: User,
  edit db: State,
  edit tx: Tx,
  number: Int,
  outcome: Outcome,
) -> Int? {
  // The rules would hold if every finish were refused, or if some other outcome were saved.
  claim succeeds == may_be_finished(old db, old tx.user_id, old tx.role, number, outcome)
  claim if succeeds { is_finished_as_asked(db, number, outcome, result) }

  // Whatever was entered, no piece is lost or counted twice, and no bad bearing counts as good.
  claim if succeeds { loses_no_piece(old db, db) }
  claim if succeeds and result is some(id) {
    db.batches.row(id) is some(batch) and (batch.bearings == 0 or is_good_now(db, batch))
  }

  job = access.job_to_finish(db, tx, number)
  if bench.why_stopped(db, job) is some(reason) and outcome.good > 0 {
    fail calls.invalid(
      "Job {number} is stopped, so it can only be finished with no good bearings. {reason}"
    )
  }

  back = what_goes_back(job.bearings, job.recipe.balls, outcome.good, outcome.scrap)
  batch = record_outcome(edit db, tx, number, job, outcome)
  db.jobs.put(number, Job {
    ..job,
    finished: Finish { stamp: stock.stamp(tx), batch, note: outcome.note },
  })

  give_back(edit db, edit tx, number, job.outer, back.outer)
  give_back(edit db, edit tx, number, job.inner, back.inner)
  give_back(edit db, edit tx, number, job.ball, back.ball)
  batch
}

// The job already has its pieces, so this takes none.
fn record_outcome(edit db: State, tx: Tx, number: Int, job: Job, outcome: Outcome) -> Int? {
  if outcome.good == 0 and outcome.scrap.is_empty() { return none }
  batch = Batch {
    model_id: job.model_id,
    outer: at_present_size(db, job.outer),
    inner: at_present_size(db, job.inner),
    ball: at_present_size(db, job.ball),
    recipe: access.model(db, job.model_id).recipe,
    bearings: outcome.good,
    note: outcome.note,
    recorded: stock.stamp(tx),
    job: number,
    scrap: outcome.scrap,
  }

  batch_number = db.batches.size() + 1
  db.batches.insert(batch_number, batch)
  batch_number
}

fn at_present_size(db: State, draw: Draw) -> Draw {
  Draw { ..draw, size: access.bin(db, draw.bin).size }
}

// A recount doesn't cover what's at the bench, so even a bin that has had one gets its pieces.
fn give_back(edit db: State, edit tx: Tx, number: Int, draw: Draw, count: Amount) {
  is_redated = access.bin(db, draw.bin).redated_after_job >= number
  if count > 0 {
    stock.put_back(edit db, edit tx, draw, :returned(number), count, is_redated)
  }
}

// ## What the claims mean

spec fn may_be_finished(db: State, user_id: Str, rank: Int, number: Int, outcome: Outcome) -> Bool {
  db.jobs.row(number) is some(job)
    and job.finished is none
    and (job.taken.user_id == user_id or rank >= Role.leader.rank())
    and bench.has_its_rows(db, job)
    and (outcome.good == 0 or not bench.is_stopped(db, job))
    and outcome.good + outcome.scrap.outer <= job.bearings
    and outcome.good + outcome.scrap.inner <= job.bearings
    and outcome.scrap.ball <= (job.bearings - outcome.good) * job.recipe.balls
}

spec fn is_finished_as_asked(db: State, number: Int, outcome: Outcome, made: Int?) -> Bool {
  db.jobs.row(number)?.finished is some(finish) and finish.batch == made and match made {
    some(id) => db.batches.row(id) is some(batch)
      and batch.bearings == outcome.good
      and batch.scrap == outcome.scrap
      and batch.note == outcome.note
    none => outcome.good == 0 and outcome.scrap == Pieces {}
  }
}

spec fn is_good_now(db: State, batch: Batch) -> Bool {
  db.models.row(batch.model_id)?.recipe == batch.recipe
    and batch_range.fits_as_measured_now(db, batch)
    and db.bins.row(batch.outer.bin)?.model_id == batch.model_id
    and db.bins.row(batch.inner.bin)?.model_id == batch.model_id
    and db.bins.row(batch.ball.bin)?.model_id == batch.model_id
}

// Whether each bin's pieces come to the same, counting those in it, at the bench and in batches.
spec fn loses_no_piece(before: State, after: State) -> Bool {
  every bin: Int { all_pieces(after, bin) == all_pieces(before, bin) }
}

spec fn all_pieces(db: State, bin: Int) -> Int {
  Int(db.bins.row(bin)?.count else 0)
    + db.jobs.sum(job => at_bench(job, bin))
    + db.batches.sum(batch => used_up(batch, bin))
}

// How many of this bin's pieces the job has at the bench.
spec fn at_bench(job: Job, bin: Int) -> Int {
  if job.finished is not none { return 0 }
  (if job.outer.bin == bin { job.bearings } else { 0 })
    + (if job.inner.bin == bin { job.bearings } else { 0 })
    + (if job.ball.bin == bin { job.bearings * job.recipe.balls } else { 0 })
}

// How many of this bin's pieces the batch has in good bearings, or scrapped.
spec fn used_up(batch: Batch, bin: Int) -> Int {
  if batch.undone is not none { return 0 }
  (if batch.outer.bin == bin { batch.bearings + batch.scrap.outer } else { 0 })
    + (if batch.inner.bin == bin { batch.bearings + batch.scrap.inner } else { 0 })
    + (if batch.ball.bin == bin {
      batch.bearings * batch.recipe.balls + batch.scrap.ball
    } else {
      0
    })
}
