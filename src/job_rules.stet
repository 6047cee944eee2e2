// What State.rules asks of a change to a job. The mutations don't call these, so that a slip in one
// of them is caught here.
import server/saved_state { Tx }
import ../share/history { Event }
import ../share/pieces { Pieces }
import ./draw_rules { count_change, date_with, is_from, touches_only }
import ./rows { Batch, Draw, Job, Stamp }
import ./state { State }

// ## Taking

pub fn new_ones_are_sound(before: State, after: State, tx: Tx) -> Bool {
  after.jobs.all_changes(before.jobs, (number, old_job, new_job) => {
    if old_job is not none { return true }
    new_job is some(job)
      and job.finished is none
      and number == before.jobs.size() + 1
      and job.taken == Stamp { user_id: tx.user_id, at: tx.now }
      and follows_recipe(before, job)
      and takes_its_parts(before, after, job)
  })
}

// The Job's own `where` then says that it's in range.
fn follows_recipe(db: State, job: Job) -> Bool {
  db.models.get(job.model_id)?.recipe == job.recipe
    and is_from(db, job.model_id, :outer, job.outer)
    and is_from(db, job.model_id, :inner, job.inner)
    and is_from(db, job.model_id, :ball, job.ball)
}

fn takes_its_parts(before: State, after: State, job: Job) -> Bool {
  count_change(before, after, job.outer.bin) == some(-job.bearings)
    and count_change(before, after, job.inner.bin) == some(-job.bearings)
    and count_change(before, after, job.ball.bin) == some(-job.bearings * job.recipe.balls)
}

// ## Finishing

pub fn old_ones_are_only_finished(before: State, after: State, tx: Tx, is_leader: Bool) -> Bool {
  after.jobs.all_changes(before.jobs, (_, old_job, new_job) => {
    was = old_job else return true
    finish = new_job?.finished else return false
    was.finished is none
      and (is_leader or was.taken.user_id == tx.user_id)
      and new_job == Job { ..was, finished: finish }
      and finish.stamp == Stamp { user_id: tx.user_id, at: tx.now }
  })
}

pub fn finishes_account_for_every_piece(before: State, after: State, tx: Tx) -> Bool {
  after.jobs.all_changes(before.jobs, (number, _, new_job) => {
    job = new_job else return true
    finish = job.finished else return true
    id = finish.batch else return gives_the_rest_back(before, after, tx, number, job, 0, Pieces {})
    after.batches.get(id) is some(batch)
      and not before.batches.has(id)
      and is_batch_of(before, number, job, batch)
      and gives_the_rest_back(before, after, tx, number, job, batch.bearings, batch.scrap)
  })
}

// With the present sizes and recipe, the Batch's own `where` says that good bearings are in range.
fn is_batch_of(db: State, number: Int, job: Job, batch: Batch) -> Bool {
  batch.job == number
    and batch.model_id == job.model_id
    and db.models.get(job.model_id)?.recipe == batch.recipe
    and is_at_present_size(db, job.outer, batch.outer)
    and is_at_present_size(db, job.inner, batch.inner)
    and is_at_present_size(db, job.ball, batch.ball)
    and if batch.bearings > 0 {
      batch.recipe.balls == job.recipe.balls and has_its_bins(db, job)
    } else {
      batch.scrap != Pieces {}
    }
}

// No good bearing is recorded from another model's bins, so a move stops a job.
fn has_its_bins(db: State, job: Job) -> Bool {
  db.bins.get(job.outer.bin)?.model_id == job.model_id
    and db.bins.get(job.inner.bin)?.model_id == job.model_id
    and db.bins.get(job.ball.bin)?.model_id == job.model_id
}

fn is_at_present_size(db: State, taken: Draw, made: Draw) -> Bool {
  db.bins.get(taken.bin) is some(bin) and made == Draw { ..taken, size: bin.size }
}

fn gives_the_rest_back(
  before: State,
  after: State,
  tx: Tx,
  number: Int,
  job: Job,
  good: Int,
  scrap: Pieces,
) -> Bool {
  unmade = job.bearings - good
  is_given_back(before, after, tx, number, job.outer, unmade - scrap.outer)
    and is_given_back(before, after, tx, number, job.inner, unmade - scrap.inner)
    and is_given_back(before, after, tx, number, job.ball, unmade * job.recipe.balls - scrap.ball)
}

fn is_given_back(before: State, after: State, tx: Tx, number: Int, draw: Draw, rest: Int) -> Bool {
  bin = before.bins.get(draw.bin) else return false
  is_corrected = bin.redated_after_job >= number
  rest >= 0
    and count_change(before, after, draw.bin) == rest
    and after.bins.get(draw.bin)?.since
      == (if rest > 0 { date_with(bin, tx, draw, is_corrected) } else { bin.since })
}

// ## The other bins, and the history

// Whether taking a job changes only its three bins' counts, and finishing it only their counts and
// dates.
pub fn touch_nothing_else(before: State, after: State) -> Bool {
  after.jobs.all_changes(before.jobs, (number, old_job, new_job) => {
    job = new_job else return false
    event: Event = if old_job is none { :taken(number) } else { :returned(number) }
    bins = (job.outer.bin, job.inner.bin, job.ball.bin)
    touches_only(before, after, bins, event, may_redate: old_job is not none)
  })
}

// Whether each new line that names a job comes with the change to that job.
pub fn lines_have_jobs(before: State, after: State) -> Bool {
  after.history.all_changes(before.history, (_, _, entry) => match entry?.event {
    some(:taken(number)) => after.jobs.has(number) and not before.jobs.has(number)
    some(:returned(number)) => before.jobs.get(number) is some(was)
      and after.jobs.get(number) is some(job)
      and was.finished is none
      and job.finished is not none
    else => true
  })
}
