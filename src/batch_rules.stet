// What State.rules asks of a change to a batch. The mutations don't call these, so that a slip in
// one of them is caught here.
import server/saved_state { Tx }
import ../share/history { Event }
import ./draw_rules { count_change, date_with, is_from, touches_only }
import ./rows { Batch, Draw, Stamp }
import ./state { State }

// ## Recording

pub fn new_ones_are_sound(before: State, after: State, tx: Tx) -> Bool {
  after.batches.all_changes(before.batches, (number, old_batch, new_batch) => {
    if old_batch is not none { return true }
    new_batch is some(batch)
      and batch.recorded == Stamp { user_id: tx.user_id, at: tx.now }
      and is_sound(before, after, number, batch)
  })
}

// Only one number comes next, so two batches in one change can't pass by taking their parts once.
fn is_sound(before: State, after: State, number: Int, batch: Batch) -> Bool {
  number == before.batches.size() + 1 and batch.undone is none and match batch.job {
    some(job) => comes_with_its_finish(before, after, number, job)
    none => batch.bearings > 0
      and batch.scrap.is_empty()
      and follows_recipe(before, batch)
      and takes_its_parts(before, after, batch)
  }
}

// job_rules.stet then says what the batch has to be, and what happens to the bins.
fn comes_with_its_finish(before: State, after: State, number: Int, job: Int) -> Bool {
  before.jobs.get(job) is some(was)
    and was.finished is none
    and after.jobs.get(job) is some(now)
    and now.finished is some(finish)
    and finish.batch == number
}

// Whether a new batch has its model's recipe, and one bin of each part from that model, at the
// sizes and dates that they have now. The Batch's own `where` then says that it's in range.
fn follows_recipe(db: State, batch: Batch) -> Bool {
  db.models.get(batch.model_id)?.recipe == batch.recipe
    and is_from(db, batch.model_id, :outer, batch.outer)
    and is_from(db, batch.model_id, :inner, batch.inner)
    and is_from(db, batch.model_id, :ball, batch.ball)
}

fn takes_its_parts(before: State, after: State, batch: Batch) -> Bool {
  count_change(before, after, batch.outer.bin) == some(-batch.bearings)
    and count_change(before, after, batch.inner.bin) == some(-batch.bearings)
    and count_change(before, after, batch.ball.bin) == some(-batch.bearings * batch.recipe.balls)
}

// ## Undoing

pub fn old_ones_are_only_undone(before: State, after: State, tx: Tx, is_leader: Bool) -> Bool {
  after.batches.all_changes(before.batches, (number, old_batch, new_batch) => {
    was = old_batch else return true
    was.undone is none
      and (is_leader or is_all_their_work(before, was, tx.user_id))
      and new_batch == Batch { ..was, undone: Stamp { user_id: tx.user_id, at: tx.now } }
      and gives_its_parts_back(before, after, tx, number, was)
  })
}

// Nobody else had a hand in it, either by recording it or by taking its job.
fn is_all_their_work(db: State, batch: Batch, user_id: Str) -> Bool {
  batch.recorded.user_id == user_id and match batch.job {
    some(number) => db.jobs.get(number) is some(job) and job.taken.user_id == user_id
    none => true
  }
}

fn gives_its_parts_back(before: State, after: State, tx: Tx, number: Int, batch: Batch) -> Bool {
  Batch { job, bearings, recipe, scrap, .. } = batch
  is_given_back(before, after, tx, number, job, batch.outer, bearings + scrap.outer)
    and is_given_back(before, after, tx, number, job, batch.inner, bearings + scrap.inner)
    and is_given_back(
      before,
      after,
      tx,
      number,
      job,
      batch.ball,
      bearings * recipe.balls + scrap.ball,
    )
}

// A bin that has been recounted since the batch gets nothing back.
fn is_given_back(
  before: State,
  after: State,
  tx: Tx,
  number: Int,
  job: Int?,
  draw: Draw,
  pieces: Int,
) -> Bool {
  bin = before.bins.get(draw.bin) else return false
  back = if bin.recounted_after < number { pieces } else { 0 }
  is_corrected = match job {
    some(taken) => bin.redated_after_job >= taken
    none => bin.redated_after >= number
  }

  count_change(before, after, draw.bin) == back
    and after.bins.get(draw.bin)?.since
      == (if back > 0 { date_with(bin, tx, draw, is_corrected) } else { bin.since })
}

// ## The other bins, and the history

// Whether a batch changes only its three bins' counts, and an undo only their counts and dates. A
// job's new batch is held to the same by its finish.
pub fn touch_nothing_else(before: State, after: State) -> Bool {
  after.batches.all_changes(before.batches, (number, old_batch, new_batch) => {
    batch = new_batch else return false
    if old_batch is none and batch.job is not none { return true }
    event: Event = if old_batch is none { :used(number) } else { :undone(number) }
    bins = (batch.outer.bin, batch.inner.bin, batch.ball.bin)
    touches_only(before, after, bins, event, may_redate: batch.undone is not none)
  })
}

// Whether each new line that names a batch comes with the change to that batch.
pub fn lines_have_batches(before: State, after: State) -> Bool {
  after.history.all_changes(before.history, (_, _, entry) => match entry?.event {
    some(:used(number)) => after.batches.get(number) is some(batch)
      and batch.job is none
      and not before.batches.has(number)
    some(:undone(number)) => before.batches.get(number) is some(was)
      and after.batches.get(number) is some(batch)
      and was.undone is none
      and batch.undone is not none
    else => true
  })
}
