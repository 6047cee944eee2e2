// What State.rules asks of a change to a job. The mutations don't call these, so that a slip in one
// of them is caught here.
import server/saved_state { Tx }
import ./batch_rules { is_from, moved, touches_only }
import ./rows { Job, Stamp }
import ./state { State }

// ## Taking

pub fn new_ones_are_sound(before: State, after: State, tx: Tx) -> Bool {
  after.jobs.all_changes(before.jobs, (number, old_job, new_job) => {
    old_job is none
      and new_job is some(job)
      and number == before.jobs.size() + 1
      and job.taken == Stamp { user_id: tx.user_id, at: tx.now }
      and follows_recipe(before, job)
      and takes_its_parts(before, after, job)
  })
}

// The Job's own `where` then says that it's in range.
fn follows_recipe(db: State, job: Job) -> Bool {
  db.models.get(job.model_id)?.recipe == job.recipe
    and is_from(db, job.model_id, :outer, job.outer)
    and is_from(db, job.model_id, :inner, job.inner)
    and is_from(db, job.model_id, :ball, job.ball)
}

fn takes_its_parts(before: State, after: State, job: Job) -> Bool {
  moved(before, after, job.outer.bin) == some(-job.bearings)
    and moved(before, after, job.inner.bin) == some(-job.bearings)
    and moved(before, after, job.ball.bin) == some(-job.bearings * job.recipe.balls)
}

// ## The other bins, and the history

// Whether taking a job changes only its three bins' counts.
pub fn touch_nothing_else(before: State, after: State) -> Bool {
  after.jobs.all_changes(before.jobs, (number, _, new_job) => {
    job = new_job else return false
    bins = (job.outer.bin, job.inner.bin, job.ball.bin)
    touches_only(before, after, bins, :taken(number), may_redate: false)
  })
}

// Whether each new line that names a job comes with the change to that job.
pub fn lines_have_jobs(before: State, after: State) -> Bool {
  after.history.all_changes(before.history, (_, _, entry) => match entry?.event {
    some(:taken(number)) => after.jobs.has(number) and not before.jobs.has(number)
    else => true
  })
}
