// Who may do what. Everyone who is signed in was invited to the circle, and may see all of its
// rows. An export that only a leader may call takes `Staff`, and every other test of the user is
// here.
import calls
import server/backend { Tx, User }
import ../share/fit { Bin, Part }
import ./roles { Role }
import ./rows { Batch, Job, Model, SavedBin }
import ./state { State }

pub fn is_leader(user: User) -> Bool { user.role >= Role.leader.rank() }

pub fn model(db: State, id: Int) -> Model {
  db.models.get(id) else fail calls.not_found("There's no such bearing model.")
}

pub fn bin(db: State, number: Int) -> SavedBin {
  db.bins.get(number) else fail calls.not_found("There's no such bin.")
}

pub fn batch(db: State, number: Int) -> Batch {
  db.batches.get(number) else fail calls.not_found("There's no such batch.")
}

pub fn job(db: State, number: Int) -> Job {
  db.jobs.get(number) else fail calls.not_found("There's no such job.")
}

// All of a model's bins, including the empty ones.
pub fn bins_of(db: State, model_id: Int) -> List<Bin> {
  claim lists_bins(db, model_id, result, 0)

  found = db.bins.all_with_key(it => it.model, model_id).to_list()
  found.map(((number, saved)) => saved.shown(number))
}

// A model's bins that have something in them.
pub fn stock_of(db: State, model_id: Int) -> List<Bin> {
  claim lists_bins(db, model_id, result, 1)

  bins_of(db, model_id).filter(bin => bin.count > 0)
}

// Whether these are just the model's bins that hold so many pieces or more, once each and as saved.
pub spec fn lists_bins(db: State, model_id: Int, bins: [Bin], at_least: Int) -> Bool {
  bins.all_distinct(bin => bin.number)
    and (every bin in bins { is_as_saved(db, model_id, bin) and bin.count >= at_least })
    and every number: Int {
      if db.bins.row(number) is some(saved)
          and saved.model_id == model_id
          and saved.count >= at_least {
        any bin in bins { bin.number == number }
      }
    }
}

pub spec fn is_as_saved(db: State, model_id: Int, bin: Bin) -> Bool {
  db.bins.row(bin.number) is some(saved)
    and saved.model_id == model_id
    and saved.part == bin.part
    and saved.size == bin.size
    and saved.count == bin.count
    and saved.since == bin.since
    and saved.place == bin.place
}

// Anyone can call an export with any number, whatever the page offers them.
pub fn bin_to_draw_on(db: State, model_id: Int, part: Part, number: Int) -> Bin {
  saved = bin(db, number)
  if saved.model_id != model_id or saved.part != part {
    fail calls.invalid("Bin {number} doesn't hold this model's {part.plural}.")
  }

  saved.shown(number)
}

// A model's batches with their numbers, oldest first.
pub fn batches_of(db: State, model_id: Int) -> List<(Int, Batch)> {
  db.batches.all_with_key(it => it.model, model_id).map(row => (row.key(), row.value()))
}

// The numbers of those bins that any job or batch has drawn on, even a finished or an undone one.
pub fn drawn_on(db: State, bins: [Bin]) -> Set<Int> {
  numbers = bins.map(bin => bin.number)
  Set.of(numbers.filter(number => {
    db.batches.count_by(it => it.bin, number) > 0 or db.jobs.count_by(it => it.bin, number) > 0
  }))
}

// Returns why this person may not undo the batch, or none if they may. The list asks this too, so
// the page offers only what the server would allow.
pub fn undo_refusal(db: State, user_id: Str, rank: Int, batch: Batch) -> Str? {
  if batch.undone is not none { return "That batch has already been undone." }
  if rank >= Role.leader.rank() { return none }
  if batch.recorded.user_id != user_id { return "Only a leader can undo someone else's batch." }
  if batch.job is some(number) and db.jobs.get(number)?.taken.user_id != user_id {
    return "Only a leader can undo a batch that was finished for someone else."
  }

  none
}

pub fn batch_to_undo(db: State, tx: Tx, number: Int) -> Batch {
  saved = batch(db, number)
  if undo_refusal(db, tx.user_id, tx.role, saved) is some(reason) { fail calls.forbidden(reason) }
  saved
}

// Returns why this person may not finish the job, or none if they may.
pub fn finish_refusal(user_id: Str, rank: Int, job: Job) -> Str? {
  if job.finished is not none { return "That job has already been finished." }
  if job.taken.user_id == user_id or rank >= Role.leader.rank() { return none }
  "Only a leader can finish someone else's job."
}

pub fn job_to_finish(db: State, tx: Tx, number: Int) -> Job {
  saved = job(db, number)
  if finish_refusal(tx.user_id, tx.role, saved) is some(reason) { fail calls.forbidden(reason) }
  saved
}
