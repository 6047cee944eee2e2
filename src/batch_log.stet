// The batches that have been recorded, as the page lists them.
import text_search
import extra/data_table { Query, ServerPage }
import server/backend { User }
import ../share/fit { Microns, Part, Recipe, bin_label }
import ../share/pieces { Pieces }
import ./access
import ./account
import ./batch_range
import ./rows { Batch }
import ./state { State }

pub data FromJob { number: Int, taker: Text }

pub data ListedBatch {
  key number: Int,
  outer: Int,
  inner: Int,
  ball: Int,
  looseness: Microns,         // as it was recorded
  out_of_range_at: Microns?,  // as it is now, if that puts it out of range
  recipe: Recipe,
  bearings: Int,
  scrap: Pieces,
  job: FromJob?,
  note: Text,
  who: Text,
  at: Moment,
  undone_by: Text?,
  may_undo: Bool,
}

// Gives the newest first.
export query list(user: User, db: State, model_id: Int, query: Query) -> ServerPage<ListedBatch> {
  words = query.search_words()
  found = access.batches_of(db, model_id)
    .map(((number, batch)) => listed(db, user, number, batch))
    .filter(batch => words.all(word => has_word(batch, word)))
  query.page_of(found.reversed())
}

fn listed(db: State, user: User, number: Int, batch: Batch) -> ListedBatch {
  ListedBatch {
    number,
    outer: batch.outer.bin,
    inner: batch.inner.bin,
    ball: batch.ball.bin,
    looseness: fit.looseness(batch.outer.size, batch.inner.size, batch.ball.size),
    out_of_range_at: batch_range.out_of_range_at(db, batch),
    recipe: batch.recipe,
    bearings: batch.bearings,
    scrap: batch.scrap,
    job: batch.job.map(job => from_job(db, job)),
    note: batch.note,
    who: account.name_of(db, batch.recorded.user_id),
    at: batch.recorded.at,
    undone_by: batch.undone.map(stamp => account.name_of(db, stamp.user_id)),
    may_undo: access.undo_refusal(db, user.id, user.role, batch) is none,
  }
}

fn from_job(db: State, number: Int) -> FromJob {
  job = db.jobs.get(number) else panic("no job is ever removed")
  FromJob { number, taker: account.name_of(db, job.taken.user_id) }
}

// A whole label only matches that bin, so OR-1 doesn't find OR-12.
fn has_word(batch: ListedBatch, word: Str) -> Bool {
  bins = [
    bin_label(:outer, batch.outer),
    bin_label(:inner, batch.inner),
    bin_label(:ball, batch.ball),
  ]
  is_in_bins = if is_label(word) {
    bins.any(label => label.equals_no_case_ascii(word))
  } else {
    text_search.contains(bins.join(" "), word)
  }

  is_in_bins
    or text_search.contains("Batch {batch.number} {batch.who} {batch.note}", word)
    or (batch.job is some(job) and text_search.contains("Job {job.number} {job.taker}", word))
}

fn is_label(word: Str) -> Bool {
  number = word.cut('-').1?.to_int() else return false
  Part.all.any(part => bin_label(part, number).equals_no_case_ascii(word))
}
