// Recording the batches that members assemble, and undoing one that was recorded by mistake.
import calls { Seen }
import format { Flat }
import server/backend { Tx, User }
import ../share/fit
import ../share/late_saves { Terms }
import ./access
import ./draws { Drawn, Work }
import ./roles { Role }
import ./rows { Batch, Draw, SavedBin }
import ./state { State }
import ./stock

pub type Note = rows.Note

// Work that's recorded directly has a note, which is sent beside the work's own fields.
pub data Assembly { work: Flat<Work>, note: Note = "" }

// Returns the batch's number.
export mutation record(
  _: User,
  edit db: State,
  edit tx: Tx,
  model_id: Int,
  seen: Seen<Terms>,
  assembly: Assembly,
) -> Int {
  // The rules would hold if every batch were refused, or if some other batch were saved.
  claim succeeds
    == (draws.are_current(old db, model_id, seen.value)
      and draws.can_be_made(old db, model_id, assembly.work.value))
  claim if succeeds {
    db.batches.row(result) is some(batch) and is_as_asked(batch, model_id, assembly.work.value)
  }

  (work, number) = (assembly.work.value, db.batches.size() + 1)
  Drawn { recipe, outer, inner, ball } =
    draws.take_pieces(edit db, edit tx, model_id, seen, work, :used(number), "record again")
  db.batches.insert(number, Batch {
    model_id,
    outer,
    inner,
    ball,
    recipe,
    bearings: work.bearings,
    note: assembly.note,
    recorded: stock.stamp(tx),
  })

  number
}

spec fn is_as_asked(batch: Batch, model_id: Int, work: Work) -> Bool {
  batch.model_id == model_id
    and (batch.outer.bin, batch.inner.bin, batch.ball.bin) == (work.outer, work.inner, work.ball)
    and batch.bearings == work.bearings
}

// The labels of the bins that would get nothing back, for the question before an undo.
export query left_out_of_undo(_: User, db: State, number: Int) -> List<Text> {
  left_out(db, number, access.batch(db, number))
}

// Returns the labels of the bins that a recount kept from getting their pieces.
export mutation undo(_: User, edit db: State, edit tx: Tx, number: Int) -> List<Text> {
  claim succeeds == may_be_undone(old db, old tx.user_id, old tx.role, number)
  claim if succeeds {
    db.batches.row(number) is some(batch) and batch.undone is not none
  }

  batch = access.batch_to_undo(db, tx, number)
  labels = left_out(db, number, batch)
  db.batches.put(number, Batch { ..batch, undone: stock.stamp(tx) })
  used = batch.used()
  give_back(edit db, edit tx, number, batch.job, batch.outer, used.outer)
  give_back(edit db, edit tx, number, batch.job, batch.inner, used.inner)
  give_back(edit db, edit tx, number, batch.job, batch.ball, used.ball)
  labels
}

// A batch's bins are always there, since none is ever removed.
spec fn may_be_undone(db: State, user_id: Str, rank: Int, number: Int) -> Bool {
  db.batches.row(number) is some(batch)
    and batch.undone is none
    and (rank >= Role.leader.rank()
      or (batch.recorded.user_id == user_id
        and if batch.job is some(job) { db.jobs.row(job)?.taken.user_id == user_id }))
    and db.bins.row(batch.outer.bin) is not none
    and db.bins.row(batch.inner.bin) is not none
    and db.bins.row(batch.ball.bin) is not none
}

// A later recount has already found the pieces, and adding them again would have the plan count on
// some that aren't there.
fn gets_nothing(bin: SavedBin, number: Int) -> Bool { bin.recounted_after >= number }

// A batch of scrap alone may have nothing from a bin, which then isn't named.
fn left_out(db: State, number: Int, batch: Batch) -> List<Text> {
  used = batch.used()
  labels = [
    label_if_left_out(db, number, batch.outer, used.outer),
    label_if_left_out(db, number, batch.inner, used.inner),
    label_if_left_out(db, number, batch.ball, used.ball),
  ]
  labels.filter_map(label => label)
}

fn label_if_left_out(db: State, number: Int, draw: Draw, pieces: Int) -> Text? {
  bin = access.bin(db, draw.bin)
  if pieces > 0 and gets_nothing(bin, number) { fit.bin_label(bin.part, draw.bin) } else { none }
}

fn give_back(edit db: State, edit tx: Tx, number: Int, job: Int?, draw: Draw, pieces: Int) {
  claim succeeds == (old db.bins.row(draw.bin) is not none)

  bin = access.bin(db, draw.bin)
  if pieces == 0 { return }
  back = if gets_nothing(bin, number) { 0 } else { pieces }

  // A job's pieces left their bin when it was taken, which was before its batch.
  is_redated = if job is some(taken) {
    bin.redated_after_job >= taken
  } else {
    bin.redated_after >= number
  }

  stock.put_back(edit db, edit tx, draw, :undone(number), back, is_redated)
}
