// Recording the batches that members assemble, and undoing one that was recorded by mistake.
import calls { Seen }
import server/backend { Tx, User }
import ../share/fit { Bin, Combination, Part, Quantity, Recipe }
import ../share/late_saves { Terms }
import ../share/wording
import ./access
import ./roles { Role }
import ./rows { Batch, Draw, SavedBin }
import ./state { State }
import ./stock

pub type Note = rows.Note

// The numbers of the three bins, and how many bearings were made from them.
pub data Assembly { outer: Int, inner: Int, ball: Int, bearings: Quantity, note: Note = "" }

// Any combination that's in range is accepted, since the plan may have moved on while the member
// was at the bench. Returns the batch's number.
export mutation record(
  _: User,
  edit db: State,
  edit tx: Tx,
  model_id: Int,
  seen: Seen<Terms>,
  assembly: Assembly,
) -> Int {
  // The rules would hold if every batch were refused, or if some other batch were saved.
  claim succeeds
    == (are_current(old db, model_id, seen.value) and can_be_made(old db, model_id, assembly))
  claim if succeeds {
    db.batches.row(result) is some(batch) and is_as_asked(batch, model_id, assembly)
  }

  terms = access.model(db, model_id).terms()
  recipe = terms.recipe
  seen.check_unchanged(
    terms,
    message: "The leader has changed the looseness or the balls per bearing. Check them, and record again.",
  )
  (outer, inner, ball) = draws_for(db, model_id, recipe, assembly)

  number = db.batches.size() + 1
  batch = Batch {
    model_id,
    outer,
    inner,
    ball,
    recipe,
    bearings: assembly.bearings,
    note: assembly.note,
    recorded: stock.stamp(tx),
  }

  stock.move_pieces(edit db, edit tx, batch.outer.bin, :used(number), -batch.bearings)
  stock.move_pieces(edit db, edit tx, batch.inner.bin, :used(number), -batch.bearings)
  stock.move_pieces(edit db, edit tx, batch.ball.bin, :used(number), -batch.balls())
  db.batches.insert(number, batch)
  number
}

pub spec fn are_current(db: State, model_id: Int, terms: Terms) -> Bool {
  db.models.row(model_id) is some(model)
    and model.recipe == terms.recipe
    and model.revision == terms.revision
}

// Whether the model's saved bins fit, and hold enough.
pub spec fn can_be_made(db: State, model_id: Int, assembly: Assembly) -> Bool {
  db.models.row(model_id) is some(model)
    and db.bins.row(assembly.outer) is some(outer)
    and db.bins.row(assembly.inner) is some(inner)
    and db.bins.row(assembly.ball) is some(ball)
    and (outer.model_id, inner.model_id, ball.model_id) == (model_id, model_id, model_id)
    and outer.part is :outer
    and inner.part is :inner
    and ball.part is :ball
    and fit.is_in_range(model.recipe, outer.size, inner.size, ball.size)
    and assembly.bearings <= outer.count
    and assembly.bearings <= inner.count
    and assembly.bearings * model.recipe.balls <= ball.count
}

spec fn is_as_asked(batch: Batch, model_id: Int, assembly: Assembly) -> Bool {
  batch.model_id == model_id
    and (batch.outer.bin, batch.inner.bin, batch.ball.bin)
      == (assembly.outer, assembly.inner, assembly.ball)
    and batch.bearings == assembly.bearings
}

// Returns the outer, inner and ball bins as they are now, if the bearings can be made from them.
pub fn draws_for(
  db: State,
  model_id: Int,
  recipe: Recipe,
  assembly: Assembly,
) -> (Draw, Draw, Draw) {
  bins = Combination {
    outer: access.bin_to_draw_on(db, model_id, :outer, assembly.outer),
    inner: access.bin_to_draw_on(db, model_id, :inner, assembly.inner),
    ball: access.bin_to_draw_on(db, model_id, :ball, assembly.ball),
  }

  check_can_make(recipe, bins, assembly.bearings)
  (draw_on(bins.outer), draw_on(bins.inner), draw_on(bins.ball))
}

fn draw_on(bin: Bin) -> Draw { Draw { bin: bin.number, size: bin.size, since: bin.since } }

fn check_can_make(recipe: Recipe, bins: Combination, bearings: Quantity) {
  claim succeeds
    == (fit.is_in_range(recipe, bins.outer.size, bins.inner.size, bins.ball.size)
      and bearings <= bins.outer.count
      and bearings <= bins.inner.count
      and bearings * recipe.balls <= bins.ball.count)

  if not recipe.accepts(bins.looseness()) {
    fail calls.invalid(
      "Those bins give a looseness of {wording.microns(bins.looseness())} µm, and it has to be {wording.range(recipe)}."
    )
  }

  check_holds(bins.outer, bearings)
  check_holds(bins.inner, bearings)
  check_holds(bins.ball, bearings * recipe.balls)
}

fn check_holds(bin: Bin, needed: Int) {
  if bin.count >= needed { return }
  fail calls.invalid(
    "This needs {needed.with_noun(bin.part.noun, bin.part.plural)}, but {bin.label()} now holds {bin.count.with_commas()}. Nothing was taken."
  )
}

// The labels of the bins that would get nothing back, for the question before an undo.
export query left_out_of_undo(_: User, db: State, number: Int) -> List<Text> {
  left_out(db, number, access.batch(db, number))
}

// Returns the labels of the bins that a recount kept from getting their pieces.
export mutation undo(_: User, edit db: State, edit tx: Tx, number: Int) -> List<Text> {
  claim succeeds == may_be_undone(old db, old tx.user_id, old tx.role, number)
  claim if succeeds {
    db.batches.row(number) is some(batch) and batch.undone is not none
  }

  batch = access.batch_to_undo(db, tx, number)
  labels = left_out(db, number, batch)
  db.batches.put(number, Batch { ..batch, undone: stock.stamp(tx) })
  used = batch.used()
  give_back(edit db, edit tx, number, batch.job, batch.outer, used.outer)
  give_back(edit db, edit tx, number, batch.job, batch.inner, used.inner)
  give_back(edit db, edit tx, number, batch.job, batch.ball, used.ball)
  labels
}

// A batch's bins are always there, since none is ever removed.
spec fn may_be_undone(db: State, user_id: Str, rank: Int, number: Int) -> Bool {
  db.batches.row(number) is some(batch)
    and batch.undone is none
    and (rank >= Role.leader.rank()
      or (batch.recorded.user_id == user_id
        and if batch.job is some(job) { db.jobs.row(job)?.taken.user_id == user_id }))
    and db.bins.row(batch.outer.bin) is not none
    and db.bins.row(batch.inner.bin) is not none
    and db.bins.row(batch.ball.bin) is not none
}

// A later recount has already found the pieces, and adding them again would have the plan count on
// some that aren't there.
fn gets_nothing(bin: SavedBin, number: Int) -> Bool { bin.recounted_after >= number }

// A batch of scrap alone may have nothing from a bin, which then isn't named.
fn left_out(db: State, number: Int, batch: Batch) -> List<Text> {
  used = batch.used()
  labels = [
    label_if_left_out(db, number, batch.outer, used.outer),
    label_if_left_out(db, number, batch.inner, used.inner),
    label_if_left_out(db, number, batch.ball, used.ball),
  ]
  labels.filter_map(label => label)
}

fn label_if_left_out(db: State, number: Int, draw: Draw, pieces: Int) -> Text? {
  bin = access.bin(db, draw.bin)
  if pieces > 0 and gets_nothing(bin, number) { fit.bin_label(bin.part, draw.bin) } else { none }
}

fn give_back(edit db: State, edit tx: Tx, number: Int, job: Int?, draw: Draw, pieces: Int) {
  claim succeeds == (old db.bins.row(draw.bin) is not none)

  bin = access.bin(db, draw.bin)
  if pieces == 0 { return }
  back = if gets_nothing(bin, number) { 0 } else { pieces }

  // A job's pieces left their bin when it was taken, which was before its batch.
  is_redated = if job is some(taken) {
    bin.redated_after_job >= taken
  } else {
    bin.redated_after >= number
  }

  stock.put_back(edit db, edit tx, draw, :undone(number), back, is_redated)
}
