// What State.rules asks of a change to a batch. The mutations don't call these, so that a slip in
// one of them is caught here.
import ../share/fit { Part }
import ./rows { Batch, Draw }
import ./state { State }

// Only one number comes next, so two batches in one change can't pass by taking their parts once.
pub fn is_sound(before: State, after: State, number: Int, batch: Batch) -> Bool {
  number == before.batches.size() + 1
    and batch.undone is none
    and follows_recipe(before, batch)
    and takes_its_parts(before, after, batch)
}

// Whether a new batch has its model's recipe, and one bin of each part from that model, at the
// sizes that they have now. The Batch's own `where` then says that it's in range.
fn follows_recipe(db: State, batch: Batch) -> Bool {
  db.models.get(batch.model_id)?.recipe == batch.recipe
    and is_from(db, batch.model_id, :outer, batch.outer)
    and is_from(db, batch.model_id, :inner, batch.inner)
    and is_from(db, batch.model_id, :ball, batch.ball)
}

fn is_from(db: State, model_id: Int, part: Part, draw: Draw) -> Bool {
  db.bins.get(draw.bin) is some(bin)
    and bin.model_id == model_id
    and bin.part == part
    and bin.size == draw.size
}

fn takes_its_parts(before: State, after: State, batch: Batch) -> Bool {
  moved(before, after, batch.outer) == some(-batch.bearings)
    and moved(before, after, batch.inner) == some(-batch.bearings)
    and moved(before, after, batch.ball) == some(-batch.bearings * batch.recipe.balls)
}

pub fn gives_its_parts_back(before: State, after: State, number: Int, batch: Batch) -> Bool {
  is_given_back(before, after, number, batch.outer, batch.bearings)
    and is_given_back(before, after, number, batch.inner, batch.bearings)
    and is_given_back(before, after, number, batch.ball, batch.bearings * batch.recipe.balls)
}

// A bin that has been recounted or remeasured since the batch gets nothing back.
fn is_given_back(before: State, after: State, number: Int, draw: Draw, pieces: Int) -> Bool {
  bin = before.bins.get(draw.bin) else return false
  is_as_it_was = bin.recounted_after < number and bin.size == draw.size
  moved(before, after, draw) == some(if is_as_it_was { pieces } else { 0 })
}

// How much a change has added to a bin.
fn moved(before: State, after: State, draw: Draw) -> Int? {
  Int((try after.bins.get(draw.bin)).count) - (try before.bins.get(draw.bin)).count
}
