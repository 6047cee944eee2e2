// A corrected size means that the bin was mismeasured, and so were the pieces that batches took
// from it. A batch is never rewritten, so whether it's still good is worked out afresh each time.
import server/backend { User }
import ../share/fit { Microns, PartSize }
import ./access
import ./rows { Batch, Draw }
import ./state { State }

// Returns the looseness that the bins' present sizes give, if that puts the batch out of range.
// Scrap alone never is.
pub fn out_of_range_at(db: State, batch: Batch) -> Microns? {
  claim (result is not none) == is_out_of_range(db, batch)

  if batch.undone is not none or batch.bearings == 0 { return none }
  present =
    fit.looseness(size_now(db, batch.outer), size_now(db, batch.inner), size_now(db, batch.ball))
  if batch.recipe.accepts(present) { none } else { present }
}

fn size_now(db: State, draw: Draw) -> PartSize {
  db.bins.get(draw.bin)?.size else panic("no bin is ever removed")
}

// A bin's size, the numbers of its batches that are out of range, and their bearings in all.
pub data OutOfRange { size: PartSize, batches: List<Int>, bearings: Int }

export query of_bin(_: User, db: State, number: Int) -> OutOfRange {
  claim if succeeds {
    every id: Int {
      result.batches.has(id)
        == (db.batches.row(id) is some(batch)
          and draws_on(batch, number)
          and is_out_of_range(db, batch))
    }
  }

  claim if succeeds {
    result.bearings == result.batches.sum(id => Int(db.batches.row(id)?.bearings else 0))
  }

  size = access.bin(db, number).size
  drawn = db.batches.all_with_key(it => it.bin, number).to_list()
  prove every id: Int {
    if db.batches.row(id) is some(batch) and draws_on(batch, number) {
      db.batches.rows_with(it => it.bin, number).has(id)
    }
  }

  prove every id: Int {
    if db.batches.row(id) is some(batch) and draws_on(batch, number) { drawn.has((id, batch)) }
  }

  bad = drawn.filter(((_, batch)) => out_of_range_at(db, batch) is not none)
  OutOfRange {
    size,
    batches: bad.map(((id, _)) => id),
    bearings: bad.sum(((_, batch)) => Int(batch.bearings)),
  }
}

// ## What the claims mean

spec fn is_out_of_range(db: State, batch: Batch) -> Bool {
  batch.undone is none and batch.bearings > 0 and not fits_as_measured_now(db, batch)
}

pub spec fn fits_as_measured_now(db: State, batch: Batch) -> Bool {
  db.bins.row(batch.outer.bin) is some(outer)
    and db.bins.row(batch.inner.bin) is some(inner)
    and db.bins.row(batch.ball.bin) is some(ball)
    and fit.is_in_range(batch.recipe, outer.size, inner.size, ball.size)
}

spec fn draws_on(batch: Batch, bin: Int) -> Bool {
  bin == batch.outer.bin or bin == batch.inner.bin or bin == batch.ball.bin
}
