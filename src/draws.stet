// Drawing the pieces for some bearings from three bins, as both a job and a direct batch do.
import calls { Seen }
import server/backend { Tx }
import ../share/fit { Bin, Combination, Quantity, Recipe }
import ../share/history { Event }
import ../share/late_saves { Terms }
import ../share/wording
import ./access
import ./rows { Draw }
import ./state { State }
import ./stock

// The numbers of the three bins, and how many bearings to make from them.
pub data Work { outer: Int, inner: Int, ball: Int, bearings: Quantity }

// The recipe that the pieces were drawn for, and their bins as they were then.
pub data Drawn { recipe: Recipe, outer: Draw, inner: Draw, ball: Draw }

// Any combination that's in range is accepted, since the plan may have moved on while the member
// was at the bench. `seen` has the terms that they chose the bins by, and if those have changed,
// they're told to check them and `try_again`.
pub fn take_pieces(
  edit db: State,
  edit tx: Tx,
  model_id: Int,
  seen: Seen<Terms>,
  work: Work,
  event: Event,
  try_again: Str,
) -> Drawn {
  terms = access.model(db, model_id).terms()
  seen.check_unchanged(
    terms,
    message: "The leader has changed the looseness or the balls per bearing. Check them, and {try_again}.",
  )

  bins = Combination {
    outer: access.bin_to_draw_on(db, model_id, :outer, work.outer),
    inner: access.bin_to_draw_on(db, model_id, :inner, work.inner),
    ball: access.bin_to_draw_on(db, model_id, :ball, work.ball),
  }

  recipe = terms.recipe
  check_can_make(recipe, bins, work.bearings)
  stock.write_line(edit db, edit tx, work.outer, event, -work.bearings)
  stock.write_line(edit db, edit tx, work.inner, event, -work.bearings)
  stock.write_line(edit db, edit tx, work.ball, event, -work.bearings * recipe.balls)
  Drawn { recipe, outer: draw_on(bins.outer), inner: draw_on(bins.inner), ball: draw_on(bins.ball) }
}

fn draw_on(bin: Bin) -> Draw { Draw { bin: bin.number, size: bin.size, since: bin.since } }

fn check_can_make(recipe: Recipe, bins: Combination, bearings: Quantity) {
  claim succeeds
    == (fit.is_in_range(recipe, bins.outer.size, bins.inner.size, bins.ball.size)
      and bearings <= bins.outer.count
      and bearings <= bins.inner.count
      and bearings * recipe.balls <= bins.ball.count)

  if not recipe.accepts(bins.looseness()) {
    fail calls.invalid(
      "Those bins give a looseness of {wording.microns(bins.looseness())} µm, and it has to be {wording.range(recipe)}."
    )
  }

  check_holds(bins.outer, bearings)
  check_holds(bins.inner, bearings)
  check_holds(bins.ball, bearings * recipe.balls)
}

fn check_holds(bin: Bin, needed: Int) {
  if bin.count >= needed { return }
  fail calls.invalid(
    "This needs {needed.with_noun(bin.part.noun, bin.part.plural)}, but {bin.label()} now holds {bin.count.with_commas()}. Nothing was taken."
  )
}

// ## What the claims on a job and a direct batch mean

pub spec fn are_current(db: State, model_id: Int, terms: Terms) -> Bool {
  db.models.row(model_id) is some(model)
    and model.recipe == terms.recipe
    and model.revision == terms.revision
}

// Whether the model's saved bins fit, and hold enough.
pub spec fn can_be_made(db: State, model_id: Int, work: Work) -> Bool {
  db.models.row(model_id) is some(model)
    and db.bins.row(work.outer) is some(outer)
    and db.bins.row(work.inner) is some(inner)
    and db.bins.row(work.ball) is some(ball)
    and (outer.model_id, inner.model_id, ball.model_id) == (model_id, model_id, model_id)
    and outer.part is :outer
    and inner.part is :inner
    and ball.part is :ball
    and fit.is_in_range(model.recipe, outer.size, inner.size, ball.size)
    and work.bearings <= outer.count
    and work.bearings <= inner.count
    and work.bearings * model.recipe.balls <= ball.count
}
