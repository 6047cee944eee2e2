// What the sheet's claims mean, and the lemma that their proof needs. None of this runs.
part of plans

spec fn fits_as_saved(db: State, model_id: Int, line: Line) -> Bool {
  db.models.row(model_id) is some(model)
    and db.bins.row(line.bins.outer.number) is some(outer)
    and db.bins.row(line.bins.inner.number) is some(inner)
    and db.bins.row(line.bins.ball.number) is some(ball)
    and (outer.model_id, inner.model_id, ball.model_id) == (model_id, model_id, model_id)
    and outer.part is :outer
    and inner.part is :inner
    and ball.part is :ball
    and fit.is_in_range(model.recipe, outer.size, inner.size, ball.size)
}

// How many pieces the lines ask for from the bin with this number.
spec fn asked_of(recipe: Recipe, lines: [Line], number: Int) -> Int {
  lines.sum(line => asked_by(recipe, line, number))
}

spec fn asked_by(recipe: Recipe, line: Line, number: Int) -> Int {
  (if line.bins.outer.number == number { line.bearings } else { 0 })
    + (if line.bins.inner.number == number { line.bearings } else { 0 })
    + (if line.bins.ball.number == number { line.bearings * recipe.balls } else { 0 })
}

// The planner tells bins apart by their whole value, and a member by their number. Those agree,
// since no number is listed twice.
proof fn asks_no_more_than_is_saved(
  db: State,
  model_id: Int,
  recipe: Recipe,
  stock: [Bin],
  lines: [Line],
  number: Int,
) {
  require access.lists_bins(db, model_id, stock, 1) and planner.is_plan_for(recipe, stock, lines)
  claim asked_of(recipe, lines, number) <= (db.bins.row(number)?.count else 0)

  if stock.first_where(it => it.number == number) is some(bin) {
    prove asked_of(recipe, lines, number) == planner.drawn(recipe, lines, bin)
  }
}
