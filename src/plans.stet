// A model's plan. It's worked out afresh from the bins each time, so it's never out of date.
import server/backend { User }
import ../share/fit { Bin, Recipe }
import ./access
import ./ball_advice
import ./leftovers
import ./planner
import ./state { State }

pub type Advice = ball_advice.Advice
pub type Line = planner.Line
pub type Unpaired = leftovers.Unpaired

pub data PlanSheet {
  recipe: Recipe,
  stock: List<Bin>,
  lines: List<Line>,
  bearings: Int,
  unpaired: List<Unpaired>,
  advice: Advice?,
}

export query sheet(_: User, db: State, model_id: Int) -> PlanSheet {
  recipe = access.model(db, model_id).recipe
  stock = access.stock_of(db, model_id)
  plan = planner.make(recipe, stock)
  PlanSheet {
    recipe,
    stock,
    lines: plan.lines,
    bearings: plan.bearings(),
    unpaired: leftovers.unpaired(plan, stock),
    advice: ball_advice.best_order(plan, access.bins_of(db, model_id)),
  }
}
