// A model's plan. It's worked out afresh from the bins each time, so it's never out of date.
part plans_proof

import server/backend { User }
import ../share/fit { Bin, Recipe }
import ./access
import ./ball_advice
import ./leftovers
import ./planner
import ./rows { Model }
import ./state { State }

pub type Advice = ball_advice.Advice
pub type Line = planner.Line
pub type Unpaired = leftovers.Unpaired

pub data PlanSheet {
  recipe: Recipe,
  revision: Int,  // the recipe's
  stock: List<Bin>,
  lines: List<Line>,
  bearings: Int,
  unpaired: List<Unpaired>,
  advice: Advice?,
}

export query sheet(_: User, db: State, model_id: Int) -> PlanSheet {
  claim succeeds == (db.models.row(model_id) is not none)

  // It's the plan for the model's saved settings, and for each of its bins that isn't empty.
  claim if succeeds {
    db.models.row(model_id)?.recipe == result.recipe
      and access.lists_bins(db, model_id, result.stock, 1)
      and planner.is_plan_for(result.recipe, result.stock, result.lines)
      and result.bearings == result.lines.sum(line => Int(line.bearings))
  }

  // A member who goes by the bins' labels makes no bad bearing, and finds no bin short.
  claim if succeeds {
    every line in result.lines { fits_as_saved(db, model_id, line) }
  }

  claim if succeeds {
    every number: Int {
      asked_of(result.recipe, result.lines, number) <= (db.bins.row(number)?.count else 0)
    }
  }

  // Rings are scrapped on the strength of this list.
  claim if succeeds {
    leftovers.tells_the_truth(result.recipe, result.stock, result.lines, result.unpaired)
  }

  // And balls are ordered on the strength of this.
  claim if succeeds and result.advice is some(advice) {
    ball_advice.keeps_its_promise(result.recipe, result.stock, result.lines, advice)
  }

  // With no advice, more balls would rescue nothing, even of a size whose bin is now empty.
  claim if succeeds and result.advice is none {
    every number: Int {
      if db.bins.row(number) is some(bin) and bin.model_id == model_id and bin.part is :ball {
        ball_advice.is_no_use(result.recipe, result.stock, result.lines, bin.size)
      }
    }
  }

  Model { recipe, revision, .. } = access.model(db, model_id)
  stock = access.stock_of(db, model_id)
  plan = planner.make(recipe, stock)
  prove every number: Int {
    asked_of(recipe, plan.lines, number) <= (db.bins.row(number)?.count else 0)
  } by {
    asks_no_more_than_is_saved(db, model_id, recipe, stock, plan.lines, number)
  }

  bins = access.bins_of(db, model_id)
  PlanSheet {
    recipe,
    revision,
    stock,
    lines: plan.lines,
    bearings: plan.bearings(),
    unpaired: leftovers.unpaired(plan, stock),
    advice: ball_advice.best_order(plan, bins, access.drawn_on(db, bins)),
  }
}
