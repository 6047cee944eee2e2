// The figures on the first screen.
import time
import server/backend { Now, User }
import ../share/fit { Recipe }
import ./access
import ./planner
import ./rows { Batch, Model }
import ./state { State }

pub data ModelCard {
  key id: Int,
  name: Text,
  recipe: Recipe,
  to_rescue: Int,
  unpaired: Int,  // rings
  rescued: Int,
}

pub data ArchivedModel { key id: Int, name: Text }
pub data Week { key monday: time.Date, rescued: Int }

// What has been rescued includes the archived models' bearings.
pub data Overview {
  models: List<ModelCard> = [],
  archived: List<ArchivedModel> = [],
  rescued: Int,
  weeks: List<Week>,  // oldest first, and ending with this one
}

const weeks_shown = 8

export query figures(_: User, db: State, now: Now) -> Overview {
  batches = db.batches.all().values()
  var overview = Overview { rescued: rescued_by(batches), weeks: by_week(batches, time.date(now)) }
  for row in db.models.all() {
    (id, model) = (row.key(), row.value())
    if model.is_archived {
      overview.archived.push(ArchivedModel { id, name: model.name })
    } else {
      overview.models.push(card_for(db, id, model))
    }
  }

  overview
}

fn card_for(db: State, id: Int, model: Model) -> ModelCard {
  stock = access.stock_of(db, id)
  plan = planner.make(model.recipe, stock)
  ModelCard {
    id,
    name: model.name,
    recipe: model.recipe,
    to_rescue: plan.bearings(),
    unpaired: stock.filter(bin => bin.part is not :ball).sum(bin => Int(plan.spare(bin))),
    rescued: rescued_by(access.batches_of(db, id).map(((_, batch)) => batch)),
  }
}

fn rescued_by(batches: [Batch]) -> Int {
  batches.sum(batch => if batch.undone is none { Int(batch.bearings) } else { 0 })
}

fn by_week(batches: [Batch], today: time.Date) -> List<Week> {
  List.filled_by(weeks_shown, i => {
    monday = today.monday().plus_days(7 * (i + 1 - weeks_shown)) else panic("that's a recent date")
    made = batches.filter(batch => time.date(batch.recorded.at).monday() == monday)
    Week { monday, rescued: rescued_by(made) }
  })
}
