// The figures on the first screen.
import time
import server/backend { Now, User }
import ../share/fit { Recipe }
import ./access
import ./batch_range
import ./planner
import ./rows { Batch, Model }
import ./state { State }

pub data ModelCard {
  key id: Int,
  name: Text,
  recipe: Recipe,
  to_rescue: Int,
  unpaired: Int,  // rings
  rescued: Int,
}

pub data ArchivedModel { key id: Int, name: Text }
pub data Week { key monday: time.Date, rescued: Int }

// What has been rescued includes the archived models' bearings.
pub data Overview {
  models: List<ModelCard> = [],
  archived: List<ArchivedModel> = [],
  rescued: Int,
  weeks: List<Week>,  // oldest first, and ending with this one
}

const weeks_shown = 8

export query figures(_: User, db: State, now: Now) -> Overview {
  // Each figure counts just the good bearings, of every batch that it covers.
  claim if succeeds {
    result.rescued == db.batches.entries().sum(((_, batch)) => good_bearings(db, batch))
      and (every card in result.models { card.rescued == good_for_model(db, card.id) })
      and (every week in result.weeks { week.rescued == good_in_week(db, week.monday) })
  }

  good = db.batches.all().values().filter(batch => is_rescued(db, batch))
  var overview = Overview { rescued: bearings_in(good), weeks: by_week(good, time.date(now)) }
  rescued = by_model(good)
  prove every id: Int { (rescued.get(id) else 0) == good_for_model(db, id) }
  for row in db.models.all() {
    invariant every card in overview.models { card.rescued == good_for_model(db, card.id) }

    (id, model) = (row.key(), row.value())
    if model.is_archived {
      overview.archived.push(ArchivedModel { id, name: model.name })
    } else {
      overview.models.push(card_for(db, id, model, rescued.get(id) else 0))
    }
  }

  overview
}

fn card_for(db: State, id: Int, model: Model, rescued: Int) -> ModelCard {
  stock = access.stock_of(db, id)
  plan = planner.make(model.recipe, stock)
  ModelCard {
    id,
    name: model.name,
    recipe: model.recipe,
    to_rescue: plan.bearings(),
    unpaired: stock.filter(bin => bin.part is not :ball).sum(bin => Int(plan.spare(bin))),
    rescued,
  }
}

fn is_rescued(db: State, batch: Batch) -> Bool {
  batch.undone is none and batch_range.out_of_range_at(db, batch) is none
}

fn bearings_in(batches: [Batch]) -> Int { batches.sum(batch => Int(batch.bearings)) }

fn by_model(batches: [Batch]) -> Map<Int, Int> {
  claim every id: Int {
    (result.get(id) else 0)
      == batches.sum(it => if it.model_id == id { Int(it.bearings) } else { 0 })
  }

  var totals = Map<Int, Int>()
  for batch in batches { totals.get_or_insert(batch.model_id, 0) += batch.bearings }
  totals
}

fn by_week(batches: [Batch], today: time.Date) -> List<Week> {
  claim every week in result {
    week.rescued == batches.sum(batch => if time.date(batch.recorded.at).monday() == week.monday {
      Int(batch.bearings)
    } else {
      0
    })
  }

  List.filled_by(weeks_shown, i => {
    monday = today.monday().plus_days(7 * (i + 1 - weeks_shown)) else panic("that's a recent date")
    made = batches.filter(batch => time.date(batch.recorded.at).monday() == monday)
    Week { monday, rescued: bearings_in(made) }
  })
}

// ## What the claims mean

spec fn good_bearings(db: State, batch: Batch) -> Int {
  if batch.undone is none and batch_range.fits_as_measured_now(db, batch) {
    batch.bearings
  } else {
    0
  }
}

spec fn good_for_model(db: State, id: Int) -> Int {
  db.batches.entries()
    .sum(((_, batch)) => if batch.model_id == id { good_bearings(db, batch) } else { 0 })
}

spec fn good_in_week(db: State, monday: time.Date) -> Int {
  db.batches.entries().sum(((_, batch)) => if time.date(batch.recorded.at).monday() == monday {
    good_bearings(db, batch)
  } else {
    0
  })
}
