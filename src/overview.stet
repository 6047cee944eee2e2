// The figures on the first screen.
import time
import server/backend { Now, User }
import ../share/fit { Recipe }
import ./access
import ./batch_range
import ./planner
import ./rows { Batch, Job, Model }
import ./state { State }

pub data ModelCard {
  key id: Int,
  name: Text,
  recipe: Recipe,
  to_rescue: Int,
  unpaired: Int,  // rings
  at_bench: Int,  // bearings
  rescued: Int,
  scrapped: Int,  // rings
}

pub data ArchivedModel { key id: Int, name: Text }
pub data Week { key monday: time.Date, rescued: Int }

// The three totals include the archived models.
pub data Overview {
  models: List<ModelCard> = [],
  archived: List<ArchivedModel> = [],
  at_bench: Int,
  rescued: Int,
  scrapped: Int,
  weeks: List<Week>,  // oldest first, and ending with this one
}

const weeks_shown = 8

export query figures(_: User, db: State, now: Now) -> Overview {
  // Each figure counts just the good bearings, of every batch that it covers.
  claim if succeeds {
    result.rescued == db.batches.entries().sum(((_, batch)) => good_bearings(db, batch))
      and (every card in result.models { card.rescued == good_for_model(db, card.id) })
      and (every week in result.weeks { week.rescued == good_in_week(db, week.monday) })
  }

  batches = db.batches.all().values()
  good = batches.filter(batch => is_rescued(db, batch))
  jobs = db.jobs.all().values()
  var overview = Overview {
    at_bench: jobs.sum(job => bearings_out(job)),
    rescued: bearings_in(good),
    scrapped: batches.sum(batch => rings_scrapped(batch)),
    weeks: by_week(good, time.date(now)),
  }

  at_bench = by_model(jobs.map(job => (job.model_id, bearings_out(job))))
  rescued = by_model(good.map(batch => (batch.model_id, Int(batch.bearings))))
  scrapped = by_model(batches.map(batch => (batch.model_id, rings_scrapped(batch))))
  prove every id: Int { (rescued.get(id) else 0) == good_for_model(db, id) }
  for row in db.models.all() {
    invariant every card in overview.models { card.rescued == good_for_model(db, card.id) }

    (id, model) = (row.key(), row.value())
    if model.is_archived {
      overview.archived.push(ArchivedModel { id, name: model.name })
    } else {
      overview.models.push(
        card_for(
          db,
          id,
          model,
          at_bench: at_bench.get(id) else 0,
          rescued: rescued.get(id) else 0,
          scrapped: scrapped.get(id) else 0,
        )
      )
    }
  }

  overview
}

fn card_for(
  db: State,
  id: Int,
  model: Model,
  at_bench: Int,
  rescued: Int,
  scrapped: Int,
) -> ModelCard {
  stock = access.stock_of(db, id)
  plan = planner.make(model.recipe, stock)
  ModelCard {
    id,
    name: model.name,
    recipe: model.recipe,
    to_rescue: plan.bearings(),
    unpaired: stock.filter(bin => bin.part is not :ball).sum(bin => Int(plan.spare(bin))),
    at_bench,
    rescued,
    scrapped,
  }
}

fn is_rescued(db: State, batch: Batch) -> Bool {
  batch.undone is none and batch_range.out_of_range_at(db, batch) is none
}

fn bearings_in(batches: [Batch]) -> Int { batches.sum(batch => Int(batch.bearings)) }

fn bearings_out(job: Job) -> Int {
  if job.finished is none { job.bearings } else { 0 }
}

fn rings_scrapped(batch: Batch) -> Int {
  if batch.undone is none { batch.scrap.outer + batch.scrap.inner } else { 0 }
}

// Adds up amounts, each of which comes with its model's id.
fn by_model(amounts: [(Int, Int)]) -> Map<Int, Int> {
  claim every id: Int {
    (result.get(id) else 0)
      == amounts.sum(((model_id, amount)) => if model_id == id { amount } else { 0 })
  }

  var totals = Map<Int, Int>()
  for (model_id, amount) in amounts { totals.get_or_insert(model_id, 0) += amount }
  totals
}

fn by_week(batches: [Batch], today: time.Date) -> List<Week> {
  claim every week in result {
    week.rescued == batches.sum(batch => if time.date(batch.recorded.at).monday() == week.monday {
      Int(batch.bearings)
    } else {
      0
    })
  }

  List.filled_by(weeks_shown, i => {
    monday = today.monday().plus_days(7 * (i + 1 - weeks_shown)) else panic("that's a recent date")
    made = batches.filter(batch => time.date(batch.recorded.at).monday() == monday)
    Week { monday, rescued: bearings_in(made) }
  })
}

// ## What the claims mean

spec fn good_bearings(db: State, batch: Batch) -> Int {
  if batch.undone is none and batch_range.fits_as_measured_now(db, batch) {
    batch.bearings
  } else {
    0
  }
}

spec fn good_for_model(db: State, id: Int) -> Int {
  db.batches.entries()
    .sum(((_, batch)) => if batch.model_id == id { good_bearings(db, batch) } else { 0 })
}

spec fn good_in_week(db: State, monday: time.Date) -> Int {
  db.batches.entries().sum(((_, batch)) => if time.date(batch.recorded.at).monday() == monday {
    good_bearings(db, batch)
  } else {
    0
  })
}
