// The figures on the first screen.
import time
import server/backend { Now, User }
import ../share/fit { Recipe }
import ./access
import ./batch_range
import ./planner
import ./rows { Batch, Model }
import ./state { State }

pub data ModelCard {
  key id: Int,
  name: Text,
  recipe: Recipe,
  to_rescue: Int,
  unpaired: Int,  // rings
  at_bench: Int,  // bearings
  rescued: Int,
  scrapped: Int,  // rings
}

pub data ArchivedModel { key id: Int, name: Text }
pub data Week { key monday: time.Date, rescued: Int }

// The three totals include the archived models.
pub data Overview {
  models: List<ModelCard> = [],
  archived: List<ArchivedModel> = [],
  at_bench: Int,
  rescued: Int,
  scrapped: Int,
  weeks: List<Week>,  // oldest first, and ending with this one
}

const weeks_shown = 8

export query figures(_: User, db: State, now: Now) -> Overview {
  // Each figure counts just the good bearings, of every batch that it covers.
  claim if succeeds {
    result.rescued == db.batches.entries().sum(((_, batch)) => good_bearings(db, batch))
      and (every card in result.models { card.rescued == good_for_model(db, card.id) })
      and (every week in result.weeks { week.rescued == good_in_week(db, week.monday) })
  }

  claim if succeeds {
    result.at_bench == at_bench_in_all(db)
      and result.scrapped == scrapped_in_all(db)
      and (every card in result.models { has_its_work(db, card) })
  }

  good = db.batches.all().values().filter(batch => is_rescued(db, batch))
  tally = Tally {
    at_bench: bearings_at_bench(db),
    rescued: totals_of(good.map(it => Share { model_id: it.model_id, amount: it.bearings })),
    scrapped: rings_scrapped(db),
  }

  var overview = Overview {
    at_bench: tally.at_bench.in_all,
    rescued: tally.rescued.in_all,
    scrapped: tally.scrapped.in_all,
    weeks: by_week(good, time.date(now)),
  }

  prove every id: Int { tally.rescued.of_model(id) == good_for_model(db, id) }
  for row in db.models.all() {
    invariant every card in overview.models { has_its_work(db, card) }
    invariant every card in overview.models { card.rescued == good_for_model(db, card.id) }

    (id, model) = (row.key(), row.value())
    if model.is_archived {
      overview.archived.push(ArchivedModel { id, name: model.name })
    } else {
      overview.models.push(card_for(db, id, model, tally))
    }
  }

  overview
}

fn card_for(db: State, id: Int, model: Model, tally: Tally) -> ModelCard {
  stock = access.stock_of(db, id)
  plan = planner.make(model.recipe, stock)
  ModelCard {
    id,
    name: model.name,
    recipe: model.recipe,
    to_rescue: plan.bearings(),
    unpaired: stock.filter(bin => bin.part is not :ball).sum(bin => Int(plan.spare(bin))),
    at_bench: tally.at_bench.of_model(id),
    rescued: tally.rescued.of_model(id),
    scrapped: tally.scrapped.of_model(id),
  }
}

fn is_rescued(db: State, batch: Batch) -> Bool {
  batch.undone is none and batch_range.out_of_range_at(db, batch) is none
}

fn by_week(batches: [Batch], today: time.Date) -> List<Week> {
  claim every week in result {
    week.rescued == batches.sum(batch => if time.date(batch.recorded.at).monday() == week.monday {
      Int(batch.bearings)
    } else {
      0
    })
  }

  List.filled_by(weeks_shown, i => {
    monday = today.monday().plus_days(7 * (i + 1 - weeks_shown)) else panic("that's a recent date")
    made = batches.filter(batch => time.date(batch.recorded.at).monday() == monday)
    Week { monday, rescued: made.sum(batch => Int(batch.bearings)) }
  })
}

// ## Totals, in all and by model

data Tally { at_bench: Totals, rescued: Totals, scrapped: Totals }
data Totals { in_all: Int, by_model: Map<Int, Int> }

fn Totals.of_model(self, id: Int) -> Int { @by_model.get(id) else 0 }

// What one job or batch adds to a figure.
data Share { model_id: Int, amount: Int }

fn totals_of(shares: [Share]) -> Totals {
  claim result.in_all == shares.sum(it => it.amount)
  claim every id: Int {
    result.of_model(id) == shares.sum(it => if it.model_id == id { it.amount } else { 0 })
  }

  var by_model = Map<Int, Int>()
  for share in shares { by_model.get_or_insert(share.model_id, 0) += share.amount }
  Totals { in_all: shares.sum(it => it.amount), by_model }
}

fn bearings_at_bench(db: State) -> Totals {
  claim result.in_all == at_bench_in_all(db)
  claim every id: Int { result.of_model(id) == at_bench_for_model(db, id) }

  open = db.jobs.all().values().filter(job => job.finished is none)
  prove every id: Int {
    open.sum(it => if it.model_id == id { Int(it.bearings) } else { 0 })
      == at_bench_for_model(db, id)
  }

  totals_of(open.map(it => Share { model_id: it.model_id, amount: it.bearings }))
}

fn rings_scrapped(db: State) -> Totals {
  claim result.in_all == scrapped_in_all(db)
  claim every id: Int { result.of_model(id) == scrapped_for_model(db, id) }

  standing = db.batches.all().values().filter(batch => batch.undone is none)
  totals_of(standing.map(it => Share {
    model_id: it.model_id,
    amount: it.scrap.outer + it.scrap.inner,
  }))
}

// ## What the claims mean

spec fn good_bearings(db: State, batch: Batch) -> Int {
  if batch.undone is none and batch_range.fits_as_measured_now(db, batch) {
    batch.bearings
  } else {
    0
  }
}

pub spec fn good_for_model(db: State, id: Int) -> Int {
  db.batches.entries()
    .sum(((_, batch)) => if batch.model_id == id { good_bearings(db, batch) } else { 0 })
}

spec fn good_in_week(db: State, monday: time.Date) -> Int {
  db.batches.entries().sum(((_, batch)) => if time.date(batch.recorded.at).monday() == monday {
    good_bearings(db, batch)
  } else {
    0
  })
}

spec fn has_its_work(db: State, card: ModelCard) -> Bool {
  card.at_bench == at_bench_for_model(db, card.id)
    and card.scrapped == scrapped_for_model(db, card.id)
}

spec fn at_bench_for_model(db: State, id: Int) -> Int {
  db.jobs.entries().sum(((_, job)) => if job.model_id == id and job.finished is none {
    Int(job.bearings)
  } else {
    0
  })
}

pub spec fn scrapped_for_model(db: State, id: Int) -> Int {
  db.batches.entries().sum(((_, batch)) => if batch.model_id == id and batch.undone is none {
    batch.scrap.outer + batch.scrap.inner
  } else {
    0
  })
}

spec fn at_bench_in_all(db: State) -> Int {
  db.jobs.entries().sum(((_, job)) => if job.finished is none { Int(job.bearings) } else { 0 })
}

spec fn scrapped_in_all(db: State) -> Int {
  db.batches.entries().sum(((_, batch)) => if batch.undone is none {
    batch.scrap.outer + batch.scrap.inner
  } else {
    0
  })
}
