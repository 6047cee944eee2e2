import time
import ../share/fit { Part, PartSize }

pub const usual = Recipe { tightest: 5, loosest: 20, balls: 8 }

pub fn bin_of(number: Int, part: Part, size: PartSize, count: Size, age: Int = 0) -> Bin {
  since = time.date(Moment.epoch()).plus_days(20_000 - age) else panic("that's a date")
  Bin { number, part, size, count, since }
}

// Each line as the numbers of its three bins, and then its bearings.
fn summary(plan: Plan) -> List<(Int, Int, Int, Int)> {
  plan.lines.map(line => {
    (line.bins.outer.number, line.bins.inner.number, line.bins.ball.number, Int(line.bearings))
  })
}

test "both ends of the range are acceptable, and a tenth of a micron beyond them isn't" {
  (inner, bearings): (PartSize, Int) = each((25.9951, 0), (25.995, 1), (25.98, 1), (25.9799, 0))
  stock = [bin_of(1, :outer, 42, 1), bin_of(2, :inner, inner, 1), bin_of(3, :ball, 8, 8)]
  expect make(usual, stock).bearings() == bearings
}

test "no bins make no bearings" { expect make(usual, []).lines.is_empty() }

test "the last balls go to the oldest ring, even if it's an inner one" {
  stock = [
    bin_of(1, :outer, 42.1, 5, age: 30),
    bin_of(2, :inner, 26.09, 5, age: 30),
    bin_of(3, :outer, 42, 5, age: 1),
    bin_of(4, :inner, 25.99, 5, age: 90),
    bin_of(5, :ball, 8, 63),
  ]
  expect summary(make(usual, stock)) == [(3, 4, 5, 5), (1, 2, 5, 2)]
}

test "one bearing's balls all come from one bin" {
  rings = [bin_of(1, :outer, 42, 5), bin_of(2, :inner, 25.99, 5)]
  expect make(usual, rings + [bin_of(3, :ball, 8, 7), bin_of(4, :ball, 8, 7)]).bearings() == 0
}

test "scarce balls go to the pair with the oldest ring, however young its partner is" {
  balls = each(1, 8, 999)
  stock = [
    bin_of(1, :outer, 42.1, 5, age: 80),
    bin_of(2, :inner, 26.09, 5, age: 80),
    bin_of(3, :outer, 42, 5, age: 81),
    bin_of(4, :inner, 25.99, 5, age: 0),
    bin_of(5, :ball, 8, 7 * balls - 1),
  ]
  expect summary(make(Recipe { ..usual, balls }, stock)) == [(3, 4, 5, 5), (1, 2, 5, 1)]
}

test "of bins from one day, the one that was counted first is used first" {
  stock = [
    bin_of(1, :inner, 25.99, 2),
    bin_of(2, :ball, 8, 8),
    bin_of(3, :outer, 42, 1),
    bin_of(4, :outer, 42, 9),
    bin_of(5, :inner, 25.99, 1),
    bin_of(6, :ball, 8, 80),
  ]
  expect summary(make(usual, each(stock, stock.reversed())))
    == [(3, 1, 2, 1), (4, 1, 6, 1), (4, 5, 6, 1)]
}

// ## Generated stock
// Its sizes and ages are close together, so that there are many fits and many ties.

pub type Few = Int where 0 <= it <= 6
pub data Tray { part: Part, step: Few, count: Few, age: Few }

pub data Dials { tightest: Few, width: Few, balls: Few }

// The range may start at zero, or be a single value.
pub fn Dials.recipe(self) -> Recipe {
  tightest = fit.Microns.units(@tightest * 50)
  loosest = tightest + fit.Microns.units(@width * 50)
  Recipe { tightest, loosest, balls: [1, 2, 3, 7, 9, 13, 999][@balls] }
}

pub fn stock_of(recipe: Recipe, trays: [Tray]) -> List<Bin> {
  var stock = List<Bin>()
  for i, tray in trays[..min(trays.size, 14)] {
    (units, count) = match tray.part {
      :outer => (420_000 + tray.step * 50, tray.count)
      :inner => (259_900 + tray.step * 50, tray.count)
      :ball => (79_900 + tray.step * 25, tray.count * (recipe.balls * 11).ceil_div(8))
    }

    stock.push(bin_of(i + 1, tray.part, fit.Millimeters.units(units), count, age: tray.age))
  }

  stock
}

// What the bins hold once every line has been assembled.
pub fn after_assembling(plan: Plan, stock: [Bin]) -> List<Bin> {
  var shelf: List<Bin> = stock
  for (outer, inner, ball, bearings) in summary(plan) {
    shelf[outer - 1].count -= bearings
    shelf[inner - 1].count -= bearings
    shelf[ball - 1].count -= bearings * plan.recipe.balls
  }

  shelf
}

// Looks through every combination for the one with the oldest ring, then partner, then balls.
fn oldest_that_fits(recipe: Recipe, stock: [Bin]) -> (Int, Int, Int)? {
  var found = List<Combination>()
  for outer in stock.filter(bin => bin.part is :outer and bin.count >= 1) {
    for inner in stock.filter(bin => bin.part is :inner and bin.count >= 1) {
      for ball in stock.filter(bin => bin.part is :ball and bin.count >= recipe.balls) {
        gap = outer.size - inner.size - ball.size - ball.size
        if recipe.tightest.units <= gap.units <= recipe.loosest.units {
          found.push(Combination { outer, inner, ball })
        }
      }
    }
  }

  best = try found.min_by(bins => {
    ([rank(bins.outer), rank(bins.inner)].sorted(), rank(bins.ball))
  })

  (best.outer.number, best.inner.number, best.ball.number)
}

fn rank(bin: Bin) -> (time.Date, Int) { (bin.since, bin.number) }

// The slow version of the planner, which gives each bearing's bins in turn.
pub fn one_at_a_time(recipe: Recipe, stock: [Bin]) -> List<(Int, Int, Int)> {
  var shelf: List<Bin> = stock, made = List<(Int, Int, Int)>()
  while oldest_that_fits(recipe, shelf) is some((outer, inner, ball)) {
    made.push((outer, inner, ball))
    for edit bin in shelf {
      if bin.number == outer or bin.number == inner { bin.count -= 1 }
      if bin.number == ball { bin.count -= recipe.balls }
    }
  }

  made
}

pub fn each_bearing(lines: [Line]) -> List<(Int, Int, Int)> {
  lines.flat_map(line => {
    List.filled(
      line.bearings,
      (line.bins.outer.number, line.bins.inner.number, line.bins.ball.number),
    )
  })
}

test "the plan is what someone would get by making one bearing at a time" (
  dials: Dials,
  trays: List<Tray>,
) {
  recipe = each(usual, dials.recipe())
  stock = stock_of(recipe, trays)
  expect each_bearing(make(recipe, stock.reversed()).lines) == one_at_a_time(recipe, stock)
}

// Otherwise one member's batch would change the line that another is working on.
test "assembling any line, or part of one, leaves the others as they were" (
  dials: Dials,
  trays: List<Tray>,
) {
  recipe = each(usual, dials.recipe())
  stock = stock_of(recipe, trays)
  lines = summary(make(recipe, stock))
  for i, (outer, inner, ball, bearings) in lines {
    for made in 1..=bearings {
      var shelf = copy stock, expected = copy lines
      shelf[outer - 1].count -= made
      shelf[inner - 1].count -= made
      shelf[ball - 1].count -= made * recipe.balls
      expected[i].3 -= made
      expect summary(make(recipe, shelf)) == expected.filter(line => line.3 > 0)
    }
  }
}
