import time
import ../share/fit { Part, PartSize }

const recipe = Recipe { tightest: 5, loosest: 20, balls: 8 }

pub fn bin_of(number: Int, part: Part, size: PartSize, count: Size, age: Int = 0) -> Bin {
  since = time.date(Moment.epoch()).plus_days(20_000 - age) else panic("that's a date")
  Bin { number, part, size, count, since }
}

// Each line as the numbers of its three bins, and then its bearings.
fn summary(plan: Plan) -> List<(Int, Int, Int, Int)> {
  plan.lines.map(line => {
    (line.bins.outer.number, line.bins.inner.number, line.bins.ball.number, Int(line.bearings))
  })
}

test "both ends of the range are acceptable, and a tenth of a micron beyond them isn't" {
  (inner, bearings): (PartSize, Int) = each((25.9951, 0), (25.995, 1), (25.98, 1), (25.9799, 0))
  stock = [bin_of(1, :outer, 42, 1), bin_of(2, :inner, inner, 1), bin_of(3, :ball, 8, 8)]
  expect make(recipe, stock).bearings() == bearings
}

test "no bins make no bearings" { expect make(recipe, []).lines.is_empty() }

test "the last balls go to the oldest ring, even if it's an inner one" {
  stock = [
    bin_of(1, :outer, 42.1, 5, age: 30),
    bin_of(2, :inner, 26.09, 5, age: 30),
    bin_of(3, :outer, 42, 5, age: 1),
    bin_of(4, :inner, 25.99, 5, age: 90),
    bin_of(5, :ball, 8, 63),
  ]
  expect summary(make(recipe, stock)) == [(3, 4, 5, 5), (1, 2, 5, 2)]
}

test "one bearing's balls all come from one bin" {
  rings = [bin_of(1, :outer, 42, 5), bin_of(2, :inner, 25.99, 5)]
  expect make(recipe, rings + [bin_of(3, :ball, 8, 7), bin_of(4, :ball, 8, 7)]).bearings() == 0
}

// ## Generated stock
// Its sizes and ages are close together, so that there are many fits and many ties.

pub type Few = Int where 0 <= it <= 6
pub data Tray { part: Part, step: Few, count: Few, age: Few }

pub fn stock_of(trays: [Tray]) -> List<Bin> {
  var stock = List<Bin>()
  for i, tray in trays[..min(trays.size, 14)] {
    (units, count) = match tray.part {
      :outer => (420_000 + tray.step * 50, tray.count)
      :inner => (259_900 + tray.step * 50, tray.count)
      :ball => (79_900 + tray.step * 25, tray.count * 11)
    }

    stock.push(bin_of(i + 1, tray.part, fit.Millimeters.units(units), count, age: tray.age))
  }

  stock
}

// Looks through every combination for the one with the oldest ring, then partner, then balls.
fn oldest_that_fits(stock: [Bin]) -> (Int, Int, Int)? {
  var found = List<Combination>()
  for outer in stock.filter(bin => bin.part is :outer and bin.count >= 1) {
    for inner in stock.filter(bin => bin.part is :inner and bin.count >= 1) {
      for ball in stock.filter(bin => bin.part is :ball and bin.count >= 8) {
        gap = outer.size - inner.size - ball.size - ball.size
        if 0.005 <= gap <= 0.02 { found.push(Combination { outer, inner, ball }) }
      }
    }
  }

  best = try found.min_by(bins => {
    ([rank(bins.outer), rank(bins.inner)].sorted(), rank(bins.ball))
  })

  (best.outer.number, best.inner.number, best.ball.number)
}

fn rank(bin: Bin) -> (time.Date, Int) { (bin.since, bin.number) }

test "the plan is what someone would get by making one bearing at a time" (trays: List<Tray>) {
  var shelf = stock_of(trays)
  for (outer, inner, ball, bearings) in summary(make(recipe, shelf.reversed())) {
    for _ in 0..bearings {
      expect oldest_that_fits(shelf) == (outer, inner, ball)
      shelf[outer - 1].count -= 1
      shelf[inner - 1].count -= 1
      shelf[ball - 1].count -= 8
    }
  }

  expect oldest_that_fits(shelf) is none
}

// Otherwise one member's batch would change the line that another is working on.
test "assembling any line, or part of one, leaves the others as they were" (trays: List<Tray>) {
  stock = stock_of(trays)
  lines = summary(make(recipe, stock))
  for i, (outer, inner, ball, bearings) in lines {
    for made in 1..=bearings {
      var shelf = copy stock, expected = copy lines
      shelf[outer - 1].count -= made
      shelf[inner - 1].count -= made
      shelf[ball - 1].count -= made * 8
      expected[i].3 -= made
      expect summary(make(recipe, shelf)) == expected.filter(line => line.3 > 0)
    }
  }
}
