import ../share/fit { Part, Recipe }
import ./planner { Dials, Few, Tray, after_assembling, bin_of, one_at_a_time, stock_of }

fn advice_for(bins: [Bin]) -> Advice? {
  best_order(planner.make(Recipe { tightest: 5, loosest: 20, balls: 8 }, bins), bins, Set())
}

test "the nearest grade that rescues the most is advised" {
  // These rings are 30 µm loose with the stocked balls, so they need 8.005 to 8.0125.
  bins = [bin_of(1, :outer, 42.03, 9), bin_of(2, :inner, 26, 7), bin_of(3, :ball, 8, 500)]
  expect advice_for(bins) == Advice { size: 8.005, balls: 56, bearings: 7 }
}

test "a size that has run out is advised again" {
  bins = [bin_of(1, :outer, 42.01, 9), bin_of(2, :inner, 26, 7), bin_of(3, :ball, 8, each(0, 7))]
  expect advice_for(bins) == Advice { size: 8, balls: 56, bearings: 7 }
}

test "there's no advice if no grade helps, or if no ball was ever counted" {
  rings = [bin_of(1, :outer, 42.1, 9), bin_of(2, :inner, 26, 7)]
  expect advice_for(rings) is none and advice_for(rings + [bin_of(3, :ball, 8, 500)]) is none
}

test "a grade may be 10 µm either side of the middle bin's, and no more" {
  // These rings need balls that are 10 or 11 µm larger, or smaller.
  (outer, advised): (PartSize, PartSize?) =
    each((42.04, some(8.01)), (42.042, none), (41.985, some(7.99)), (41.983, none))
  balls = [bin_of(3, :ball, 8.5, 8), bin_of(4, :ball, 7.5, 8), bin_of(5, :ball, 8, 8)]
  found = advice_for([bin_of(1, :outer, outer, 9), bin_of(2, :inner, 26, 7)] + balls)
  expect found?.size == advised
}

test "a new grade is advised over a stocked one only if it rescues more" {
  // Bin 1 fits with 7.995 to 8.0025, and bin 2 with 8.002 to 8.0095.
  (inners, size, bearings): (Int, PartSize, Int) = each((4, 8, 4), (5, 8.002, 5))
  bins = [
    bin_of(1, :outer, 42.01, 4),
    bin_of(2, :outer, 42.024, 4),
    bin_of(3, :inner, 26, inners),
    bin_of(4, :ball, 8, 0),
  ]
  expect advice_for(bins) == Advice { size, balls: bearings * 8, bearings }
}

test "of stocked sizes that rescue as many, the nearest to the middle one is advised" {
  // These rings fit with any ball from 7.996 to 8.0035.
  rings = [bin_of(1, :outer, 42.012, 5), bin_of(2, :inner, 26, 5)]
  balls = [bin_of(3, :ball, 7.997, 0), bin_of(4, :ball, 8, 0), bin_of(5, :ball, 8.003, 0)]
  expect advice_for(rings[..] + balls) == Advice { size: 8, balls: 40, bearings: 5 }
}

test "no grade is advised that isn't above zero" {
  bins = [bin_of(1, :outer, 26.004, 9), bin_of(2, :inner, 26, 7), bin_of(3, :ball, 0.001, 8)]
  expect advice_for(bins) is none
}

// How many bearings the shelf makes, one at a time, once these balls have been counted in.
fn rescued_by(recipe: Recipe, shelf: [Bin], size: PartSize, balls: Size) -> Int {
  one_at_a_time(recipe, shelf + [bin_of(shelf.size + 1, :ball, size, balls)]).size
}

test "the advised balls rescue just what's promised, and are the best grade" (
  dials: Dials,
  trays: List<Tray>,
  drawn_on: List<Few>,
) {
  recipe = each(planner.usual, dials.recipe())
  bins = stock_of(recipe, trays)
  plan = planner.make(recipe, bins.filter(bin => bin.count > 0))
  drawn = Set.of(drawn_on.map(few => few + 1))
  (advice, left) = (best_order(plan, bins, drawn), after_assembling(plan, bins))
  if advice is some(Advice { size, balls, bearings }) {
    expect rescued_by(recipe, left, size, balls) == bearings
    expect rescued_by(recipe, left, size, balls - 1) == bearings - 1
  }

  ball_bins = bins.filter(bin => bin.part is :ball)
  stocked = ball_bins.map(bin => bin.size).sorted()
  var trusted =
    ball_bins.filter(bin => bin.count > 0 or drawn.has(bin.number)).map(bin => bin.size).sorted()
  if trusted.is_empty() { trusted = stocked }
  var tried = copy stocked
  if trusted.get(trusted.size / 2) is some(middle) {
    for microns in -10..=10 { tried.push(middle + Millimeters.units(10 * microns)) }
  }

  most = tried.map(size => rescued_by(recipe, left, size, 1_000_000)).max()
  expect (advice?.bearings else 0) == (most else 0)

  // A tie goes to a stocked size, then to the nearest, and then to the smaller.
  if advice is some(Advice { size, bearings, .. }) {
    middle = trusted[trusted.size / 2]
    tied = tried.filter(it => rescued_by(recipe, left, it, 1_000_000) == bearings)
    expect tied.min_by(it => (not stocked.has(it), (it - middle).units.abs(), it)) == size
  }
}

// Their sizes are still tried, so the advice may move to one of those.
test "no emptied mistakes make the advice worse" (trays: List<Tray>, mistyped: List<PartSize>) {
  // These rings need balls of 8.003 to 8.010, so that there's usually something to advise.
  var bins = stock_of(planner.usual, trays)
  for (part, size) in [(Part.outer, PartSize(42)), (:inner, 25.975), (:ball, 8)] {
    bins.push(bin_of(bins.size + 1, part, size, 8))
  }

  without = advice_for(bins)
  for size in mistyped { bins.push(bin_of(bins.size + 1, :ball, size, 0)) }
  advice = advice_for(bins)
  expect (advice?.bearings else 0) >= (without?.bearings else 0)
  expect advice == without or (advice is some(other) and mistyped.has(other.size))
}
