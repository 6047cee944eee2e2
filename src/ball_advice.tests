import ../share/fit { Recipe }
import ./planner { bin_of }

fn advice_for(bins: [Bin]) -> Advice? {
  best_order(planner.make(Recipe { tightest: 5, loosest: 20, balls: 8 }, bins), bins)
}

test "the nearest grade that rescues the most is advised" {
  // These rings are 30 µm loose with the stocked balls, so they need 8.005 to 8.0125.
  bins = [bin_of(1, :outer, 42.03, 9), bin_of(2, :inner, 26, 7), bin_of(3, :ball, 8, 500)]
  expect advice_for(bins) == Advice { size: 8.005, balls: 56, bearings: 7 }
}

test "a size that has run out is advised again" {
  bins = [bin_of(1, :outer, 42.01, 9), bin_of(2, :inner, 26, 7), bin_of(3, :ball, 8, each(0, 7))]
  expect advice_for(bins) == Advice { size: 8, balls: 56, bearings: 7 }
}

test "there's no advice if no grade helps, or if no ball was ever counted" {
  rings = [bin_of(1, :outer, 42.1, 9), bin_of(2, :inner, 26, 7)]
  expect advice_for(rings) is none and advice_for(rings + [bin_of(3, :ball, 8, 500)]) is none
}
