import ./planner { Dials, Tray, after_assembling, bin_of, stock_of, usual }

test "every ring is either in the plan or listed as having no partner" (
  dials: Dials,
  trays: List<Tray>,
) {
  recipe = each(usual, dials.recipe())
  stock = stock_of(recipe, trays)
  plan = planner.make(recipe, stock)
  for part in [fit.Part.outer, :inner] {
    counted = stock.filter(bin => bin.part == part).sum(bin => Int(bin.count))
    listed = unpaired(plan, stock).filter(it => it.bin.part == part).sum(it => it.rings)
    expect plan.bearings() + listed == counted
  }
}

// Whether the ring could go into a bearing, if it had the shelf's partners and balls to itself.
fn can_rescue(recipe: Recipe, ring: Bin, shelf: [Bin]) -> Bool {
  planner.make(recipe, shelf.filter(bin => bin.part != ring.part) + [copy ring]).bearings() > 0
}

// Refills each bin of balls that the plan had, or just the one with this number.
fn with_balls(shelf: [Bin], stock: [Bin], only: Int? = none) -> List<Bin> {
  refilled = stock.filter(
    bin => bin.part is :ball and bin.count > 0 and bin.number == (only else bin.number)
  )
  shelf.filter(bin => bin.part is not :ball) + refilled.map(bin => Bin { ..bin, count: 999 })
}

test "a ring lacks just what its reason says" (dials: Dials, trays: List<Tray>) {
  recipe = each(usual, dials.recipe())
  shelf = stock_of(recipe, trays)
  stock = shelf.filter(bin => bin.count > 0)
  plan = planner.make(recipe, stock)
  left = after_assembling(plan, shelf)
  for Unpaired { bin, reason, .. } in unpaired(plan, stock) {
    expect not can_rescue(recipe, bin, left)
    match reason {
      :short_of_balls(ball) => expect can_rescue(recipe, bin, with_balls(left, stock, ball.number))
      :partners_used => {
        expect not can_rescue(recipe, bin, with_balls(left, stock))
        expect can_rescue(recipe, bin, with_balls(stock, stock))
      }
      :nothing_fits => expect not can_rescue(recipe, bin, with_balls(stock, stock))
    }
  }
}

test "a partner of a suggested size rescues the ring, and one just beyond doesn't" (
  dials: Dials,
  trays: List<Tray>,
) {
  recipe = each(usual, dials.recipe())
  stock = stock_of(recipe, trays)
  plan = planner.make(recipe, stock)
  left = after_assembling(plan, stock)
  for item in unpaired(plan, stock) {
    Wanted { smallest, largest, ball } = item.wanted else continue
    part: fit.Part = if item.bin.part is :outer { :inner } else { :outer }
    for size in [smallest - 0.0001, smallest, largest, largest + 0.0001] {
      found = [bin_of(99, part, size, 1), copy left[ball.number - 1]]
      expect can_rescue(recipe, item.bin, found) == (smallest <= size <= largest)
    }
  }
}

test "the oldest are listed first, with the balls that the plan leaves most of" {
  stock = [
    bin_of(1, :outer, 42, 5, age: 1),
    bin_of(2, :inner, 25.99, 3),
    bin_of(3, :inner, 25, 1, age: 9),
    bin_of(4, :ball, 8, 40),
    bin_of(5, :ball, 7.9, 17),
  ]
  listed = unpaired(planner.make(usual, stock), stock)
  expect listed.map(item => (item.bin.number, item.wanted?.ball.number))
    == [(3, some(5)), (1, some(5))]
}
