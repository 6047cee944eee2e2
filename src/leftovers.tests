import ./planner { Tray, stock_of }

test "every ring is either in the plan or listed as having no partner" (trays: List<Tray>) {
  stock = stock_of(planner.usual, trays)
  plan = planner.make(fit.Recipe { tightest: 5, loosest: 20, balls: 8 }, stock)
  for part in [fit.Part.outer, :inner] {
    counted = stock.filter(bin => bin.part == part).sum(bin => Int(bin.count))
    listed = unpaired(plan, stock).filter(it => it.bin.part == part).sum(it => it.rings)
    expect plan.bearings() + listed == counted
  }
}
