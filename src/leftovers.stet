// The rings that a plan leaves without a partner, and why.
part leftovers_proof

import ../share/fit { Bin, Combination, Millimeters, Recipe }
import ./ball_sizes { BallSizes }
import ./planner { Line, Plan }

pub type Reason =
  | short_of_balls(ball: Bin)  // A partner is spare too, but the balls that fit them run out.
  | partners_used              // The plan uses every ring that fits.
  | nothing_fits

// The sizes of partner that would fit, with balls that the plan leaves spare.
pub data Wanted { smallest: Millimeters, largest: Millimeters, ball: Bin }

pub data Unpaired { bin: Bin, rings: Int, reason: Reason, wanted: Wanted? }

// Gives the oldest first. `stock` is what the plan was made from.
pub fn unpaired(plan: Plan, stock: [Bin]) -> List<Unpaired> {
  proved require planner.is_plan_for(plan.recipe, stock, plan.lines)
  claim tells_the_truth(plan.recipe, stock, plan.lines, result)

  rings = planner.oldest_first(stock.filter(bin => bin.part is not :ball))
  balls = stock.filter(bin => bin.part is :ball)
  sizes = BallSizes(balls)
  plentiful =
    balls.filter(bin => plan.spare(bin) >= plan.recipe.balls).max_by(bin => plan.spare(bin))
  left_over = rings.filter(bin => plan.spare(bin) > 0)
  proof permutation_distinct(rings, stock.filter(bin => bin.part is not :ball), bin => bin.number)
  prove if stock.all_distinct(bin => bin.number) { left_over.all_distinct(bin => bin.number) }
  prove are_split(stock, rings, balls)
  list = left_over.map(bin => Unpaired {
    bin,
    rings: plan.spare(bin),
    reason: reason_for(plan, bin, rings, balls, sizes),
    wanted: plentiful.map(ball => wanted_by(plan.recipe, bin, ball)),
  })

  prove every item in list {
    left_over.has(item.bin) and item.rings == left_in(plan.recipe, plan.lines, item.bin)
  }

  prove every item in list { was_found(plan, item.bin, rings, balls, item.reason) }
  prove every item in list {
    is_the_reason(plan.recipe, stock, plan.lines, item.bin, item.reason)
  } by {
    found_is_true(plan, stock, item.bin, rings, balls, item.reason)
  }

  prove every item in list {
    is_wanted(plan.recipe, stock, plan.lines, item.bin, item.wanted)
  }

  list
}

fn reason_for(plan: Plan, ring: Bin, rings: [Bin], balls: [Bin], sizes: BallSizes) -> Reason {
  proved require ring.part is not :ball and (every bin in rings { bin.part is not :ball })
  proved require (every bin in balls { bin.part is :ball }) and sizes.are_of(balls)
  claim was_found(plan, ring, rings, balls, result)

  var reason = Reason.nothing_fits
  for partner in rings {
    if partner.part == ring.part { continue }
    (outer, inner) = planner.track_sizes(ring, partner)
    if not sizes.any_fit(plan.recipe, outer, inner) { continue }
    if plan.spare(partner) > 0 {
      ball = balls.first_where(it => plan.recipe.accepts(fit.looseness(outer, inner, it.size)))
      return :short_of_balls(ball else panic("one of them fits"))
    }

    reason = :partners_used
  }

  reason
}

fn wanted_by(recipe: Recipe, ring: Bin, ball: Bin) -> Wanted {
  // A partner fits if, and only if, its size is in the range that's asked for.
  claim result.ball == ball and are_the_sizes(recipe, ring, result)

  least = ball.size * 2 + Millimeters.units(recipe.tightest.units)
  most = ball.size * 2 + Millimeters.units(recipe.loosest.units)
  if ring.part is :outer {
    Wanted { smallest: ring.size - most, largest: ring.size - least, ball }
  } else {
    Wanted { smallest: ring.size + least, largest: ring.size + most, ball }
  }
}
