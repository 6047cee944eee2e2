// The rings that a plan leaves without a partner, and why.
import ../share/fit { Bin, Millimeters }
import ./planner { Plan }

pub type Reason =
  | short_of_balls(ball: Bin)  // A partner is spare too, but the balls that fit them run out.
  | partners_used              // The plan uses every ring that fits.
  | nothing_fits

// The sizes of partner that would fit, with balls that the plan leaves spare.
pub data Wanted { smallest: Millimeters, largest: Millimeters, ball: Bin }

pub data Unpaired { bin: Bin, rings: Int, reason: Reason, wanted: Wanted? }

// Gives the oldest first. `stock` is what the plan was made from.
pub fn unpaired(plan: Plan, stock: [Bin]) -> List<Unpaired> {
  rings = planner.oldest_first(stock.filter(bin => bin.part is not :ball))
  balls = stock.filter(bin => bin.part is :ball)
  plentiful =
    balls.filter(bin => plan.spare(bin) >= plan.recipe.balls).max_by(bin => plan.spare(bin))
  rings.filter(bin => plan.spare(bin) > 0).map(bin => Unpaired {
    bin,
    rings: plan.spare(bin),
    reason: reason_for(plan, bin, rings, balls),
    wanted: plentiful.map(ball => wanted_by(plan.recipe, bin, ball)),
  })
}

fn reason_for(plan: Plan, ring: Bin, rings: [Bin], balls: [Bin]) -> Reason {
  var reason = Reason.nothing_fits
  for partner in rings {
    if partner.part == ring.part { continue }
    (outer, inner) = if ring.part is :outer {
      (ring.size, partner.size)
    } else {
      (partner.size, ring.size)
    }

    ball = balls.first_where(it => plan.recipe.accepts(fit.looseness(outer, inner, it.size)))
      else continue
    if plan.spare(partner) > 0 { return :short_of_balls(ball) }
    reason = :partners_used
  }

  reason
}

fn wanted_by(recipe: fit.Recipe, ring: Bin, ball: Bin) -> Wanted {
  // A partner fits if, and only if, its size is in the range that's asked for.
  claim every size: fit.PartSize {
    (result.smallest <= size <= result.largest)
      == if ring.part is :outer {
        fit.is_in_range(recipe, ring.size, size, ball.size)
      } else {
        fit.is_in_range(recipe, size, ring.size, ball.size)
      }
  }

  least = ball.size * 2 + Millimeters.units(recipe.tightest.units)
  most = ball.size * 2 + Millimeters.units(recipe.loosest.units)
  if ring.part is :outer {
    Wanted { smallest: ring.size - most, largest: ring.size - least, ball }
  } else {
    Wanted { smallest: ring.size + least, largest: ring.size + most, ball }
  }
}
