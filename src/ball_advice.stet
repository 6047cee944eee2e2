// Balls can be bought in any grade, so this finds the one that would rescue the most of the rings
// that a plan leaves over.
part ball_advice_proof

import ../share/fit { Bin, Millimeters, PartSize, Recipe }
import ./planner { Line, Plan }

pub data Advice { size: PartSize, balls: Int, bearings: Int }

// How far from the model's usual ball a grade may be, in microns.
const reach = 10

// `bins` is all of the model's, since an emptied bin of balls still shows what sizes it takes.
// `drawn_on` has the numbers of those that any job or batch has drawn on.
pub fn best_order(plan: Plan, bins: [Bin], drawn_on: Set<Int>) -> Advice? {
  // Nobody orders balls for bearings that can't be made.
  claim if result is some(advice) { keeps_its_promise(plan.recipe, bins, plan.lines, advice) }

  // With no advice, more balls of any size that was ever stocked would rescue nothing.
  claim if result is none {
    every ball in bins {
      ball.part is not :ball or is_no_use(plan.recipe, bins, plan.lines, ball.size)
    }
  }

  known = bins.filter(bin => bin.part is :ball).sorted_by(bin => bin.size)
  usual = try middle_bin(known, drawn_on)
  rings = rings_left(plan, bins)
  plenty = rings.sum(bin => Int(bin.count)) * plan.recipe.balls
  prove rings.is_empty() or plenty >= plan.recipe.balls

  var best: Advice? = none
  sizes = grades(known, usual.size)
  prove every bin in bins { bin.part is not :ball or known.has(bin) }
  prove every bin in bins { bin.part is not :ball or sizes.has(bin.size) }
  for size in sizes {
    invariant if best is some(advice) {
      advice.bearings > 0 and keeps_its_promise(plan.recipe, bins, plan.lines, advice)
    }

    invariant best is not none or every tried in sizes {
      _rest.has(tried) or is_no_use(plan.recipe, bins, plan.lines, tried)
    }

    ball = Bin { ..usual, size, count: plenty }
    trial = planner.make(plan.recipe, copy rings + [copy ball])
    bearings = trial.bearings()
    proof if bearings == 0 {
      shows_no_use(plan.recipe, bins, plan.lines, rings, ball, trial.lines)
    }

    if bearings > (best?.bearings else 0) {
      advice = Advice { size, balls: bearings * plan.recipe.balls, bearings }
      proof shows_promise(plan.recipe, bins, plan.lines, rings, ball, trial.lines, advice)
      best = advice
    }
  }

  prove best is not none or every size in sizes { is_no_use(plan.recipe, bins, plan.lines, size) }
  best
}

// `balls` is in order of size. An empty bin that nothing has drawn on may have been mistyped.
fn middle_bin(balls: [Bin], drawn_on: Set<Int>) -> Bin? {
  real = balls.filter(bin => bin.count > 0 or drawn_on.has(bin.number))
  if real.is_empty() { balls.get(balls.size / 2) } else { real.get(real.size / 2) }
}

// The bins of rings as they'd be once the plan was assembled, apart from the empty ones.
fn rings_left(plan: Plan, bins: [Bin]) -> List<Bin> {
  claim are_rings_left(plan.recipe, bins, plan.lines, result)

  bins
    .filter(bin => bin.part is not :ball and plan.spare(bin) > 0)
    .map(bin => Bin { ..bin, count: plan.spare(bin) })
}

// The sizes that the plant has stocked come first, and then the nearest, so that those win a tie.
fn grades(known: [Bin], usual: PartSize) -> Set<PartSize> {
  claim every bin in known { result.has(bin.size) }

  nearest_first = known.sorted_by(bin => (bin.size - usual).units.abs())
  var sizes = Set.of(nearest_first.map(bin => bin.size))
  for microns in 1..=reach {
    for step in [-microns, microns] {
      if PartSize.of(usual + Millimeters.units(10 * step)) is some(size) { _ = sizes.add(size) }
    }
  }

  sizes
}
