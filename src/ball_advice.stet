// Balls can be bought in any grade, so this finds the one that would rescue the most of the rings
// that a plan leaves over.
import ../share/fit { Bin, Millimeters, PartSize }
import ./planner { Plan }

pub data Advice { size: PartSize, balls: Int, bearings: Int }

// How far from the model's usual ball a grade may be, in microns.
const reach = 10

// `bins` is all of the model's, since an emptied bin of balls still shows what sizes it takes.
pub fn best_order(plan: Plan, bins: [Bin]) -> Advice? {
  known = bins.filter(bin => bin.part is :ball).sorted_by(bin => bin.size)
  usual = try known.get(known.size / 2)
  rings = bins
    .filter(bin => bin.part is not :ball and plan.spare(bin) > 0)
    .map(bin => Bin { ..bin, count: plan.spare(bin) })
  plenty = rings.sum(bin => Int(bin.count)) * plan.recipe.balls

  var best: Advice? = none
  for size in grades(known, usual.size) {
    trial = copy rings + [Bin { ..usual, size, count: plenty }]
    bearings = planner.make(plan.recipe, trial).bearings()
    if bearings > (best?.bearings else 0) {
      best = Advice { size, balls: bearings * plan.recipe.balls, bearings }
    }
  }

  best
}

// The sizes that the plant has stocked come first, and then the nearest, so that those win a tie.
fn grades(known: [Bin], usual: PartSize) -> Set<PartSize> {
  var sizes = Set.of(known.map(bin => bin.size))
  for microns in 1..=reach {
    for step in [-microns, microns] {
      if PartSize.of(usual + Millimeters.units(10 * step)) is some(size) { _ = sizes.add(size) }
    }
  }

  sizes
}
