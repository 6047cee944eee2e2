// Pairs the bins, oldest first.
//
// The oldest bin of rings, whether outer or inner, takes the oldest partner that fits, with the
// oldest balls that fit them both. It goes on to younger ones until it's empty or nothing fits, and
// then the next oldest has its turn.
import ../share/fit { Bin, Combination, Recipe, is_in_range }

pub data Line { bins: Combination, bearings: Size }

pub type Plan {
  pub readonly recipe: Recipe,
  pub readonly lines: List<Line> = [],
  left: Map<Bin, Size> = Map(),  // only the bins that have been drawn on
}
  // Every combination is within the acceptable range.
  claim every line in @lines { line.bearings > 0 and is_good(@recipe, line.bins) }
  // No bin gives more than it holds, since what's left is never negative.
  claim every bin: Bin {
    drawn(@recipe, @lines, bin) + (@left.get(bin) else bin.count) == bin.count
  }

// What the bin would hold once the whole plan was assembled.
pub fn Plan.spare(self, bin: Bin) -> Size { @left.get(bin) else bin.count }

pub fn Plan.bearings(self) -> Int { @lines.sum(line => Int(line.bearings)) }

pub fn make(recipe: Recipe, stock: [Bin]) -> Plan {
  claim result.recipe == recipe
  claim every bin in stock { drawn(recipe, result.lines, bin) <= bin.count }
  claim every line in result.lines {
    stock.has(line.bins.outer) and stock.has(line.bins.inner) and stock.has(line.bins.ball)
  }

  // Not one more bearing could be made from what's left over.
  claim every outer in stock {
    every inner in stock {
      every ball in stock { not result.can_make(Combination { outer, inner, ball }) }
    }
  }

  // No bin is used while an older one that would fit in its place has pieces to spare.
  claim every line in result.lines {
    every bin in stock { not result.passes_over(line.bins, bin) }
  }

  rings = oldest_first(stock.filter(bin => bin.part is not :ball))
  balls = oldest_first(stock.filter(bin => bin.part is :ball))
  var plan = Plan { recipe }
  for ring in rings {
    for partner in rings {
      if partner.part == ring.part or plan.spare(ring) == 0 or plan.spare(partner) == 0 { continue }
      for ball in balls { plan.add_most(combine(ring, partner, ball)) }
    }
  }

  plan
}

// Of two bins from the same day, the one that was counted first is older.
fn oldest_first(bins: [Bin]) -> List<Bin> { bins.sorted_by(bin => (bin.since, bin.number)) }

pub fn combine(ring: Bin, partner: Bin, ball: Bin) -> Combination {
  if ring.part is :outer {
    Combination { outer: ring, inner: partner, ball }
  } else {
    Combination { outer: partner, inner: ring, ball }
  }
}

// Plans as many bearings as these bins have left, if they fit.
fn Plan.add_most(edit self, bins: Combination) {
  proved require has_one_of_each(bins)

  if not @recipe.accepts(bins.looseness()) { return }
  (outers, inners, balls) = (@spare(bins.outer), @spare(bins.inner), @spare(bins.ball))
  bearings = @recipe.most_bearings(outers, inners, balls)
  if bearings == 0 { return }
  @left[bins.outer] = outers - bearings
  @left[bins.inner] = inners - bearings
  @left[bins.ball] = balls - bearings * @recipe.balls
  @lines.push(Line { bins, bearings })
}

// ## What the claims mean

spec fn has_one_of_each(bins: Combination) -> Bool {
  bins.outer.part is :outer and bins.inner.part is :inner and bins.ball.part is :ball
}

spec fn is_good(recipe: Recipe, bins: Combination) -> Bool {
  has_one_of_each(bins) and is_in_range(recipe, bins.outer.size, bins.inner.size, bins.ball.size)
}

// How many pieces the lines take from one bin.
spec fn drawn(recipe: Recipe, lines: [Line], bin: Bin) -> Int {
  lines.sum(line => {
    if line.bins.outer == bin or line.bins.inner == bin {
      line.bearings
    } else if line.bins.ball == bin {
      line.bearings * recipe.balls
    } else {
      0
    }
  })
}

spec fn Plan.has_enough(self, bin: Bin) -> Bool {
  @spare(bin) >= (if bin.part is :ball { @recipe.balls } else { 1 })
}

spec fn Plan.can_make(self, bins: Combination) -> Bool {
  is_good(@recipe, bins)
    and @has_enough(bins.outer)
    and @has_enough(bins.inner)
    and @has_enough(bins.ball)
}

// Whether `other` is older than its like in `bins`, would fit in its place, and has enough to
// spare.
spec fn Plan.passes_over(self, bins: Combination, other: Bin) -> Bool {
  @has_enough(other) and match other.part {
    :outer =>
      other.since < bins.outer.since and is_good(@recipe, Combination { ..bins, outer: other })
    :inner =>
      other.since < bins.inner.since and is_good(@recipe, Combination { ..bins, inner: other })
    :ball => other.since < bins.ball.since and is_good(@recipe, Combination { ..bins, ball: other })
  }
}
