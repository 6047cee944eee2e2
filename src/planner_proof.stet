// What the planner's claims mean, and the lemma that their proof needs. None of this runs.
part of planner

spec fn has_one_of_each(bins: Combination) -> Bool {
  bins.outer.part is :outer and bins.inner.part is :inner and bins.ball.part is :ball
}

spec fn is_good(recipe: Recipe, bins: Combination) -> Bool {
  has_one_of_each(bins) and is_in_range(recipe, bins.outer.size, bins.inner.size, bins.ball.size)
}

// How many pieces the lines take from one bin.
spec fn drawn(recipe: Recipe, lines: [Line], bin: Bin) -> Int {
  lines.sum(line => {
    if line.bins.outer == bin or line.bins.inner == bin {
      line.bearings
    } else if line.bins.ball == bin {
      line.bearings * recipe.balls
    } else {
      0
    }
  })
}

spec fn Plan.has_enough(self, bin: Bin) -> Bool {
  @spare(bin) >= (if bin.part is :ball { @recipe.balls } else { 1 })
}

spec fn Plan.can_make(self, bins: Combination) -> Bool {
  is_good(@recipe, bins)
    and @has_enough(bins.outer)
    and @has_enough(bins.inner)
    and @has_enough(bins.ball)
}

// Whether `other` is older than its like in `bins`, would fit in its place, and has enough to
// spare.
spec fn Plan.passes_over(self, bins: Combination, other: Bin) -> Bool {
  @has_enough(other) and match other.part {
    :outer =>
      other.since < bins.outer.since and is_good(@recipe, Combination { ..bins, outer: other })
    :inner =>
      other.since < bins.inner.since and is_good(@recipe, Combination { ..bins, inner: other })
    :ball => other.since < bins.ball.since and is_good(@recipe, Combination { ..bins, ball: other })
  }
}

spec fn Plan.is_fair_to(self, bin: Bin) -> Bool {
  every line in @lines { not @passes_over(line.bins, bin) }
}

// Whether every choice that comes before ring i, partner j and ball k can make no more.
spec fn Plan.has_tried(self, rings: [Bin], balls: [Bin], i: Int, j: Int, k: Int) -> Bool {
  every a in 0..rings.size {
    every b in 0..rings.size {
      every c in 0..balls.size {
        if a < i or (a == i and (b < j or (b == j and c < k))) {
          not @can_make(combine(rings[a], rings[b], balls[c]))
        }
      }
    }
  }
}

spec fn is_oldest_first(bins: [Bin]) -> Bool {
  every a in 0..bins.size {
    every b in a..bins.size { bins[a].since <= bins[b].since }
  }
}

// Putting an older bin in a combination gives a choice that has already been tried.
proof fn older_was_tried(plan: Plan, rings: [Bin], balls: [Bin], i: Int, j: Int, k: Int, bin: Bin) {
  require 0 <= i < rings.size and 0 <= j < rings.size and 0 <= k < balls.size
  require is_oldest_first(rings) and is_oldest_first(balls)
  require if bin.part is :ball { balls.has(bin) } else { rings.has(bin) }
  require plan.has_tried(rings, balls, i, j, k)

  spec bins = combine(rings[i], rings[j], balls[k])
  claim not (plan.can_make(bins) and plan.passes_over(bins, bin))
}
