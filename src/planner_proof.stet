// What the planner's claims mean, and the lemmas that their proof needs. None of this runs.
part of planner

spec fn has_one_of_each(bins: Combination) -> Bool {
  bins.outer.part is :outer and bins.inner.part is :inner and bins.ball.part is :ball
}

pub spec fn is_good(recipe: Recipe, bins: Combination) -> Bool {
  has_one_of_each(bins) and is_in_range(recipe, bins.outer.size, bins.inner.size, bins.ball.size)
}

// How many pieces the lines take from one bin.
pub spec fn drawn(recipe: Recipe, lines: [Line], bin: Bin) -> Int {
  lines.sum(line => {
    if line.bins.outer == bin or line.bins.inner == bin {
      line.bearings
    } else if line.bins.ball == bin {
      line.bearings * recipe.balls
    } else {
      0
    }
  })
}

spec fn Plan.has_enough(self, bin: Bin) -> Bool {
  @spare(bin) >= (if bin.part is :ball { @recipe.balls } else { 1 })
}

spec fn Plan.can_make(self, bins: Combination) -> Bool {
  is_good(@recipe, bins)
    and @has_enough(bins.outer)
    and @has_enough(bins.inner)
    and @has_enough(bins.ball)
}

// Whether `other` is older than its like in `bins`, would fit in its place, and has enough to
// spare.
spec fn Plan.passes_over(self, bins: Combination, other: Bin) -> Bool {
  @has_enough(other) and match other.part {
    :outer =>
      other.since < bins.outer.since and is_good(@recipe, Combination { ..bins, outer: other })
    :inner =>
      other.since < bins.inner.since and is_good(@recipe, Combination { ..bins, inner: other })
    :ball => other.since < bins.ball.since and is_good(@recipe, Combination { ..bins, ball: other })
  }
}

spec fn Plan.is_fair_to(self, bin: Bin) -> Bool {
  every line in @lines { not @passes_over(line.bins, bin) }
}

// Of two bins from one day, the one that was counted first is older.
spec fn is_older(a: Bin, b: Bin) -> Bool {
  a.since < b.since or (a.since == b.since and a.number < b.number)
}

// Whether `a` has the better right to any bin that it shares with `b`. The oldest ring decides,
// then its partner, and then the balls.
spec fn goes_before(a: Combination, b: Combination) -> Bool {
  (is_older(a.outer, b.outer) and is_older(a.outer, b.inner))
    or (is_older(a.inner, b.outer) and is_older(a.inner, b.inner))
    or (a.outer == b.outer and is_older(a.inner, b.inner))
    or (a.inner == b.inner and is_older(a.outer, b.outer))
    or (a.outer == b.outer and a.inner == b.inner and is_older(a.ball, b.ball))
}

// Whether these bins would make a good bearing from what the lines leave in them.
spec fn could_follow(recipe: Recipe, lines: [Line], bins: Combination) -> Bool {
  is_good(recipe, bins)
    and drawn(recipe, lines, bins.outer) + 1 <= bins.outer.count
    and drawn(recipe, lines, bins.inner) + 1 <= bins.inner.count
    and drawn(recipe, lines, bins.ball) + recipe.balls <= bins.ball.count
}

pub spec fn is_from(stock: [Bin], bins: Combination) -> Bool {
  stock.has(bins.outer) and stock.has(bins.inner) and stock.has(bins.ball)
}

spec fn is_next(recipe: Recipe, stock: [Bin], earlier: [Line], bins: Combination) -> Bool {
  opaque
  every other: Combination {
    not (is_from(stock, other)
      and goes_before(other, bins)
      and could_follow(recipe, earlier, other))
  }
}

spec fn is_in_order(recipe: Recipe, stock: [Bin], lines: [Line]) -> Bool {
  opaque
  every n, line in lines { is_next(recipe, stock, lines[..n], line.bins) }
}

// Whether these lines are the oldest-first plan for the stock. This needs only what a page is sent.
pub spec fn is_plan_for(recipe: Recipe, stock: [Bin], lines: [Line]) -> Bool {
  (every line in lines {
    line.bearings > 0 and is_good(recipe, line.bins) and is_from(stock, line.bins)
  })
    and (every bin in stock { drawn(recipe, lines, bin) <= bin.count })
    and is_in_order(recipe, stock, lines)
    and (every n, line in lines { not could_follow(recipe, lines[..n + 1], line.bins) })
    and every bins: Combination {
      not (is_from(stock, bins) and could_follow(recipe, lines, bins))
    }
}

spec fn adds_line(earlier: [Line], lines: [Line], bins: Combination) -> Bool {
  lines.size == earlier.size + 1
    and lines[..earlier.size] == earlier
    and lines[earlier.size].bins == bins
}

// Whether every choice that comes before ring i, partner j and ball k can make no more.
spec fn Plan.has_tried(self, rings: [Bin], balls: [Bin], i: Int, j: Int, k: Int) -> Bool {
  every a in 0..rings.size {
    every b in 0..rings.size {
      every c in 0..balls.size {
        if a < i or (a == i and (b < j or (b == j and c < k))) {
          not @can_make(combine(rings[a], rings[b], balls[c]))
        }
      }
    }
  }
}

// Whether `usable` has the size of each bin of balls that still has enough for a bearing.
spec fn Plan.can_only_use(self, usable: BallSizes, balls: [Bin]) -> Bool {
  every ball in balls { @spare(ball) < @recipe.balls or usable.sizes.has(ball.size) }
}

// A pair is the same whichever of its rings comes first.
proof fn older_had_their_turn(plan: Plan, rings: [Bin], balls: [Bin], i: Int) {
  require 0 <= i < rings.size and plan.has_tried(rings, balls, i, 0, 0)
  require every ring in rings { ring.part is not :ball }
  claim plan.has_tried(rings, balls, i, i + 1, 0)

  prove every b in 0..i {
    every c in 0..balls.size { not plan.can_make(combine(rings[b], rings[i], balls[c])) }
  }
}

spec fn is_oldest_first(bins: [Bin]) -> Bool {
  every a in 0..bins.size {
    every b in a..bins.size { not is_older(bins[b], bins[a]) }
  }
}

// Every combination with a better right than this one has already been tried.
proof fn better_were_tried(
  plan: Plan,
  stock: [Bin],
  rings: [Bin],
  balls: [Bin],
  i: Int,
  j: Int,
  k: Int,
) {
  require 0 <= i < rings.size and 0 <= j < rings.size and 0 <= k < balls.size
  require is_oldest_first(rings) and is_oldest_first(balls)
  require every bin in stock {
    if bin.part is :ball { balls.has(bin) } else { rings.has(bin) }
  }

  require plan.has_tried(rings, balls, i, j, k)

  spec bins = combine(rings[i], rings[j], balls[k])
  claim if plan.can_make(bins) { is_next(plan.recipe, stock, plan.lines, bins) }
}

proof fn stays_in_order(
  recipe: Recipe,
  stock: [Bin],
  earlier: [Line],
  lines: [Line],
  bins: Combination,
) {
  require is_in_order(recipe, stock, earlier)
  require lines == earlier
    or (is_next(recipe, stock, earlier, bins) and adds_line(earlier, lines, bins))
  claim is_in_order(recipe, stock, lines)
}

// Putting an older bin in a line gives a combination with a better right. If that bin has pieces to
// spare at the end, then that combination could have been made in the line's place.
proof fn order_is_fair(plan: Plan, stock: [Bin], bin: Bin) {
  require stock.has(bin) and every line in plan.lines { is_from(stock, line.bins) }
  require is_in_order(plan.recipe, stock, plan.lines)
  claim plan.is_fair_to(bin)
}
