// What the claims on leftover rings mean, and the lemma that their proof needs. None of this runs.
part of leftovers

// Whether the list has just the bins of rings that the lines don't empty, and is right about each.
pub spec fn tells_the_truth(recipe: Recipe, stock: [Bin], lines: [Line], list: [Unpaired]) -> Bool {
  (every bin in stock {
    if bin.part is not :ball and left_in(recipe, lines, bin) > 0 {
      any item in list { item.bin == bin }
    }
  })
    and (if stock.all_distinct(bin => bin.number) { list.all_distinct(item => item.bin.number) })
    and every item in list {
      stock.has(item.bin)
        and item.bin.part is not :ball
        and item.rings == left_in(recipe, lines, item.bin)
        and item.rings > 0
        and is_the_reason(recipe, stock, lines, item.bin, item.reason)
        and is_wanted(recipe, stock, lines, item.bin, item.wanted)
    }
}

spec fn left_in(recipe: Recipe, lines: [Line], bin: Bin) -> Int {
  bin.count - planner.drawn(recipe, lines, bin)
}

// The ring may be either the outer or the inner one.
spec fn fits(recipe: Recipe, ring: Bin, partner: Bin, ball: Bin) -> Bool {
  planner.is_good(recipe, Combination { outer: ring, inner: partner, ball })
    or planner.is_good(recipe, Combination { outer: partner, inner: ring, ball })
}

spec fn has_balls(recipe: Recipe, ring: Bin, partner: Bin, stock: [Bin]) -> Bool {
  any ball in stock { fits(recipe, ring, partner, ball) }
}

// Just one kind of reason is true of any ring.
spec fn is_the_reason(
  recipe: Recipe,
  stock: [Bin],
  lines: [Line],
  ring: Bin,
  reason: Reason,
) -> Bool {
  opaque
  match reason {
    :short_of_balls(ball) => stock.has(ball)
      and left_in(recipe, lines, ball) < recipe.balls
      and any partner in stock {
        left_in(recipe, lines, partner) > 0 and fits(recipe, ring, partner, ball)
      }
    :partners_used => (any partner in stock { has_balls(recipe, ring, partner, stock) })
      and every partner in stock {
        if has_balls(recipe, ring, partner, stock) { left_in(recipe, lines, partner) == 0 }
      }
    :nothing_fits => every partner in stock { not has_balls(recipe, ring, partner, stock) }
  }
}

// Sizes are suggested whenever a bin has balls left for a bearing. They're just those that fit with
// the bin that's named, which is such a bin.
spec fn is_wanted(recipe: Recipe, stock: [Bin], lines: [Line], ring: Bin, wanted: Wanted?) -> Bool {
  match wanted {
    some(sizes) => stock.has(sizes.ball)
      and sizes.ball.part is :ball
      and left_in(recipe, lines, sizes.ball) >= recipe.balls
      and are_the_sizes(recipe, ring, sizes)
    none => every bin in stock {
      bin.part is not :ball or left_in(recipe, lines, bin) < recipe.balls
    }
  }
}

spec fn are_the_sizes(recipe: Recipe, ring: Bin, wanted: Wanted) -> Bool {
  opaque
  every size: fit.PartSize {
    (wanted.smallest <= size <= wanted.largest)
      == if ring.part is :outer {
        fit.is_in_range(recipe, ring.size, size, wanted.ball.size)
      } else {
        fit.is_in_range(recipe, size, ring.size, wanted.ball.size)
      }
  }
}

// ## The steps of the proof

spec fn are_split(stock: [Bin], rings: [Bin], balls: [Bin]) -> Bool {
  every bin: Bin {
    rings.has(bin) == (stock.has(bin) and bin.part is not :ball)
      and balls.has(bin) == (stock.has(bin) and bin.part is :ball)
  }
}

// What the search for a reason has seen.
spec fn was_found(plan: Plan, ring: Bin, rings: [Bin], balls: [Bin], reason: Reason) -> Bool {
  opaque
  match reason {
    :short_of_balls(ball) => balls.has(ball) and any partner in rings {
      plan.spare(partner) > 0 and fits(plan.recipe, ring, partner, ball)
    }
    :partners_used => (any partner in rings { has_balls(plan.recipe, ring, partner, balls) })
      and every partner in rings {
        not (plan.spare(partner) > 0 and has_balls(plan.recipe, ring, partner, balls))
      }
    :nothing_fits => every partner in rings { not has_balls(plan.recipe, ring, partner, balls) }
  }
}

// The search never counts the balls. They must have run out, or the plan would have used them.
proof fn found_is_true(
  plan: Plan,
  stock: [Bin],
  ring: Bin,
  rings: [Bin],
  balls: [Bin],
  reason: Reason,
) {
  require planner.is_plan_for(plan.recipe, stock, plan.lines) and are_split(stock, rings, balls)
  require stock.has(ring) and plan.spare(ring) > 0 and was_found(plan, ring, rings, balls, reason)
  claim is_the_reason(plan.recipe, stock, plan.lines, ring, reason)
}
