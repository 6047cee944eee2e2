// What the claims on the advice mean, and the lemmas that their proof needs. None of this runs.
part of ball_advice

// Whether the advised balls are just enough for the promised bearings, and there's a way to make
// those from the rings that the planned lines leave over.
pub spec fn keeps_its_promise(
  recipe: Recipe,
  bins: [Bin],
  planned: [Line],
  advice: Advice,
) -> Bool {
  opaque
  advice.bearings > 0
    and advice.balls == advice.bearings * recipe.balls
    and any more: List<Line> { is_a_way(recipe, bins, planned, advice, more) }
}

spec fn is_a_way(
  recipe: Recipe,
  bins: [Bin],
  planned: [Line],
  advice: Advice,
  more: [Line],
) -> Bool {
  more.sum(line => Int(line.bearings)) == advice.bearings and every line in more {
    planner.is_good(recipe, line.bins)
      and line.bins.ball.size == advice.size
      and is_left(recipe, bins, planned, line.bins.outer)
      and is_left(recipe, bins, planned, line.bins.inner)
      and planner.drawn(recipe, more, line.bins.outer) <= line.bins.outer.count
      and planner.drawn(recipe, more, line.bins.inner) <= line.bins.inner.count
  }
}

// Whether `ring` is one of these bins, with just the rings that the lines leave in it.
spec fn is_left(recipe: Recipe, bins: [Bin], planned: [Line], ring: Bin) -> Bool {
  ring.part is not :ball and ring.count > 0 and any bin in bins {
    ring == Bin { ..bin, count: ring.count }
      and ring.count == bin.count - planner.drawn(recipe, planned, bin)
  }
}

// Whether no two leftover rings fit with balls of this size.
pub spec fn is_no_use(recipe: Recipe, bins: [Bin], planned: [Line], size: PartSize) -> Bool {
  opaque
  every outer in bins {
    every inner in bins {
      not (outer.part is :outer
        and inner.part is :inner
        and planner.drawn(recipe, planned, outer) < outer.count
        and planner.drawn(recipe, planned, inner) < inner.count
        and fit.is_in_range(recipe, outer.size, inner.size, size))
    }
  }
}

// ## The steps of the proof

spec fn are_rings_left(recipe: Recipe, bins: [Bin], planned: [Line], rings: [Bin]) -> Bool {
  (every ring in rings { is_left(recipe, bins, planned, ring) }) and every bin in bins {
    if bin.part is not :ball and planner.drawn(recipe, planned, bin) < bin.count {
      any ring in rings { ring.part == bin.part and ring.size == bin.size }
    }
  }
}

proof fn shows_promise(
  recipe: Recipe,
  bins: [Bin],
  planned: [Line],
  rings: [Bin],
  ball: Bin,
  more: List<Line>,
  advice: Advice,
) {
  require are_rings_left(recipe, bins, planned, rings) and ball.part is :ball
  require planner.is_plan_for(recipe, rings + [ball], more)
  require advice.size == ball.size and advice.balls == advice.bearings * recipe.balls
  require advice.bearings > 0 and advice.bearings == more.sum(line => Int(line.bearings))
  claim keeps_its_promise(recipe, bins, planned, advice)

  prove is_a_way(recipe, bins, planned, advice, more)
}

proof fn shows_no_use(
  recipe: Recipe,
  bins: [Bin],
  planned: [Line],
  rings: [Bin],
  ball: Bin,
  more: [Line],
) {
  require are_rings_left(recipe, bins, planned, rings) and ball.part is :ball
  require planner.is_plan_for(recipe, rings + [ball], more)
  require more.sum(line => Int(line.bearings)) == 0
    and (rings.is_empty() or ball.count >= recipe.balls)
  claim is_no_use(recipe, bins, planned, ball.size)

  prove every outer in rings {
    every inner in rings {
      planner.is_from(rings + [ball], fit.Combination { outer, inner, ball })
        and not planner.is_good(recipe, fit.Combination { outer, inner, ball })
    }
  }
}
