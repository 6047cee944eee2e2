// Pairs the bins, oldest first.
//
// The oldest bin of rings, whether outer or inner, takes the oldest partner that fits, with the
// oldest balls that fit them both. It goes on to younger ones until it's empty or nothing fits, and
// then the next oldest has its turn.
part planner_proof

import ../share/fit { Bin, Combination, PartSize, Recipe, is_in_range }
import ./ball_sizes { BallSizes }

pub data Line { bins: Combination, bearings: Size }

pub type Plan {
  pub readonly recipe: Recipe,
  pub readonly lines: List<Line> = [],
  left: Map<Bin, Size> = Map(),  // only the bins that have been drawn on
}
  // Every combination is within the acceptable range.
  claim every line in @lines { line.bearings > 0 and is_good(@recipe, line.bins) }
  // No bin gives more than it holds, since what's left is never negative.
  claim every bin: Bin {
    drawn(@recipe, @lines, bin) + (@left.get(bin) else bin.count) == bin.count
  }
  // Each line takes all that its three bins could still give.
  claim every n, line in @lines { not could_follow(@recipe, @lines[..n + 1], line.bins) }

// What the bin would hold once the whole plan was assembled.
pub fn Plan.spare(self, bin: Bin) -> Size { @left.get(bin) else bin.count }

pub fn Plan.bearings(self) -> Int { @lines.sum(line => Int(line.bearings)) }

pub fn make(recipe: Recipe, stock: [Bin]) -> Plan {
  claim result.recipe == recipe
  claim every bin in stock { drawn(recipe, result.lines, bin) <= bin.count }
  claim every line in result.lines {
    stock.has(line.bins.outer) and stock.has(line.bins.inner) and stock.has(line.bins.ball)
  }

  // Not one more bearing could be made from what's left over.
  claim every outer in stock {
    every inner in stock {
      every ball in stock { not result.can_make(Combination { outer, inner, ball }) }
    }
  }

  // No line takes anything while a combination with a better right could still be made.
  claim is_in_order(recipe, stock, result.lines)
  claim is_plan_for(recipe, stock, result.lines)

  rings = oldest_first(stock.filter(bin => bin.part is not :ball))
  balls = oldest_first(stock.filter(bin => bin.part is :ball))
  var plan = Plan { recipe }
  var usable = plan.usable(balls)
  for i, ring in rings {
    invariant plan.has_tried(rings, balls, i, 0, 0)
    invariant is_in_order(recipe, stock, plan.lines) and plan.can_only_use(usable, balls)

    proof older_had_their_turn(plan, rings, balls, i)

    // The older rings have had their turn.
    for j in i + 1..rings.size {
      invariant plan.has_tried(rings, balls, i, j, 0)
      invariant is_in_order(recipe, stock, plan.lines) and plan.can_only_use(usable, balls)

      partner = rings[j]
      if partner.part == ring.part { continue }
      (outer, inner) = track_sizes(ring, partner)
      if not usable.any_fit(recipe, outer, inner) { continue }
      if plan.spare(ring) == 0 { break }
      if plan.spare(partner) == 0 { continue }
      for k, ball in balls {
        invariant plan.has_tried(rings, balls, i, j, k)
        invariant is_in_order(recipe, stock, plan.lines)

        bins = combine(ring, partner, ball)
        proof better_were_tried(plan, stock, rings, balls, i, j, k)
        spec earlier = plan.lines
        plan.add_most(bins)
        proof stays_in_order(recipe, stock, earlier, plan.lines, bins)
      }

      usable = plan.usable(balls)
    }
  }

  prove every bins: Combination { not (is_from(stock, bins) and plan.can_make(bins)) }
  plan
}

// No bin is used while an older one that would fit in its place has pieces to spare.
pub proof fn every_plan_is_fair(recipe: Recipe, stock: [Bin]) {
  spec plan = make(recipe, stock)
  claim every bin in stock { plan.is_fair_to(bin) }

  prove every bin in stock { plan.is_fair_to(bin) } by { order_is_fair(plan, stock, bin) }
}

// Of two bins from the same day, the one that was counted first is older.
pub fn oldest_first(bins: [Bin]) -> List<Bin> {
  claim is_oldest_first(result) and is_permutation(result, bins)

  bins.sorted_by(bin => (bin.since, bin.number))
}

fn combine(ring: Bin, partner: Bin, ball: Bin) -> Combination {
  if ring.part is :outer {
    Combination { outer: ring, inner: partner, ball }
  } else {
    Combination { outer: partner, inner: ring, ball }
  }
}

// Gives the outer ring's size, and then the inner one's.
pub fn track_sizes(ring: Bin, partner: Bin) -> (PartSize, PartSize) {
  if ring.part is :outer { (ring.size, partner.size) } else { (partner.size, ring.size) }
}

// The sizes of the balls that still have enough for a bearing.
fn Plan.usable(self, balls: [Bin]) -> BallSizes {
  claim @can_only_use(result, balls)

  BallSizes(balls.filter(ball => @spare(ball) >= @recipe.balls))
}

// Plans as many bearings as these bins have left, if they fit.
fn Plan.add_most(edit self, bins: Combination) {
  proved require has_one_of_each(bins)
  claim @recipe == old @recipe and not @can_make(bins)
  claim every other: Combination {
    if @can_make(other) { (old self).can_make(other) }
  }

  claim every line in @lines { line.bins == bins or (old @lines).has(line) }
  claim @lines == old @lines or ((old self).can_make(bins) and adds_line(old @lines, @lines, bins))

  if not @recipe.accepts(bins.looseness()) { return }
  (outers, inners, balls) = (@spare(bins.outer), @spare(bins.inner), @spare(bins.ball))
  bearings = @recipe.most_bearings(outers, inners, balls)
  if bearings == 0 { return }
  @left[bins.outer] = outers - bearings
  @left[bins.inner] = inners - bearings
  @left[bins.ball] = balls - bearings * @recipe.balls
  @lines.push(Line { bins, bearings })
}
