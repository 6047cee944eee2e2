// Says whether any of some balls fit a pair of rings, without trying each bin. A large shelf has
// millions of pairs, and most have no balls that fit.
import ../share/fit { Bin, PartSize, Recipe, is_in_range, looseness }

pub type BallSizes { pub readonly sizes: List<PartSize> }
  claim every a in 0..@sizes.size {
    every b in a..@sizes.size { @sizes[a] <= @sizes[b] }
  }

pub fn BallSizes.new(balls: [Bin]) -> BallSizes {
  claim result.are_of(balls)

  BallSizes { sizes: balls.map(ball => ball.size).sorted() }
}

pub spec fn BallSizes.are_of(self, balls: [Bin]) -> Bool {
  (every ball in balls { @sizes.has(ball.size) }) and every size in @sizes {
    any ball in balls { ball.size == size }
  }
}

pub fn BallSizes.any_fit(self, recipe: Recipe, outer: PartSize, inner: PartSize) -> Bool {
  claim result == any size in @sizes { is_in_range(recipe, outer, inner, size) }

  too_small = @sizes.partition_point(size => looseness(outer, inner, size) > recipe.loosest)
  @sizes.get(too_small) is some(size) and looseness(outer, inner, size) >= recipe.tightest
}
