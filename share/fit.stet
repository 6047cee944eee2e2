// What makes a good bearing. The server and the page both measure by this.
import time

// Both count in tenths of a micron, so no sum is ever rounded.
pub type Millimeters = Decimal(4)
pub type Microns = Decimal(1)

// A form shows the message that follows each `where`.
pub type Limit = Microns where 0 <= it <= 9_999, "Enter a looseness from 0 to 9,999 µm."
pub type BallCount = Int where 1 <= it <= 999, "Enter a number of balls from 1 to 999."

// What the leader sets for a model. Both ends of the range are acceptable.
pub data Recipe { tightest: Limit, loosest: Limit, balls: BallCount }
  where tightest <= loosest, "The tightest fit can't be looser than the loosest."

pub table Part | title: Str   | noun: Str    | plural: Str   | code: Str {
  outer        | "Outer ring" | "outer ring" | "outer rings" | "OR"
  inner        | "Inner ring" | "inner ring" | "inner rings" | "IR"
  ball         | "Ball"       | "ball"       | "balls"       | "B"
}

// A ring's track diameter, or a ball's width.
pub type PartSize = Millimeters where 0 < it <= 9_999, "Enter a size above 0, up to 9,999 mm."

// A number of pieces that someone has counted, or of bearings that they've assembled.
pub type Quantity = Int where 1 <= it <= 10_000_000, "Enter a whole number from 1 to 10,000,000."

// Pieces of one part and one size. `since` is the day that the oldest of them was left over.
pub data Bin {
  key number: Int,
  part: Part,
  size: PartSize,
  count: Size,
  since: time.Date,
  place: Text = "",
}

// What's written on a bin, such as OR-12. No two bins have the same number.
pub fn bin_label(part: Part, number: Int) -> Text { "{part.code}-{number}" }

pub fn Bin.label(self) -> Text { bin_label(@part, @number) }

// The three bins that a bearing is made from.
pub data Combination { outer: Bin, inner: Bin, ball: Bin }

pub fn looseness(outer: Millimeters, inner: Millimeters, ball: Millimeters) -> Microns {
  Microns.units((outer - inner - ball * 2).units)
}

pub fn Combination.looseness(self) -> Microns { looseness(@outer.size, @inner.size, @ball.size) }

pub fn Recipe.accepts(self, gap: Microns) -> Bool { @tightest <= gap <= @loosest }

// How many bearings can be made from this many of each part.
pub fn Recipe.most_bearings(self, outers: Size, inners: Size, balls: Size) -> Size {
  min(min(outers, inners), balls / @balls)
}

// The brief's rule, written apart from the code above so that claims can check that code.
pub spec fn is_in_range(recipe: Recipe, outer: PartSize, inner: PartSize, ball: PartSize) -> Bool {
  gap = outer.units - inner.units - ball.units - ball.units
  recipe.tightest.units <= gap and gap <= recipe.loosest.units
}

expect looseness(42.012, 26.121, 7.9385) == 14
expect looseness(42, 26.002, 8) == -2
