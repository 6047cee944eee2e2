// What makes a good bearing. The server and the page both measure by this.

// Both count in tenths of a micron, so no sum is ever rounded.
pub type Millimeters = Decimal(4)
pub type Microns = Decimal(1)

// A form shows the message that follows each `where`.
pub type Limit = Microns where 0 <= it <= 9_999, "Enter a looseness from 0 to 9,999 µm."
pub type BallCount = Int where 1 <= it <= 999, "Enter a number of balls from 1 to 999."

// What the leader sets for a model. Both ends of the range are acceptable.
pub data Recipe { tightest: Limit, loosest: Limit, balls: BallCount }
  where tightest <= loosest, "The tightest fit can't be looser than the loosest."
