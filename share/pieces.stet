// A number of each part, such as what a job took, scrapped or gave back.
import ./fit { BallCount, Part }

pub type Amount = Int where 0 <= it, "Enter a whole number, or 0."

pub data Pieces { outer: Amount = 0, inner: Amount = 0, ball: Amount = 0 }

pub fn in_bearings(bearings: Amount, balls_each: BallCount) -> Pieces {
  Pieces { outer: bearings, inner: bearings, ball: bearings * balls_each }
}

pub fn Pieces.of_part(self, part: Part) -> Amount {
  match part {
    :outer => @outer
    :inner => @inner
    :ball => @ball
  }
}

pub fn Pieces.is_empty(self) -> Bool { self == Pieces {} }

pub fn Pieces.plus(self, other: Pieces) -> Pieces {
  Pieces { outer: @outer + other.outer, inner: @inner + other.inner, ball: @ball + other.ball }
}

// Returns none if that's more of some part than there is.
pub fn Pieces.without(self, other: Pieces) -> Pieces? {
  Pieces {
    outer: try Amount.of(@outer - other.outer),
    inner: try Amount.of(@inner - other.inner),
    ball: try Amount.of(@ball - other.ball),
  }
}

expect in_bearings(5, 8).without(Pieces { outer: 2, inner: 1, ball: 11 })
  == Pieces { outer: 3, inner: 4, ball: 29 }

expect in_bearings(5, 8).without(Pieces { ball: 41 }) is none
