// A number of each part, such as what a job took, scrapped or gave back.
import ./fit { BallCount, Part }

pub type Amount = Int where 0 <= it, "Enter a whole number, or 0."

pub data Pieces { outer: Amount = 0, inner: Amount = 0, ball: Amount = 0 }

pub fn in_bearings(bearings: Amount, balls_each: BallCount) -> Pieces {
  Pieces { outer: bearings, inner: bearings, ball: bearings * balls_each }
}

pub fn Pieces.of_part(self, part: Part) -> Amount {
  match part {
    :outer => @outer
    :inner => @inner
    :ball => @ball
  }
}

pub fn Pieces.is_empty(self) -> Bool { self == Pieces {} }

pub fn Pieces.plus(self, other: Pieces) -> Pieces {
  Pieces { outer: @outer + other.outer, inner: @inner + other.inner, ball: @ball + other.ball }
}
