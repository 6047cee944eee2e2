// What a finish gives back. The server puts this in the bins, and the page shows it beforehand.
import calls
import ./fit { BallCount, Part, Quantity }
import ./pieces { Amount, Pieces }

// Returns what's left of the pieces for the bearings that were `taken`. If the good bearings and
// the scrap come to more, this fails at the first of the form's fields that's too large.
pub fn what_goes_back(
  taken: Quantity,
  balls_each: BallCount,
  good: Amount,
  scrap: Pieces,
) -> Pieces {
  // Without these, small edits elsewhere lose two proofs of State.rules for a finish.
  claim succeeds
    == (good + scrap.outer <= taken
      and good + scrap.inner <= taken
      and scrap.ball <= (taken - good) * balls_each)
  claim if succeeds {
    result.outer == taken - good - scrap.outer
      and result.inner == taken - good - scrap.inner
      and result.ball == (taken - good) * balls_each - scrap.ball
  }

  unmade = Amount.of(taken - good) else fail calls.invalid(
    "This job took the pieces for only {taken.with_noun("bearing", "bearings")}.",
    field: "good",
  )

  left = pieces.in_bearings(unmade, balls_each)
  Pieces {
    outer: less_scrap(:outer, left.outer, scrap.outer),
    inner: less_scrap(:inner, left.inner, scrap.inner),
    ball: less_scrap(:ball, left.ball, scrap.ball),
  }
}

fn less_scrap(part: Part, left: Amount, scrapped: Amount) -> Amount {
  Amount.of(left - scrapped) else fail calls.invalid(
    "The good bearings leave only {left.with_noun(part.noun, part.plural)}.",
    field: "scrap.{part.name}",
  )
}

expect what_goes_back(20, 8, 15, Pieces { outer: 2, inner: 1, ball: 11 })
  == Pieces { outer: 3, inner: 4, ball: 29 }

expect what_goes_back(20, 8, 15, Pieces { ball: 41 }) fails e and e.field == "scrap.ball"
