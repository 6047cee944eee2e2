import time
import ../../share/fit { Combination, PartSize }

fn bin_of(number: Int, part: Part, size: PartSize, count: Size) -> Bin {
  Bin { number, part, size, count, since: time.date(Moment.epoch()) }
}

test "bands are stacked in order of size, and lines that differ only in their balls are merged" {
  (large, small) = (bin_of(1, :outer, 42.01, 30), bin_of(2, :outer, 42, 4))
  inner = bin_of(3, :inner, 26, 20)
  (ball, other_ball) = (bin_of(4, :ball, 8, 999), bin_of(5, :ball, 8, 999))
  layout = lay_out(
    [large, small, inner, ball],
    [
      Line { bins: Combination { outer: large, inner, ball }, bearings: 10 },
      Line { bins: Combination { outer: large, inner, ball: other_ball }, bearings: 6 },
      Line { bins: Combination { outer: small, inner, ball }, bearings: 4 },
    ],
  )

  // The fuller side has 34 rings, so each is 10 high.
  expect layout.bars.map(bar => (bar.bin.number, bar.paired, bar.top))
    == [(2, 4, 0.0), (1, 16, 48.0), (3, 20, 0.0)]
  expect layout.bands.map(band => (band.bearings, band.outer_top, band.inner_top))
    == [(4, 0.0, 0.0), (16, 48.0, 40.0)]
  expect layout.height == 356.0
}
