// Where things go in the drawing of a plan. Outer rings go down one side and inner rings down the
// other, each in order of size, so that the bands between them seldom cross.
import ../../share/fit { Bin, Part }
import ../../src/plans { Line }

// One bin. Its paired rings are at the top.
pub data Bar { bin: Bin, paired: Int, top: F64 }

// All the bearings from one pair of bins, whichever balls they take.
pub data Band { outer: Bin, inner: Bin, bearings: Int, outer_top: F64 = 0.0, inner_top: F64 = 0.0 }

// `scale` is the height of one ring.
pub data Layout { bars: List<Bar>, bands: List<Band>, scale: F64, height: F64 }

const bars_height = 340.0  // the bars of the fuller side, without their gaps
const label_height = 30.0
const gap = 8.0

pub fn lay_out(stock: [Bin], lines: [Line]) -> Layout {
  scale = bars_height / F64(max(1, max(rings_in(stock, :outer), rings_in(stock, :inner))))
  var bands = merged(lines), bars = List<Bar>(), height = 0.0
  for part in [Part.outer, :inner] {
    var top = 0.0
    for bin in stock.filter(it => it.part == part).sorted_by(order) {
      paired = attach(edit bands, bin, top, scale)
      bars.push(Bar { bin, paired, top })
      top += max(F64(bin.count) * scale, label_height) + gap
    }

    height = max(height, top)
  }

  Layout { bars, bands, scale, height }
}

fn rings_in(stock: [Bin], part: Part) -> Int {
  stock.filter(bin => bin.part == part).sum(bin => Int(bin.count))
}

fn order(bin: Bin) -> (Int, Int) { (bin.size.units, bin.number) }

fn merged(lines: [Line]) -> List<Band> {
  var bands = Map<(Int, Int), Band>()
  for line in lines {
    (outer, inner) = (line.bins.outer, line.bins.inner)
    edit band =
      bands.get_or_insert((outer.number, inner.number), Band { outer, inner, bearings: 0 })
    band.bearings += line.bearings
  }

  bands.values().sorted_by(band => (order(band.outer), order(band.inner)))
}

// Stacks a bin's bands from `top` down, and returns how many of its rings they carry.
fn attach(edit bands: List<Band>, bin: Bin, top: F64, scale: F64) -> Int {
  var paired = 0
  for edit band in bands {
    if band.outer.number == bin.number {
      band.outer_top = top + F64(paired) * scale
    } else if band.inner.number == bin.number {
      band.inner_top = top + F64(paired) * scale
    } else {
      continue
    }

    paired += band.bearings
  }

  paired
}
