// A drawing of which outer rings go with which inner ones.
import ../../share/fit { Bin }
import ../../share/wording { mm }
import ../../src/plans { Line }
import ./pairing_layout { Band, Bar, lay_out }

const width = 460.0
const label_width = 118.0
const bar_width = 14.0

pub view PairingMap(stock: List<Bin>, lines: List<Line>) {
  live layout = lay_out(stock, lines)

  <svg
    class="pairing-map"
    viewBox="0 -1 {width} {@layout.height}"
    role="img"
    aria-label="The plan, drawn as bands from outer rings to inner rings"
  >
    <linearGradient id="band-colors" gradientUnits="userSpaceOnUse" x1="30%" x2="70%">
      <stop offset="0" stop-color="var(--outer)"/>
      <stop offset="1" stop-color="var(--inner)"/>
    </linearGradient>
    for band in @layout.bands key "{band.outer.number} {band.inner.number}" {
      <BandShape band={band} scale={@layout.scale}/>
    }
    for bar in @layout.bars key bar.bin.number { <BarShape bar={bar} scale={@layout.scale}/> }
  </svg>
}

view BandShape(band: Band, scale: F64) {
  (left, middle, right) = (label_width + bar_width, width / 2.0, width - label_width - bar_width)
  thickness = F64(band.bearings) * scale
  (from, to) = (band.outer_top, band.inner_top)
  (from_end, to_end) = (from + thickness, to + thickness)

  <path
    class="band"
    fill="url(#band-colors)"
    d="M{left} {from} C{middle} {from} {middle} {to} {right} {to} V{to_end} C{middle} {to_end} {middle} {from_end} {left} {from_end} Z"
  >
    <title>"{band.outer.label()} with {band.inner.label()}: {band.bearings.with_commas()}"</title>
  </path>
}

view BarShape(bar: Bar, scale: F64) {
  Bar { bin, paired, top } = bar
  (x, label_x) = if bin.part is :outer {
    (label_width, label_width - 8.0)
  } else {
    (width - label_width - bar_width, width - label_width + 8.0)
  }

  <g class="part-{bin.part.name}">
    <rect class="whole" x={x} y={top} width={bar_width} height={F64(bin.count) * scale}/>
    <rect class="paired" x={x} y={top} width={bar_width} height={F64(paired) * scale}/>
    <text class="name" x={label_x} y={top + 11.0}>"{bin.label()} · {mm(bin.size)}"</text>
    <text class="tally" x={label_x} y={top + 26.0}>
      "{paired.with_commas()} of {bin.count.with_commas()} paired"
    </text>
  </g>
}
