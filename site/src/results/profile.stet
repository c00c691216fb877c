// The water over the shallow spot, seen from the side. On the left it's as the boat found it, and
// on the right it's as a ship would meet it, with the tide down at chart datum.
import ../rules/depth { Metres }
import ../rules/report { Feature, Report }

const width = 520.0
const height = 250.0
const middle = 270.0

// The band of the picture that depths are drawn in, which leaves room for a ship above it and a
// label below.
const top = 44.0
const bottom = 222.0

data Scale { highest: F64, deepest: F64 }

fn Scale.y(self, depth: Metres) -> F64 {
  y = top + (F64(depth) - @highest) / (@deepest - @highest) * (bottom - top)
  (y * 10.0).round() / 10.0
}

// The sides of each feature, as half its width at its top and at the seabed.
table half_widths(feature: Feature) -> (F64, F64) {
  :shoal                 => (70.0, 190.0)
  :rock                  => (50.0, 105.0)
  :wreck or :obstruction => (55.0, 70.0)
}

fn outline(feature: Feature, y: F64) -> Text {
  (crest, foot) = half_widths(feature)
  slope = (foot - crest) * 0.6
  "M{middle - foot} {height}Q{middle - crest - slope * 0.5} {y} {middle - crest} {y}"
    + "H{middle + crest}Q{middle + crest + slope * 0.5} {y} {middle + foot} {height}Z"
}

// `deepest` is the greatest depth that has to fit, so the scale can stay put as the reading moves.
pub view Profile(report: Report, deepest: Metres) {
  live tide = depth.tide_in_metres(report.tide)
  live scale = Scale {
    highest: min(F64(-@tide), 0.0),
    deepest: F64(max(deepest, report.ships.needed())),
  }

  live surface = @scale.y(-@tide)
  live datum = @scale.y(0)
  live found = @scale.y(report.depth())
  live needed = @scale.y(report.ships.needed())

  <svg
    class="profile"
    class.touches={report.endangers_ships()}
    viewBox="0 0 {width} {height}"
    role="img"
    aria-label="The shallow spot from the side, as the sum below gives it"
  >
    <path class="tide" d="M0 {@surface}H{middle}V{height}H0Z"/>
    <path class="water" d="M0 {max(@datum, @surface)}H{middle}V{@datum}H{width}V{height}H0Z"/>
    <path class="doubt" d={outline(report.feature, @scale.y(report.least_depth()))}/>
    <path class="ground" d={outline(report.feature, @found)}/>
    <path class="ground" d="M-2 {height - 8.0}H{width + 2.0}v10H-2Z"/>

    <path class="datum" d="M0 {@datum}H{width}"/>
    // The higher of the two levels is labeled from above, and the lower from below.
    <text x="8" y={@datum + if report.tide < 0 { -6.0 } else { 14.0 }}>
      "Chart datum"
    </text>
    <text x="8" y={@surface + if report.tide < 0 { 14.0 } else { -6.0 }}>
      "Tide at the time"
    </text>

    <path class="reading" d="M{middle - 36.0} {@surface}V{@found}m-5 0h10"/>
    <path
      class="hull"
      transform="translate({middle - 36.0} {@surface})"
      d="M-24 -7h50l-9 11h-38ZM-12 -7v-9h16l4 9Z"
    />

    <Ship waterline={@datum} keel={@scale.y(report.ships.draught)}/>
    <path class="needed" d="M{middle} {@needed}H{width}"/>
    <text class="needed" x={width - 8.0} y={@needed + 14.0}>
      "{report.ships.label} need this much"
    </text>
  </svg>
}

view Ship(waterline: F64, keel: F64) {
  <g transform="translate(372 {waterline})">
    <path class="hull" d="M0 -14H134V0H8ZM84 -14v-11h10v-9h22v9h8v11Z"/>
    <path class="underwater" d="M8 0H134L124 {keel - waterline}H22Z"/>
  </g>
}
