// The tide table's curve for the day of the reading, with the height that was given.
import time
import ../rules/depth { Tide }
import ../sea/tide_table
import ../words/phrases

const day_width = 360.0
const datum_y = 90.0
const units_per_metre = 20.0

fn x_of(moment: Moment) -> F64 {
  F64(time.time_of_day(moment).ms_since_midnight()) / 86_400_000.0 * day_width
}

// A height that's far from the table's is held at the picture's edge.
fn y_of(height: F64) -> F64 {
  (datum_y - height * units_per_metre).clamp(0.0, datum_y + 8.0)
}

fn curve(midnight: Moment) -> Text {
  points = List.filled_by(73, third => {
    height = tide_table.height_at(midnight + 20m * third)
    "{F64(third) * day_width / 72.0} {y_of(height).to_fixed(1)}"
  })

  "M{points.join(" ")}"
}

pub view TideCurve(moment: Moment, given: Tide?) {
  live path = curve(time.date(moment).start_of_day())
  live x = x_of(moment)

  <svg
    class="tide-curve"
    viewBox="-28 -6 402 116"
    role="img"
    aria-label="The tide table for {phrases.date(time.date(moment))}"
  >
    <path class="water" d="{@path}V{datum_y}H0Z"/>
    <path class="surface" d={@path}/>
    for height in [0, 2, 4] {
      <path class="level" class.datum={height == 0} d="M0 {y_of(F64(height))}H{day_width}"/>
      <text class="height" x="-5" y={y_of(F64(height)) + 4.0}>"{height} m"</text>
    }
    for hour in 0..=24 by 6 {
      <text x={F64(hour) * day_width / 24.0} y={datum_y + 16.0}>"{hour.zero_pad(2)}:00"</text>
    }
    <path class="moment" d="M{@x} 0V{datum_y}"/>
    if given is some(tide) { <circle cx={@x} cy={y_of(F64(tide))} r="4.5"/> }
  </svg>
}
