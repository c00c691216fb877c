// A small piece of a chart round the position, with the new depth marked on it.
import ../rules/decisions { Decision }
import ../rules/position { Position }
import ../rules/rounding
import ../sea/plane { Point, at, point_of, sheet_height, sheet_width }
import ../sea/soundings
import ./lettering { Label }
import ./overprint { Overprint }
import ./sheet

const width = 200.0
const height = 130.0

// The extract is centered on the position, as far as the sheet's edges allow.
fn top_left(spot: Point) -> Point {
  at(
    (spot.x - width / 2.0).clamp(0.0, sheet_width - width),
    (spot.y - height / 2.0).clamp(0.0, sheet_height - height),
  )
}

fn is_within(spot: Point, corner: Point) -> Bool {
  corner.x <= spot.x <= corner.x + width and corner.y <= spot.y <= corner.y + height
}

// The new depth is written on the far side from the old, so that both can be read. It's turned from
// there as little as it takes to clear the issued figures.
fn label_spot(spot: Point, nearest: Point, corner: Point, issued: [Label]) -> Point {
  away = (spot.y - nearest.y).atan2(spot.x - nearest.x)
  places = [0.0, 0.8, -0.8, 1.6, -1.6, 2.4, -2.4].map(
    turn => at(
      (spot.x + (away + turn).cos() * 25.0).clamp(corner.x + 16.0, corner.x + width - 16.0),
      (spot.y + (away + turn).sin() * 25.0).clamp(corner.y + 16.0, corner.y + height - 16.0),
    )
  )

  places.first_where(place => issued.all(it => it.place.distance_to(place) > 27.0)) else places[0]
}

pub view Extract(decision: Decision, position: Position) {
  live chart = decision.chart
  live spot = point_of(position).on_sheet(@chart)
  live nearest = point_of(decision.charted.sounding.position).on_sheet(@chart)
  live corner = top_left(@spot)
  live lettered = overprint.on(@chart)
  live issued = @lettered.labels.filter(it => is_within(it.place, @corner))
  live label = label_spot(@spot, @nearest, @corner, @issued)
  live compared: Point? = if decision.charted.notice is some(number) {
    @issued.first_where(it => it.notice == number)?.place
  } else if decision.charted.is_from_contour() {
    none
  } else {
    @nearest
  }

  <svg
    class="extract"
    viewBox="{@corner.x} {@corner.y} {width} {height}"
    role="img"
    aria-label="Chart {@chart.number} near the position"
  >
    <sheet.Ground chart={@chart}/>
    for i, sounding in soundings.printed_on(@chart) key i {
      printed_at = point_of(sounding.position).on_sheet(@chart)
      if is_within(printed_at, @corner) {
        <sheet.Numerals figure={rounding.figure(sounding.depth, @chart.style)} spot={printed_at}/>
      }
    }
    <Overprint
      labels={@issued}
      struck_soundings={@lettered.struck_soundings.filter(it => is_within(it, @corner))}
    />
    if @compared is some(place) {
      <circle
        class="compared"
        cx={place.x}
        cy={place.y}
        r={if decision.charted.notice is none { 13 } else { 15 }}
      />
    }
    <g class="found">
      <path d="M{@spot.x} {@spot.y}L{@label.x} {@label.y}"/>
      <circle class="spot" cx={@spot.x} cy={@spot.y} r="2"/>
      <circle class="label" cx={@label.x} cy={@label.y} r="13.5"/>
      <sheet.Numerals figure={decision.figure} spot={@label}/>
    </g>
  </svg>
}
