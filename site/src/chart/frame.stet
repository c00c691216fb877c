// What surrounds and overlays a chart: its graduated border, its compass rose, and the limits of
// the charts at larger scales.
import ../rules/charts { Chart, limits }
import ../rules/position { Minutes, Position }
import ../sea/plane { Point, at, point_of, sheet_height, sheet_width }

// The paper that's left round the sheet.
pub const margin = 24.0

fn spot(chart: Chart, north: Minutes, west: Minutes) -> Point {
  point_of(Position { north, west }).on_sheet(chart)
}

// The minutes of latitude between two lines of the grid. Those of longitude are twice as many.
table grid_step(chart: Chart) -> Int {
  :sea                  => 5
  :approaches or :isles => 2
  :channel or :harbour  => 1
}

fn grid_lines(from: Minutes, to: Minutes, step: Int) -> List<Minutes> {
  List
    .filled_by(60, minute => minute)
    .filter(minute => minute % step == 0)
    .filter_map(minute => Minutes.of(Minutes.units(minute * 100)))
    .filter(minute => from < minute < to)
}

pub view Border(chart: Chart) {
  live edges = limits(chart)
  live outside =
    "M{-margin} {-margin}h{sheet_width + margin * 2.0}v{sheet_height + margin * 2.0}H{-margin}Z"

  <path class="paper" d="{@outside}M0 0H{sheet_width}V{sheet_height}H0Z"/>
  <rect class="neatline" x="-2" y="-2" width={sheet_width + 4.0} height={sheet_height + 4.0}/>
  <rect class="graduation" x="-2" y="-2" width={sheet_width + 4.0} height={sheet_height + 4.0}/>
  for north in grid_lines(@edges.south, @edges.north, grid_step(chart)) {
    y = spot(chart, north, @edges.west).y
    <path class="grid" d="M0 {y}H{sheet_width}"/>
    <text class="degrees" transform="translate(-9 {y}) rotate(-90)">
      "60°{(north.units / 100).zero_pad(2)}′N"
    </text>
  }
  for west in grid_lines(@edges.east, @edges.west, grid_step(chart) * 2) {
    x = spot(chart, @edges.north, west).x
    <path class="grid" d="M{x} 0V{sheet_height}"/>
    <text class="degrees" x={x} y="-9">"21°{(west.units / 100).zero_pad(2)}′W"</text>
  }
  <text class="imprint" y={sheet_height + 17.0}>
    "{chart.title} · {chart.scale_text()} · {chart.style.label} · Surveyed {chart.survey_year}"
  </text>
  <text class="imprint right" x={sheet_width} y={sheet_height + 17.0}>
    "Made up. Not for navigation."
  </text>
}

pub view LargerCharts(chart: Chart) {
  for other in Chart.all if other.scale < chart.scale {
    edges = limits(other)
    from = spot(chart, edges.north, edges.west)
    to = spot(chart, edges.south, edges.east)
    <g class="larger-chart">
      <rect x={from.x} y={from.y} width={to.x - from.x} height={to.y - from.y}/>
      <text x={max(from.x, 0.0) + 4.0} y={max(from.y, 0.0) + 12.0}>"{other.number}"</text>
    </g>
  }
}

// Each rose is on land or in empty water.
table rose_center(chart: Chart) -> Point {
  :sea        => at(728.0, 88.0)
  :approaches => at(700.0, 100.0)
  :isles      => at(712.0, 330.0)
  :channel    => at(95.0, 505.0)
  :harbour    => at(115.0, 105.0)
}

pub view Rose(chart: Chart) {
  <g class="rose" transform="translate({rose_center(chart).x} {rose_center(chart).y})">
    <circle r="58"/>
    <circle r="40"/>
    for degrees in 0..360 by 10 {
      <path d="M0 -58v{if degrees % 30 == 0 { 9 } else { 4 }}" transform="rotate({degrees})"/>
    }
    <path d="M0 -40L5 -5L40 0L5 5L0 40L-5 5L-40 0L-5 -5Z"/>
    <path class="north" d="M0 -40L5 -5L0 0ZM0 -74l4 14l-4 -3l-4 3Z"/>
  </g>
}
