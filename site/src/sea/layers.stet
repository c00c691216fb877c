// The contours of each chart, and the tinted areas inside them. They're traced when the page is
// built, and the same outlines are both drawn and decided by.
import ../rules/charts { Chart }
import ../rules/depth { Depth }
import ../rules/position { Position }
import ../rules/rounding
import ./contours { Grid }
import ./plane { Point, at, point_of }
import ./seabed

pub type Tint = deep | middling | shallow | shallowest | drying | land | hill

// A layer covers all that's shallower than its contour, so each is painted over the one before.
pub data Layer { tint: Tint, level: F64, outlines: List<List<Point>> }

// The outlines as an SVG path.
pub fn Layer.path(self) -> Text {
  @outlines.map(corners => "M{corners.map(point => "{point.x} {point.y}").join(" ")}Z").join("")
}

fn Layer.encloses(self, spot: Point) -> Bool {
  @outlines.count(corners => spot.is_inside(corners)) % 2 == 1
}

const by_chart: List<List<Layer>> = Chart.all.map(chart => trace(chart))

pub fn of(chart: Chart) -> [Layer] { by_chart[Int(chart)] }

// The contours that a chart draws, from the shallowest.
pub fn contour_levels(chart: Chart) -> List<Depth> {
  if chart.style == :fathoms { [0, 5.4864, 10.9728, 18.288, 36.576] } else { [0, 5, 10, 20, 30] }
}

// Whether the chart draws the position on the shallow side of this contour.
pub fn is_inside_contour(chart: Chart, level: Depth, position: Position) -> Bool {
  claim never panics
  claim terminates

  spot = point_of(position).on_sheet(chart)
  of(chart).any(layer => layer.level == F64(level) and layer.encloses(spot))
}

// Whether the chart draws land at the position. Drying ground is outside the coastline.
pub fn is_inside_coastline(chart: Chart, position: Position) -> Bool {
  claim never panics
  claim terminates

  spot = point_of(position).on_sheet(chart)
  of(chart).any(layer => layer.tint == :land and layer.encloses(spot))
}

// The depths that the contours allow at a position. There's no `least` on land or on drying ground,
// and no `most` beyond the deepest contour.
pub data Span { least: Depth?, most: Depth? }

pub fn span_at(chart: Chart, position: Position) -> Span {
  spec levels = contour_levels(chart)
  claim if result.least is some(least) {
    levels.has(least) and not is_inside_contour(chart, least, position)
  }

  claim if result.most is some(most) {
    levels.has(most) and is_inside_contour(chart, most, position)
  }

  claim every level in levels {
    if is_inside_contour(chart, level, position) {
      result.most is some(most) and most <= level
    } else {
      result.least is some(least) and least >= level
    }
  }

  Span {
    least: contour_levels(chart).last_where(level => not is_inside_contour(chart, level, position)),
    most: contour_levels(chart).first_where(level => is_inside_contour(chart, level, position)),
  }
}

// The distance between samples, in the sheet's units.
const spacing = 5.0

fn trace(chart: Chart) -> List<Layer> {
  grid = sample(chart)
  depths = contour_levels(chart).reversed().map(level => F64(level))
  levels = depths + [seabed.shoreline, -22.0, -50.0, -95.0]
  List.filled_by(levels.size, i => Layer {
    tint: Tint.all.get(i) else :hill,
    level: levels[i],
    outlines: grid.outlines(levels[i]).map(outline => corners_of(outline)),
  })
}

// The grid goes one sample past each edge of the sheet, so that contours close out of sight.
fn sample(chart: Chart) -> Grid {
  columns = (plane.sheet_width / spacing).to_int_clamped(0, 1000) + 3
  rows = (plane.sheet_height / spacing).to_int_clamped(0, 1000) + 3
  depths = List.filled_by(columns * rows, i => {
    seabed.depth_at(on_sheet(at(F64(i % columns), F64(i / columns))).off_sheet(chart))
  })

  Grid { columns, rows, depths }
}

fn on_sheet(in_grid: Point) -> Point {
  at((in_grid.x - 1.0) * spacing, (in_grid.y - 1.0) * spacing)
}

// A point that's nearly in line with its neighbors is left out, which halves the download.
fn corners_of(outline: [Point]) -> List<Point> {
  points = outline.map(point => on_sheet(point))
  var kept = [points[0]].list(), from = 0
  for i in 2..points.size {
    if points[from + 1..i].any(point => point.distance_to_segment(points[from], points[i]) > 0.3) {
      from = i - 1
      kept.push(points[from])
    }
  }

  kept.push(points[points.size - 1])
  kept.map(point => at((point.x * 10.0).round() / 10.0, (point.y * 10.0).round() / 10.0))
}

test "a path keeps its corners, and drops the points between them" {
  corners = corners_of([at(1.0, 1.0), at(2.0, 1.0), at(3.0, 1.0), at(3.0, 2.0), at(3.0, 3.0)])
  expect Layer { tint: :land, level: 0.0, outlines: [corners] }.path() == "M0 0 10 0 10 10Z"
}

test "every chart has water of each tint, and some land" {
  for chart in Chart.all {
    expect of(chart)[..6].map(layer => layer.tint) == Tint.all[..6]
    expect of(chart)[..6].all(layer => not layer.path().is_empty())
  }
}

test "the contours that are drawn follow the seabed" {
  for i, level in contour_levels(:channel).reversed() {
    path = of(:channel)[i].path().replace("M", " ").replace("Z", " ")
    numbers = path.split(' ').list().filter_map(word => word.to_float())
    for pair in numbers.chunks(2) {
      is_on_sheet = 0.0 < pair[0] < plane.sheet_width and 0.0 < pair[1] < plane.sheet_height
      depth = seabed.depth_at(at(pair[0], pair[1]).off_sheet(:channel))
      if is_on_sheet { expect (depth - F64(level)).abs() < 0.5 }
    }
  }
}

test "each contour is at a depth that its chart can print" {
  for chart in Chart.all {
    expect contour_levels(chart).all(level => rounding.round_down(level, chart.style) == level)
  }
}
