// The tinted areas of each chart, as SVG paths. They're traced when the page is built.
import ../rules/charts { Chart }
import ./contours { Grid }
import ./plane { Point, at }
import ./seabed
import ./soundings

pub type Tint = deep | middling | shallow | shallowest | drying | land | hill

// A layer covers all that's shallower than its contour, so each is painted over the one before.
pub data Layer { tint: Tint, path: Text }

const by_chart: List<List<Layer>> = Chart.all.map(chart => trace(chart))

pub fn of(chart: Chart) -> [Layer] { by_chart[Int(chart)] }

// The distance between samples, in the sheet's units.
const spacing = 5.0

fn trace(chart: Chart) -> List<Layer> {
  grid = sample(chart)
  depths = soundings.contour_levels(chart).reversed().map(level => F64(level))
  levels = depths + [seabed.shoreline, -22.0, -50.0, -95.0]
  List.filled_by(levels.size, i => Layer {
    tint: Tint.all.get(i) else :hill,
    path: grid.outlines(levels[i]).map(outline => path_round(outline)).join(""),
  })
}

// The grid goes one sample past each edge of the sheet, so that contours close out of sight.
fn sample(chart: Chart) -> Grid {
  columns = (plane.sheet_width / spacing).to_int_clamped(0, 1000) + 3
  rows = (plane.sheet_height / spacing).to_int_clamped(0, 1000) + 3
  depths = List.filled_by(columns * rows, i => {
    seabed.depth_at(on_sheet(at(F64(i % columns), F64(i / columns))).off_sheet(chart))
  })

  Grid { columns, rows, depths }
}

fn on_sheet(in_grid: Point) -> Point {
  at((in_grid.x - 1.0) * spacing, (in_grid.y - 1.0) * spacing)
}

// A point that's nearly in line with its neighbors is left out, which halves the download.
fn path_round(outline: [Point]) -> Text {
  points = outline.map(point => on_sheet(point))
  var kept = [points[0]].list(), from = 0
  for i in 2..points.size {
    if points[from + 1..i].any(point => point.distance_to_segment(points[from], points[i]) > 0.3) {
      from = i - 1
      kept.push(points[from])
    }
  }

  kept.push(points[points.size - 1])
  "M" + kept.map(point => "{point.x.to_fixed(1)} {point.y.to_fixed(1)}").join(" ") + "Z"
}

test "a path keeps its corners, and drops the points between them" {
  expect path_round([at(1.0, 1.0), at(2.0, 1.0), at(3.0, 1.0), at(3.0, 2.0), at(3.0, 3.0)])
    == "M0.0 0.0 10.0 0.0 10.0 10.0Z"
}

test "every chart has water of each tint, and some land" {
  for chart in Chart.all {
    expect of(chart)[..6].map(layer => layer.tint) == Tint.all[..6]
    expect of(chart)[..6].all(layer => not layer.path.is_empty())
  }
}

test "the contours that are drawn are the ones that decisions go by" {
  for i, level in soundings.contour_levels(:channel).reversed() {
    path = of(:channel)[i].path.replace("M", " ").replace("Z", " ")
    numbers = path.split(' ').list().filter_map(word => word.to_float())
    for pair in numbers.chunks(2) {
      is_on_sheet = 0.0 < pair[0] < plane.sheet_width and 0.0 < pair[1] < plane.sheet_height
      depth = seabed.depth_at(at(pair[0], pair[1]).off_sheet(:channel))
      if is_on_sheet { expect (depth - F64(level)).abs() < 0.5 }
    }
  }
}
