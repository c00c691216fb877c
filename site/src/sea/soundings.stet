// The soundings that are printed on each chart. They're picked from the seabed when the page is
// built, and a chart at a smaller scale has room for fewer.
import json { Json }
import ../rules/charts { Chart }
import ../rules/depth { Depth, Metres }
import ../rules/position { Position }
import ../rules/rounding
import ./places
import ./plane { Point, at, point_of }
import ./seabed

// The depth has already been rounded in its chart's style.
pub data Sounding is Json { position: Position, depth: Depth }

const columns = 17
const rows = 14

const by_chart: List<List<Sounding>> = Chart.all.map(chart => select(chart))

pub fn printed_on(chart: Chart) -> [Sounding] { by_chart[Int(chart)] }

// The prover can't work through so many soundings, so the build does that for it.
const are_each_charts_own: Bool = Chart.all.all(chart => {
  printed_on(chart) == select(chart) and printed_on(chart).all(sounding => {
    chart.covers(sounding.position)
      and sounding.depth <= seabed_at(sounding.position)
      and rounding.round_down(sounding.depth, chart.style) == sounding.depth
  })
})

// They lie within its limits, are no deeper than the seabed, and are depths that it can print.
pub proof fn each_chart_prints_its_own_soundings() { claim are_each_charts_own }

fn select(chart: Chart) -> List<Sounding> {
  names = places.named_on(chart)
  var selected = List<Sounding>()
  for row in 0..rows {
    // Every other row is set in by half a column, so that the soundings form diamonds.
    for column in 0..columns - row % 2 {
      middle = at(
        (F64(column) + 0.5 + F64(row % 2) * 0.5) * plane.sheet_width / F64(columns),
        (F64(row) + 0.5) * plane.sheet_height / F64(rows),
      )

      sounding = shallowest_near(chart, middle, row * columns + column) else continue
      spot = point_of(sounding.position).on_sheet(chart)
      if not names.any(name => name.is_in_the_way(chart, spot)) { selected.push(sounding) }
    }
  }

  selected
}

// A cartographer keeps the shallowest of the soundings that compete for one spot on the paper.
fn shallowest_near(chart: Chart, middle: Point, seed: Int) -> Sounding? {
  var tried = List<Sounding>()
  for attempt in 0..3 {
    across = seabed.scatter(attempt, 0, seed) * 10.0
    down = seabed.scatter(attempt, 1, seed) * 10.0
    position = at(middle.x + across, middle.y + down).off_sheet(chart).position()
    depth = seabed_at(position)
    if F64(depth) < seabed.shoreline + 1.0 { return none }
    tried.push(Sounding { position, depth: rounding.round_down(depth, chart.style) })
  }

  tried.sorted_by(sounding => sounding.depth).first()
}

fn seabed_at(position: Position) -> Depth {
  claim never panics
  claim terminates

  centimetres = (seabed.depth_at(point_of(position)) * 100.0).floor()
  Metres.units(centimetres.to_int_clamped(-9_000, 90_000) * 10_000)
}

test "each chart has plenty of soundings" {
  for chart in Chart.all { expect printed_on(chart).size > 50 }
}
