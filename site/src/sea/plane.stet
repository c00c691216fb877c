// Flat geometry for shaping and drawing the sea. No rule depends on it being exact.
import ../rules/charts { Chart, limits }
import ../rules/position { Minutes, Position }

// In the sea, x runs east and y runs south, in nautical miles from 60°15′N 021°40′W.
pub data Point { x: F64, y: F64 }

pub fn at(x: F64, y: F64) -> Point { Point { x, y } }

pub fn point_of(position: Position) -> Point {
  at((40.0 - F64(position.west)) / 2.0, 15.0 - F64(position.north))
}

fn nearest_minutes(minutes: F64) -> Minutes {
  Minutes.units((minutes * 100.0).round().to_int_clamped(0, 5999))
}

pub fn Point.position(self) -> Position {
  Position { north: nearest_minutes(15.0 - @y), west: nearest_minutes(40.0 - @x * 2.0) }
}

pub fn Point.distance_to(self, other: Point) -> F64 {
  (across, down) = (@x - other.x, @y - other.y)
  (across * across + down * down).sqrt()
}

pub fn Point.toward(self, other: Point, share: F64) -> Point {
  at(@x + (other.x - @x) * share, @y + (other.y - @y) * share)
}

pub fn Point.distance_to_segment(self, from: Point, to: Point) -> F64 {
  (across, down) = (to.x - from.x, to.y - from.y)
  along = ((@x - from.x) * across + (@y - from.y) * down) / (across * across + down * down)
  @distance_to(from.toward(to, along.clamp(0.0, 1.0)))
}

// A line due east from a point inside an outline crosses it an odd number of times.
pub fn Point.is_inside(self, corners: [Point]) -> Bool {
  var from = corners.last() else return false
  var is_inside = false
  for to in corners {
    is_level = (from.y > @y) != (to.y > @y)
    if is_level and @x < from.x + (@y - from.y) / (to.y - from.y) * (to.x - from.x) {
      is_inside = not is_inside
    }

    from = to
  }

  is_inside
}

// Every chart is drawn on a sheet of this size.
pub const sheet_width = 800.0
pub const sheet_height = 600.0

pub fn sheet_units_per_mile(chart: Chart) -> F64 {
  sheet_height / F64(limits(chart).north - limits(chart).south)
}

fn top_left(chart: Chart) -> Point {
  point_of(Position { north: limits(chart).north, west: limits(chart).west })
}

pub fn Point.on_sheet(self, chart: Chart) -> Point {
  (corner, scale) = (top_left(chart), sheet_units_per_mile(chart))
  at((@x - corner.x) * scale, (@y - corner.y) * scale)
}

pub fn Point.off_sheet(self, chart: Chart) -> Point {
  (corner, scale) = (top_left(chart), sheet_units_per_mile(chart))
  at(corner.x + @x / scale, corner.y + @y / scale)
}

test "a chart's limits are the corners of its sheet" {
  expect point_of(Position { north: 10.5, west: 21 }).on_sheet(:channel) == at(0.0, 0.0)
  expect at(800.0, 600.0).off_sheet(:channel).position() == Position { north: 6, west: 9 }
}

test "a position is found again from where it's drawn" (position: Position, chart: Chart) {
  expect point_of(position).on_sheet(chart).off_sheet(chart).position() == position
}
