// The names on the charts, which the notices also use to say where a depth is.
import ../rules/charts { Chart }
import ../rules/position { Position }
import ./plane { Point, at, point_of }

pub type Kind = town | land | water

// A name is printed on the charts whose scale is `scale` or larger.
pub table Place | title: Str       | kind: Kind | x: F64 | y: F64 | scale: Int {
  port_ansey    | "Port Ansey"     | :town      | 15.3   | 3.32   | 200_000
  inner_roads   | "Inner Roads"    | :water     | 15.5   | 3.85   | 30_000
  kirk_point    | "Kirk Point"     | :land      | 15.95  | 4.8    | 60_000
  gull_head     | "Gull Head"      | :land      | 12.65  | 4.65   | 120_000
  south_ness    | "South Ness"     | :land      | 15.9   | 6.85   | 120_000
  the_calf      | "The Calf"       | :land      | 10.45  | 5.93   | 120_000
  great_tern    | "Great Tern"     | :land      | 5.2    | 8.6    | 200_000
  little_tern   | "Little Tern"    | :land      | 8.2    | 11.45  | 120_000
  selkie        | "Selkie Channel" | :water     | 13.0   | 6.3    | 120_000
  widow_sand    | "Widow Sand"     | :water     | 12.6   | 8.05   | 120_000
  tern_ledge    | "Tern Ledge"     | :water     | 8.15   | 6.55   | 120_000
  cod_bank      | "Cod Bank"       | :water     | 13.3   | 12.25  | 200_000
  west_bank     | "West Bank"      | :water     | 2.6    | 4.0    | 200_000
}

pub fn Place.point(self) -> Point { at(@x, @y) }

pub fn named_on(chart: Chart) -> List<Place> {
  Place.all.filter(place => chart.scale <= place.scale and chart.covers(place.point().position()))
}

// Whether a sounding at this point of the chart's sheet would be printed over the name.
pub fn Place.is_in_the_way(self, chart: Chart, spot: Point) -> Bool {
  middle = @point().on_sheet(chart)
  (spot.x - middle.x).abs() < F64(@title.size) * 4.0 + 12.0 and (spot.y - middle.y).abs() < 15.0
}

const compass: [Str; 8] = [
  "north", "north-east", "east", "south-east", "south", "south-west", "west", "north-west",
]

// Says where a position is from the nearest name, as in "0.8 miles south of Gull Head".
pub fn locality(position: Position) -> Text {
  point = point_of(position)
  place = Place.all.min_by(place => position.separation(place.point().position()))
    else panic("there are places")
  miles = point.distance_to(place.point())
  if miles < 0.25 { return "near {place.title}" }

  bearing = (point.x - place.x).atan2(place.y - point.y).to_degrees()
  direction = compass[(bearing / 45.0).round().to_int_clamped(-4, 4).floor_mod(8)]
  "{miles.to_fixed(1)} miles {direction} of {place.title}"
}

test "a locality gives the distance and direction from the nearest name" {
  expect locality(at(2.6, 4.1).position()) == "near West Bank"
  expect locality(at(2.6, 2.8).position()) == "1.2 miles north of West Bank"
  expect locality(at(3.1, 4.0).position()) == "0.5 miles east of West Bank"
  expect locality(at(2.0, 4.8).position()) == "1.0 miles south-west of West Bank"
}
