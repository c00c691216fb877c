import time { Date, TimeOfDay }
import ../sea/plane { Point, at }
import ./amendments { Amendment, Number }
import ./charts { Chart }
import ./depth { Depth, Hundredths }
import ./position { Position }
import ./report { Report }

// Here charts 701, 712, 713 and 724 show 17 m, the 20 m line, the 10-fathom line and 18.8 m.
pub const in_the_channel = Report {
  position: Position { north: 7.7, west: 17.2 },
  day: Date { year: 2026, month: 9, day: 14 },
  time: TimeOfDay { hour: 10, minute: 40, second: 0, ms: 0 },
  reading: 9.8,
  unit: :metres,
  feature: :rock,
  tide: 2.35,
  method: :single_beam,
  reporter: "Petrel",
  ships: :ferries,
}

// What a published Notice has put on chart 724, at that report's position.
pub fn amendment_on_724(serial: Int, depth: Depth) -> Amendment {
  Amendment {
    chart: :channel,
    position: in_the_channel.position,
    depth,
    feature: in_the_channel.feature,
    notice: Number { serial, year: 2027 },
    is_told: true,
    replaces: none,
  }
}

// A generated position is seldom on a chart. These run from edge to edge of the one that's given.
pub fn spot_on(chart: Chart, north: u8, west: u8) -> Position {
  edges = charts.limits(chart)
  Position {
    north: Hundredths.units(edges.south.units + (edges.north - edges.south).units * north / 255),
    west: Hundredths.units(edges.east.units + (edges.west - edges.east).units * west / 255),
  }
}

// The sides of every outline in a layer's path.
pub fn sides_of(path: Str) -> List<(Point, Point)> {
  var sides = List<(Point, Point)>()
  for outline in path.replace("M", "").split('Z') {
    numbers = outline.split(' ').list().filter_map(word => word.to_float())
    corners = numbers.chunks(2).map(pair => at(pair[0], pair[1]))
    for i, corner in corners { sides.push((corner, corners[(i + 1) % corners.size])) }
  }

  sides
}

// A line due east from a spot inside the outlines crosses them an odd number of times.
pub fn is_inside(sides: [(Point, Point)], spot: Point) -> Bool {
  crossings = sides.count(((from, to)) => {
    (from.y > spot.y) != (to.y > spot.y)
      and spot.x < from.x + (spot.y - from.y) / (to.y - from.y) * (to.x - from.x)
  })

  crossings % 2 == 1
}
