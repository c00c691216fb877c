import time { Date, TimeOfDay }
import ./charts { Chart }
import ./depth { Hundredths }
import ./position { Position }
import ./report { Report }

// Here charts 701, 712, 713 and 724 show 17 m, the 20 m line, the 10-fathom line and 18.8 m.
pub const in_the_channel = Report {
  position: Position { north: 7.7, west: 17.2 },
  day: Date { year: 2026, month: 9, day: 14 },
  time: TimeOfDay { hour: 10, minute: 40, second: 0, ms: 0 },
  reading: 9.8,
  unit: :metres,
  feature: :rock,
  tide: 2.35,
  method: :single_beam,
  reporter: "Petrel",
  ships: :ferries,
}

// A generated position is seldom on a chart. These run from edge to edge of the one that's given.
pub fn spot_on(chart: Chart, north: u8, west: u8) -> Position {
  edges = charts.limits(chart)
  Position {
    north: Hundredths.units(edges.south.units + (edges.north - edges.south).units * north / 255),
    west: Hundredths.units(edges.east.units + (edges.west - edges.east).units * west / 255),
  }
}
