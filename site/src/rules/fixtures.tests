import time { Date, TimeOfDay }
import ./position { Position }
import ./report { Report }

// Here charts 701, 712, 713 and 724 show 17 m, 20.6 m, the 10-fathom line and 18.8 m.
pub const in_the_channel = Report {
  position: Position { north: 7.7, west: 17.2 },
  day: Date { year: 2026, month: 9, day: 14 },
  time: TimeOfDay { hour: 10, minute: 40, second: 0, ms: 0 },
  reading: 9.8,
  unit: :metres,
  feature: :rock,
  tide: 2.35,
  method: :single_beam,
  reporter: "Petrel",
  ships: :ferries,
}
