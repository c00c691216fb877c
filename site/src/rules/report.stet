// A complete report of a depth, which is what the interview collects.
import time { Date, TimeOfDay }
import ./depth { Depth, Reading, Tide, Unit }
import ./position { Position }

pub table Feature | label: Str    | abbreviation: Str {
  shoal           | "Shoal"       | ""
  rock            | "Rock"        | "R"
  wreck           | "Wreck"       | "Wk"
  obstruction     | "Obstruction" | "Obstn"
}

// `doubt` is how much shallower the spot could be than it was measured.
pub table Method | label: Str           | detail: Str                             | doubt: Depth {
  multibeam      | "Multibeam survey"   | "The whole seabed was swept"            | 0.2
  single_beam    | "Single-beam survey" | "Lines were run, with gaps"             | 0.5
  lead_line      | "Lead line"          | "A few casts were made by hand"         | 1
  unconfirmed    | "Unconfirmed report" | "One reading, which nobody has checked" | 2
}

pub table Ships | label: Str      | draught: Depth | clearance: Depth {
  small_craft   | "Small craft"   | 2              | 0.5
  fishing       | "Fishing boats" | 4              | 1
  ferries       | "Ferries"       | 6.5            | 1
  cargo         | "Cargo ships"   | 10             | 1.5
  tankers       | "Tankers"       | 15             | 2
}

pub fn Ships.needed(self) -> Depth { @draught + @clearance }

// The day and the time are in UTC, and `ships` are the deepest that pass there.
pub data Report {
  position: Position,
  day: Date,
  time: TimeOfDay,
  reading: Reading,
  unit: Unit,
  feature: Feature,
  tide: Tide,
  method: Method,
  reporter: Text,
  ships: Ships,
}

pub fn Report.depth(self) -> Depth { depth.below_datum(@reading, @unit, @tide) }

// The shallowest that the spot could be.
pub fn Report.least_depth(self) -> depth.Metres { @depth() - @method.doubt }

pub fn Report.endangers_ships(self) -> Bool { @least_depth() < @ships.needed() }
