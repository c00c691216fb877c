// A complete report of a depth, which is what the interview collects.
import json { Json }
import time { Date, TimeOfDay }
import ./depth { Depth, Reading, Tide, Unit }
import ./position { Position }

pub table Feature | label: Str    | abbreviation: Str {
  shoal           | "Shoal"       | ""
  rock            | "Rock"        | "R"
  wreck           | "Wreck"       | "Wk"
  obstruction     | "Obstruction" | "Obstn"
}

Feature is Json

// A wreck or an obstruction fouls anchors and nets, which no sounding warns of.
pub fn Feature.fouls_gear(self) -> Bool { self is :wreck | :obstruction }

// Shoals and rocks count as one kind.
pub fn Feature.is_same_kind(self, other: Feature) -> Bool {
  self == other or (self is :shoal | :rock and other is :shoal | :rock)
}

// `doubt` is how much shallower the spot could be than it was measured.
pub table Method | label: Str           | detail: Str                             | doubt: Depth {
  multibeam      | "Multibeam survey"   | "The whole seabed was swept"            | 0.2
  single_beam    | "Single-beam survey" | "Lines were run, with gaps"             | 0.5
  lead_line      | "Lead line"          | "A few casts were made by hand"         | 1
  unconfirmed    | "Unconfirmed report" | "One reading, which nobody has checked" | 2
}

pub table Ships | label: Str      | draught: Depth | clearance: Depth {
  small_craft   | "Small craft"   | 2              | 0.5
  fishing       | "Fishing boats" | 4              | 1
  ferries       | "Ferries"       | 6.5            | 1
  cargo         | "Cargo ships"   | 10             | 1.5
  tankers       | "Tankers"       | 15             | 2
}

pub fn Ships.needed(self) -> Depth {
  claim result == @draught + @clearance and result > @draught

  @draught + @clearance
}

// The day and the time are in UTC, and `ships` are the deepest that pass there.
pub data Report {
  position: Position,
  day: Date,
  time: TimeOfDay,
  reading: Reading,
  unit: Unit,
  feature: Feature,
  tide: Tide,
  method: Method,
  reporter: Text,
  ships: Ships,
}

// The reading less the tide, in millionths of a metre. The tide is in metres whatever the reading's
// unit is. This shares no sum or constant with the code, so that one slip can't change both.
pub spec fn exact_depth(report: Report) -> Int {
  one_unit = match report.unit {
    :metres => 1_000_000
    :feet => 304_800
    :fathoms => 6 * 304_800
  }

  (report.reading.units * one_unit - report.tide.units * 1_000_000) / 100
}

pub fn Report.depth(self) -> Depth {
  claim result.units == exact_depth(self)

  depth.below_datum(@reading, @unit, @tide)
}

// The shallowest that the spot could be.
pub fn Report.least_depth(self) -> depth.Metres {
  claim result.units == exact_depth(self) - @method.doubt.units and result < @depth()

  @depth() - @method.doubt
}

pub fn Report.endangers_ships(self) -> Bool {
  claim result
    == (exact_depth(self) - @method.doubt.units < @ships.draught.units + @ships.clearance.units)

  @least_depth() < @ships.needed()
}
