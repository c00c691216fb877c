// Depths, and how a reading becomes a depth below chart datum. A smaller depth is shallower, and
// one below zero is ground that dries at low water.
must not panic

// Six places hold a hundredth of a foot exactly, so nothing is rounded until it's printed.
pub type Metres = Decimal(6)
pub type Depth = Metres where -100 <= it <= 20_000

// These are numbers as a person types them.
pub type Hundredths = Decimal(2)
pub type Reading = Hundredths where 0 <= it <= 9999.99
pub type Tide = Hundredths where -5 <= it <= 20

pub const foot: Metres = 0.3048
pub const fathom: Metres = 1.8288

pub table Unit | symbol: Str {
  metres       | "m"
  feet         | "ft"
  fathoms      | "fm"
}

pub fn in_metres(reading: Reading, unit: Unit) -> Depth {
  claim if unit == :metres { result.units * 100 == reading.units * 1_000_000 }
  claim if unit == :feet { result.units * 100 == reading.units * foot.units }
  claim if unit == :fathoms { result.units * 100 == reading.units * foot.units * 6 }

  match unit {
    :metres => Metres.units(reading.units * 10_000)
    :feet => Metres.units(reading.units * 3_048)
    :fathoms => Metres.units(reading.units * 18_288)
  }
}

pub fn tide_in_metres(tide: Tide) -> Depth {
  claim result.units * 100 == tide.units * 1_000_000

  Metres.units(tide.units * 10_000)
}

// The reading was taken from the surface, which the tide had lifted above the datum.
pub fn below_datum(reading: Reading, unit: Unit, tide: Tide) -> Depth {
  claim result + tide_in_metres(tide) == in_metres(reading, unit)

  in_metres(reading, unit) - tide_in_metres(tide)
}
