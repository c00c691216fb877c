// Places in the made-up sea, all of which lies within the degree north of 60°N and west of 21°W.
must not panic

import json { Json }
import ./depth { Hundredths }

pub type Minutes = Hundredths where 0 <= it <= 59.99
pub data Position is Json { north: Minutes, west: Minutes }

// A chart's limits. A position on the very edge counts as inside.
pub data Limits { south: Minutes, north: Minutes, east: Minutes, west: Minutes }

pub fn Limits.contain(self, position: Position) -> Bool {
  @south <= position.north <= @north and @east <= position.west <= @west
}

// A minute of longitude is half as long as one of latitude at 60°N. This is the square of the
// distance, in units of 0.01′ of longitude, which is exact and so good for comparing.
pub fn Position.separation(self, other: Position) -> Int {
  spec north = @north.units - other.north.units
  spec west = @west.units - other.west.units
  claim result >= 0
  claim result == 4 * north * north + west * west

  up = 2 * (@north.units - other.north.units)
  across = @west.units - other.west.units
  up * up + across * across
}

const metres_in_a_hundredth_of_longitude = 9.26

pub fn Position.metres_to(self, other: Position) -> F64 {
  F64(@separation(other)).sqrt() * metres_in_a_hundredth_of_longitude
}

pub fn padded(minutes: Minutes) -> Text { "{minutes}".pad_start(5, fill: '0') }

pub fn Position.text(self) -> Text { "60°{padded(@north)}′N 021°{padded(@west)}′W" }

// Radio telex has no signs for degrees or minutes.
pub fn Position.radio_text(self) -> Text { "60-{padded(@north)}N 021-{padded(@west)}W" }

test "a position is written with leading zeros" {
  position = Position { north: 8.05, west: 17.4 }
  expect position.text() == "60°08.05′N 021°17.40′W"
  expect position.radio_text() == "60-08.05N 021-17.40W"
}

test "both ways of writing a position give its own minutes" (position: Position) {
  (north, west) = (position.north.units, position.west.units)
  latitude = "{(north / 100).zero_pad(2)}.{(north % 100).zero_pad(2)}"
  longitude = "{(west / 100).zero_pad(2)}.{(west % 100).zero_pad(2)}"
  expect position.text() == "60°{latitude}′N 021°{longitude}′W"
  expect position.radio_text() == "60-{latitude}N 021-{longitude}W"
}

test "a minute north and two minutes west are each a nautical mile" {
  start = Position { north: 5, west: 5 }
  expect start.metres_to(Position { north: 6, west: 5 }).round() == 1852.0
  expect start.metres_to(Position { north: 5, west: 7 }).round() == 1852.0
}
