// What depth a chart leads a mariner to expect at a position.
import ../sea/layers
import ../sea/soundings { Sounding }
import ./charts { Chart }
import ./depth { Depth }
import ./position { Position }

// `sounding` is the nearest one, and `depth` is its own unless the contours promise more.
pub data Charted { depth: Depth, sounding: Sounding }

pub fn Charted.is_from_contour(self) -> Bool { @depth != @sounding.depth }

// Whether this is what a mariner reads at the position from this chart's own soundings and
// contours.
pub spec fn is_read_from(chart: Chart, position: Position, shown: Charted) -> Bool {
  printed = soundings.printed_on(chart)
  distance = position.separation(shown.sounding.position)
  is_nearest = every other in printed {
    position.separation(other.position) > distance
      or (position.separation(other.position) == distance and other.depth <= shown.sounding.depth)
  }

  is_deeper_of_the_two = match layers.contour_at(chart, position) {
    some(level) if level > shown.sounding.depth => shown.depth == level
    else => shown.depth == shown.sounding.depth
  }

  printed.has(shown.sounding) and is_nearest and is_deeper_of_the_two
}

pub fn on(chart: Chart, position: Position) -> Charted {
  claim is_read_from(chart, position, result)

  interpret(soundings.printed_on(chart), layers.contour_at(chart, position), position)
}

// Wherever a chart could be read in two ways, this takes the deeper. That's the reading which
// would lead a ship onto the new depth.
fn interpret(printed: [Sounding], contour: Depth?, position: Position) -> Charted {
  require not printed.is_empty()
  spec distance = position.separation(result.sounding.position)
  claim printed.has(result.sounding)
  claim every other in printed { position.separation(other.position) >= distance }
  claim every other in printed {
    if position.separation(other.position) == distance { other.depth <= result.sounding.depth }
  }

  claim result.depth >= result.sounding.depth
  claim if contour is some(level) { result.depth >= level }
  claim result.depth == result.sounding.depth or contour == result.depth

  sounding = printed.min_by(sounding => (position.separation(sounding.position), -sounding.depth))
    else panic("a list that isn't empty has a least item")
  Charted { depth: max(sounding.depth, contour else sounding.depth), sounding }
}

const here = Position { north: 5, west: 5 }

fn sounding(north: position.Minutes, west: position.Minutes, depth: Depth) -> Sounding {
  Sounding { position: Position { north, west }, depth }
}

test "the nearest sounding is found by distance, and not by minutes" {
  expect interpret([sounding(5.2, 5, 9), sounding(5, 5.3, 7)], none, here).depth == 7
}

test "of two soundings that are equally near, the deeper counts" {
  expect interpret([sounding(5.1, 5, 7), sounding(4.9, 5, 9)], none, here).depth == 9
}

test "a shallow sounding doesn't speak for the deep water beyond a contour" {
  expect interpret([sounding(5.1, 5, 7)], 10, here).depth == 10
  expect interpret([sounding(5.1, 5, 12)], 10, here).depth == 12
}
