// What depth a chart leads a mariner to expect at a position.
import ../sea/layers { Span }
import ../sea/soundings { Sounding }
import ./charts { Chart }
import ./depth { Depth }
import ./position { Position }

// `sounding` is the nearest one, and `depth` is its own unless the contours rule that out.
pub data Charted { depth: Depth, sounding: Sounding }

pub fn Charted.is_from_contour(self) -> Bool { @depth != @sounding.depth }

// Whether this is what a mariner reads at the position from this chart's own soundings and
// contours.
pub spec fn is_read_from(chart: Chart, position: Position, shown: Charted) -> Bool {
  printed = soundings.printed_on(chart)
  distance = position.separation(shown.sounding.position)
  is_nearest = every other in printed {
    position.separation(other.position) > distance
      or (position.separation(other.position) == distance and other.depth <= shown.sounding.depth)
  }

  span = layers.span_at(chart, position)
  promised = match span.least {
    some(least) if least > shown.sounding.depth => least
    else => shown.sounding.depth
  }

  is_between_contours = match span.most {
    some(most) if most < promised => shown.depth == most
    else => shown.depth == promised
  }

  printed.has(shown.sounding) and is_nearest and is_between_contours
}

pub fn on(chart: Chart, position: Position) -> Charted {
  claim is_read_from(chart, position, result)

  interpret(soundings.printed_on(chart), layers.span_at(chart, position), position)
}

// A sounding says nothing about the far side of a contour. Of two that are equally near, this takes
// the deeper, which would lead a ship onto the new depth.
fn interpret(printed: [Sounding], span: Span, position: Position) -> Charted {
  require not printed.is_empty()
  spec distance = position.separation(result.sounding.position)
  claim printed.has(result.sounding)
  claim every other in printed { position.separation(other.position) >= distance }
  claim every other in printed {
    if position.separation(other.position) == distance { other.depth <= result.sounding.depth }
  }

  claim if span.most is some(most) { result.depth <= most }
  claim result.depth >= result.sounding.depth or span.most == result.depth
  claim if span.least is some(least) { result.depth >= least or span.most == result.depth }
  claim result.depth == result.sounding.depth
    or span.least == result.depth
    or span.most == result.depth

  sounding = printed.min_by(sounding => (position.separation(sounding.position), -sounding.depth))
    else panic("a list that isn't empty has a least item")
  promised = max(sounding.depth, span.least else sounding.depth)
  Charted { depth: min(promised, span.most else promised), sounding }
}

const here = Position { north: 5, west: 5 }
const no_contours = Span { least: none, most: none }

fn sounding(north: position.Minutes, west: position.Minutes, depth: Depth) -> Sounding {
  Sounding { position: Position { north, west }, depth }
}

test "the nearest sounding is found by distance, and not by minutes" {
  expect interpret([sounding(5.2, 5, 9), sounding(5, 5.3, 7)], no_contours, here).depth == 7
}

test "of two soundings that are equally near, the deeper counts" {
  expect interpret([sounding(5.1, 5, 7), sounding(4.9, 5, 9)], no_contours, here).depth == 9
}

test "a shallow sounding doesn't speak for the deep water beyond a contour" {
  expect interpret([sounding(5.1, 5, 7)], Span { least: 10, most: 20 }, here).depth == 10
  expect interpret([sounding(5.1, 5, 12)], Span { least: 10, most: 20 }, here).depth == 12
}

test "a deep sounding doesn't speak for the shallows inside a contour" {
  expect interpret([sounding(5.1, 5, 28)], Span { least: 0, most: 5 }, here).depth == 5
  expect interpret([sounding(5.1, 5, 3)], Span { least: none, most: 0 }, here).depth == 0
}
