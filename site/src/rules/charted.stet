// What depth a chart leads a mariner to expect at a position.
import ../sea/layers { Span }
import ../sea/soundings { Sounding }
import ./amendments { Amendment, Number }
import ./charts { Chart }
import ./depth { Depth }
import ./position { Position }

// `sounding` is the nearest one, and `depth` is its own unless the contours rule that out. If
// there's a `notice`, the depth is that Notice's figure instead. `deep_contour` is the contour on
// the deep side of the position. A chart that draws land there promises no water, whatever `depth`
// is.
pub data Charted {
  depth: Depth,
  sounding: Sounding,
  deep_contour: Depth?,
  is_land: Bool,
  notice: Number? = none,
}

pub fn Charted.is_from_contour(self) -> Bool { @notice is none and @depth != @sounding.depth }

// Whether this is what a mariner reads at the position from this chart's own soundings,
// contours and coastline.
pub spec fn is_read_from(chart: Chart, position: Position, shown: Charted) -> Bool {
  printed = soundings.printed_on(chart)
  distance = position.separation(shown.sounding.position)
  is_nearest = every other in printed {
    position.separation(other.position) > distance
      or (position.separation(other.position) == distance and other.depth <= shown.sounding.depth)
  }

  span = layers.span_at(chart, position)
  promised = match span.least {
    some(least) if least > shown.sounding.depth => least
    else => shown.sounding.depth
  }

  is_between_contours = match span.most {
    some(most) if most < promised => shown.depth == most
    else => shown.depth == promised
  }

  printed.has(shown.sounding)
    and is_nearest
    and is_between_contours
    and shown.deep_contour == span.most
    and shown.is_land == layers.is_inside_coastline(chart, position)
}

// The printed depth, which no Notice changes.
pub fn on(chart: Chart, position: Position) -> Charted {
  claim is_read_from(chart, position, result) and result.notice is none

  span = layers.span_at(chart, position)
  Nearest { sounding, depth } = interpret(soundings.printed_on(chart), span, position)
  Charted {
    depth,
    sounding,
    deep_contour: span.most,
    is_land: layers.is_inside_coastline(chart, position),
  }
}

// Which issued figures count: all of them, or just those that mariners have been told of.
pub type Counting = everything | told

// Whether this is the least of the printed depth and the figures that count. A tie goes to the
// printed depth, and then to the earliest figure.
pub spec fn is_least(
  chart: Chart,
  position: Position,
  issued: [Amendment],
  counting: Counting,
  shown: Charted,
) -> Bool {
  printed = on(chart, position)
  has_its_source = if shown.notice is none {
    shown.depth == printed.depth
  } else {
    shown.depth < printed.depth and any i, source in issued {
      counts(source, chart, position, counting)
        and source.notice == shown.notice
        and source.depth == shown.depth
        and every k in 0..i {
          if counts(issued[k], chart, position, counting) { issued[k].depth > shown.depth }
        }
    }
  }

  shown.sounding == printed.sounding
    and shown.deep_contour == printed.deep_contour
    and shown.is_land == printed.is_land
    and has_its_source
    and every other in issued {
      if counts(other, chart, position, counting) { shown.depth <= other.depth }
    }
}

spec fn counts(amendment: Amendment, chart: Chart, position: Position, counting: Counting) -> Bool {
  amendment.is_near(chart, position) and (counting == :everything or amendment.is_told)
}

// What a chart shows by each way of counting.
pub data Depths { everything: Charted, told: Charted }

pub fn depths(chart: Chart, position: Position, issued: [Amendment]) -> Depths {
  claim is_least(chart, position, issued, :everything, result.everything)
  claim is_least(chart, position, issued, :told, result.told)

  printed = on(chart, position)
  Depths {
    everything: amended(printed, chart, position, issued, :everything),
    told: amended(printed, chart, position, issued, :told),
  }
}

fn amended(
  printed: Charted,
  chart: Chart,
  position: Position,
  issued: [Amendment],
  counting: Counting,
) -> Charted {
  proved require printed == on(chart, position)
  claim is_least(chart, position, issued, counting, result)

  var shown = printed
  for amendment in issued {
    if counting == :told and not amendment.is_told { continue }
    if amendment.is_near(chart, position) and amendment.depth < shown.depth {
      shown = Charted { ..shown, depth: amendment.depth, notice: amendment.notice }
    }
  }

  shown
}

// The nearest sounding, and the depth that it stands for at a position.
data Nearest { sounding: Sounding, depth: Depth }

// A sounding says nothing about the far side of a contour. Of two that are equally near, this takes
// the deeper, which would lead a ship onto the new depth.
fn interpret(printed: [Sounding], span: Span, position: Position) -> Nearest {
  require not printed.is_empty()
  spec distance = position.separation(result.sounding.position)
  claim printed.has(result.sounding)
  claim every other in printed { position.separation(other.position) >= distance }
  claim every other in printed {
    if position.separation(other.position) == distance { other.depth <= result.sounding.depth }
  }

  claim if span.most is some(most) { result.depth <= most }
  claim result.depth >= result.sounding.depth or span.most == result.depth
  claim if span.least is some(least) { result.depth >= least or span.most == result.depth }
  claim result.depth == result.sounding.depth
    or span.least == result.depth
    or span.most == result.depth

  sounding = printed.min_by(sounding => (position.separation(sounding.position), -sounding.depth))
    else panic("a list that isn't empty has a least item")
  promised = max(sounding.depth, span.least else sounding.depth)
  Nearest { sounding, depth: min(promised, span.most else promised) }
}

const here = Position { north: 5, west: 5 }
const no_contours = Span { least: none, most: none }

fn sounding(north: position.Minutes, west: position.Minutes, depth: Depth) -> Sounding {
  Sounding { position: Position { north, west }, depth }
}

test "the nearest sounding is found by distance, and not by minutes" {
  expect interpret([sounding(5.2, 5, 9), sounding(5, 5.3, 7)], no_contours, here).depth == 7
}

test "of two soundings that are equally near, the deeper counts" {
  expect interpret([sounding(5.1, 5, 7), sounding(4.9, 5, 9)], no_contours, here).depth == 9
}

test "a shallow sounding doesn't speak for the deep water beyond a contour" {
  expect interpret([sounding(5.1, 5, 7)], Span { least: 10, most: 20 }, here).depth == 10
  expect interpret([sounding(5.1, 5, 12)], Span { least: 10, most: 20 }, here).depth == 12
}

test "a deep sounding doesn't speak for the shallows inside a contour" {
  expect interpret([sounding(5.1, 5, 28)], Span { least: 0, most: 5 }, here).depth == 5
  expect interpret([sounding(5.1, 5, 3)], Span { least: none, most: 0 }, here).depth == 0
}
