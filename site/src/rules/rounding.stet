// How a depth is rounded to be printed. It's always toward the shallower value, so ground that
// dries is shown as higher than it is.
must not panic

import ./depth { Depth, Hundredths, Metres, fathom, foot }

// The ways in which a chart prints its depths.
pub table Style | label: Str {
  decimetres    | "Metres and tenths"
  whole_metres  | "Whole metres"
  fathoms       | "Fathoms and feet"
}

// A depth in the parts that a chart prints, such as 7 metres and 4 tenths, or 3 fathoms and 2 feet.
pub data Figure { style: Style, dries: Bool, whole: Int, part: Int }

// The depth that a mariner takes a figure to mean, in millionths of a metre.
pub spec fn meaning(figure: Figure) -> Int {
  size = if figure.style == :fathoms {
    figure.whole * 1_828_800 + figure.part * 304_800
  } else {
    figure.whole * 1_000_000 + figure.part * 100_000
  }

  if figure.dries { -size } else { size }
}

// Charts print deep water more coarsely, since a tenth of a metre matters less there.
fn step(depth: Depth, style: Style) -> Metres {
  match style {
    :decimetres => if depth < 21 { 0.1 } else if depth < 31 { 0.5 } else { 1 }
    :whole_metres => 1
    :fathoms => if depth < fathom * 11 { foot } else { fathom }
  }
}

pub fn figure(depth: Depth, style: Style) -> Figure {
  // A chart never promises more water than there is.
  claim meaning(result) <= depth.units

  // It gives up less than one of its steps, and in shallow water that's the finest that it has.
  claim depth.units - meaning(result) < if style == :fathoms { 1_828_800 } else { 1_000_000 }
  claim if depth < 20 and style == :decimetres { depth.units - meaning(result) < 100_000 }
  claim if depth < 20 and style == :fathoms { depth.units - meaning(result) < 304_800 }
  claim result.style == style and result.dries == (depth < 0)
  claim result.whole >= 0 and 0 <= result.part < if style == :fathoms { 6 } else { 10 }

  rounded = round_down(depth, style).units
  (whole, part) = if style == :fathoms { (fathom.units, foot.units) } else { (1_000_000, 100_000) }
  Figure {
    style,
    dries: rounded < 0,
    whole: rounded.abs() / whole,
    part: rounded.abs() % whole / part,
  }
}

// The depth that a chart in this style would print.
pub fn round_down(depth: Depth, style: Style) -> Metres {
  claim result <= depth

  size = step(depth, style).units
  Metres.units(depth.units.floor_div(size) * size)
}

// The page's own working is shown to the centimetre.
pub fn to_centimetres(depth: Metres) -> Hundredths {
  claim result.units * 10_000 <= depth.units < (result.units + 1) * 10_000

  Hundredths.units(depth.units.floor_div(10_000))
}

pub proof fn shallower_never_prints_deeper(shallow: Depth, deep: Depth, style: Style) {
  require shallow <= deep
  claim meaning(figure(shallow, style)) <= meaning(figure(deep, style))
}

pub fn Figure.text(self) -> Text {
  size = match @style {
    :decimetres => if @part == 0 and @whole >= 21 { "{@whole} m" } else { "{@whole}.{@part} m" }
    :whole_metres => "{@whole} m"
    :fathoms if @whole == 0 => "{@part} ft"
    :fathoms => if @part == 0 { "{@whole} fm" } else { "{@whole} fm {@part} ft" }
  }

  if @dries { "dries {size}" } else { size }
}
