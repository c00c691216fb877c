// How a depth is rounded to be printed. It's always toward the shallower value, so ground that
// dries is shown as higher than it is.
must not panic

import ./depth { Depth, Hundredths, Metres, fathom, foot }

// The ways in which a chart prints its depths.
pub table Style | label: Str {
  decimetres    | "Metres and tenths"
  whole_metres  | "Whole metres"
  fathoms       | "Fathoms and feet"
}

// A depth in the parts that a chart prints, such as 7 metres and 4 tenths, or 3 fathoms and 2 feet.
// Only this file can make one, so every figure on the page has been through `figure`.
pub type Figure {
  pub readonly style: Style,
  pub readonly dries: Bool,
  pub readonly whole: Int,
  pub readonly part: Int,
}
  claim @whole >= 0 and @part >= 0
  claim @part < match @style {
    :decimetres => 10
    :whole_metres => 1
    :fathoms => 6
  }

// The depth that a mariner takes a figure to mean, in millionths of a metre.
pub spec fn meaning(figure: Figure) -> Int {
  size = if figure.style == :fathoms {
    figure.whole * 1_828_800 + figure.part * 304_800
  } else {
    figure.whole * 1_000_000 + figure.part * 100_000
  }

  if figure.dries { -size } else { size }
}

// Charts print deep water more coarsely, since a tenth of a metre matters less there.
fn step(depth: Depth, style: Style) -> Metres {
  match style {
    :decimetres => if depth < 21 { 0.1 } else if depth < 31 { 0.5 } else { 1 }
    :whole_metres => 1
    :fathoms => if depth < fathom * 11 { foot } else { fathom }
  }
}

// The rounding rule, in millionths of a metre: of the style's steps, take the last that isn't
// deeper.
spec fn is_rounded(depth: Int, style: Style, rounded: Int) -> Bool {
  size = match style {
    :decimetres if depth < 21_000_000 => 100_000
    :decimetres if depth < 31_000_000 => 500_000
    :decimetres | :whole_metres => 1_000_000
    :fathoms => if depth < 11 * 1_828_800 { 304_800 } else { 1_828_800 }
  }

  rounded % size == 0 and rounded <= depth < rounded + size
}

pub spec fn is_rounded_from(depth: Int, style: Style, figure: Figure) -> Bool {
  figure.style == style and is_rounded(depth, style, meaning(figure))
}

pub fn figure(depth: Depth, style: Style) -> Figure {
  claim is_rounded_from(depth.units, style, result)

  // A chart never promises more water than there is.
  claim meaning(result) <= depth.units

  // It gives up less than one of its steps, and in shallow water that's the finest that it has.
  claim depth.units - meaning(result) < if style == :fathoms { 1_828_800 } else { 1_000_000 }
  claim if depth < 20 and style == :decimetres { depth.units - meaning(result) < 100_000 }
  claim if depth < 20 and style == :fathoms { depth.units - meaning(result) < 304_800 }
  claim result.style == style and result.dries == (depth < 0)
  claim result.whole >= 0 and 0 <= result.part < if style == :fathoms { 6 } else { 10 }

  rounded = round_down(depth, style).units
  (whole, part) = if style == :fathoms { (fathom.units, foot.units) } else { (1_000_000, 100_000) }
  Figure {
    style,
    dries: rounded < 0,
    whole: rounded.abs() / whole,
    part: rounded.abs() % whole / part,
  }
}

// The depth that a chart in this style would print.
pub fn round_down(depth: Depth, style: Style) -> Metres {
  claim result <= depth
  claim is_rounded(depth.units, style, result.units)

  size = step(depth, style).units
  Metres.units(depth.units.floor_div(size) * size)
}

// The page's own working is shown to the centimetre.
pub fn to_centimetres(depth: Metres) -> Hundredths {
  claim result.units * 10_000 <= depth.units < (result.units + 1) * 10_000

  Hundredths.units(depth.units.floor_div(10_000))
}

pub proof fn shallower_never_prints_deeper(shallow: Depth, deep: Depth, style: Style) {
  require shallow <= deep
  claim meaning(figure(shallow, style)) <= meaning(figure(deep, style))
}

// The length that a mariner takes words such as "7.4 m" or "3 fathoms 2 feet" to mean, in
// millionths of a metre. It's none if they aren't a length.
pub spec fn length_in(words: Str) -> Int? {
  (number, some(rest)) = words.cut(' ') else return none
  (unit, more) = rest.cut(' ')
  if more is some(feet) {
    (count, some(name)) = feet.cut(' ') else return none
    return (try in_unit(number, unit)) + (try in_unit(count, name))
  }

  in_unit(number, unit)
}

spec fn in_unit(number: Str, unit: Str) -> Int? {
  if unit == "fm" or unit == "fathom" or unit == "fathoms" {
    return (try number.to_int()) * 1_828_800
  }

  if unit == "ft" or unit == "foot" or unit == "feet" { return (try number.to_int()) * 304_800 }
  if unit != "m" and unit != "metres" { return none }
  (whole, some(tenth)) = number.cut('.') else return (try number.to_int()) * 1_000_000
  if tenth.size != 1 { return none }
  (try whole.to_int()) * 1_000_000 + (try tenth.to_int()) * 100_000
}

// As in "7.4 m" or "3 fm 2 ft". This doesn't say whether it's a depth or a height that dries.
pub fn Figure.size_text(self) -> Text {
  claim length_in(result) == meaning(self).abs()

  match @style {
    :decimetres => if @part == 0 and @whole >= 21 { "{@whole} m" } else { "{@whole}.{@part} m" }
    :whole_metres => "{@whole} m"
    :fathoms if @whole == 0 => "{@part} ft"
    :fathoms => if @part == 0 { "{@whole} fm" } else { "{@whole} fm {@part} ft" }
  }
}

// The same with no abbreviations, to be read aloud.
pub fn Figure.spoken_size(self) -> Text {
  claim length_in(result) == meaning(self).abs()

  fathoms = if @whole == 1 { "fathom" } else { "fathoms" }
  feet = if @part == 1 { "foot" } else { "feet" }
  match @style {
    :decimetres if @part > 0 or @whole < 21 => "{@whole}.{@part} metres"
    :decimetres | :whole_metres => "{@whole} metres"
    :fathoms if @whole == 0 => "{@part} {feet}"
    :fathoms if @part == 0 => "{@whole} {fathoms}"
    :fathoms => "{@whole} {fathoms} {@part} {feet}"
  }
}

pub fn Figure.text(self) -> Text {
  claim result == if @dries { "dries {@size_text()}" } else { @size_text() }

  size = @size_text()
  if @dries { "dries {size}" } else { size }
}
