// What the entries of issued Notices have put on the charts.
import json { Json }
import time
import ../sea/soundings { Sounding }
import ./charts { Chart }
import ./depth { Depth }
import ./position { Position }
import ./report { Feature }

// The number of a Notice, a warning or a bulletin, within its year.
pub data Number is Json { serial: Int, year: time.Year }

pub fn Number.text(self) -> Text { "{@serial}/{@year}" }

// What one entry has put on its chart, which the page calls an issued figure. Its depth has already
// been rounded in the chart's style, and `is_told` says that its Notice has been published or
// broadcast. A list of these begins with the earliest.
pub data Amendment {
  chart: Chart,
  position: Position,
  depth: Depth,
  feature: Feature?,
  notice: Number,
  is_told: Bool,
  replaces: Replaced?,
}

// What an entry strikes through on its own chart. A `figure` is an earlier amendment, and keeps
// that name because saved registers have it.
pub type Replaced = sounding(Sounding) | figure(notice: Number, depth: Depth)
Replaced is Json

pub fn Amendment.as_replaced(self) -> Replaced { :figure(@notice, @depth) }

pub spec fn is_struck(target: Replaced, chart: Chart, issued: [Amendment]) -> Bool {
  any other in issued { other.chart == chart and other.replaces == target }
}

// Whether this amendment warns of all that any earlier one which it strikes out did.
pub spec fn rubs_out_no_danger(amendment: Amendment, before: [Amendment]) -> Bool {
  amendment.replaces is not some(:figure(_, _)) or any struck in before {
    amendment.replaces == struck.as_replaced()
      and amendment.chart == struck.chart
      and amendment.position == struck.position
      and amendment.depth < struck.depth
      and (amendment.feature == struck.feature or struck.feature is not some(:wreck | :obstruction))
  }
}

pub fn struck_on(chart: Chart, issued: [Amendment]) -> Set<Replaced> {
  claim every target: Replaced { result.has(target) == is_struck(target, chart, issued) }

  var struck = Set<Replaced>()
  for amendment in issued {
    if amendment.chart == chart and amendment.replaces is some(target) { struck.add(target) }
  }

  struck
}

// The greatest separation that's within 100 m.
const reach = 116

// A separation is a square, in units of 926 cm.
pub spec fn are_within_100_m(one: Position, other: Position) -> Bool {
  one.separation(other) * 926 * 926 <= 10_000 * 10_000
}

pub fn is_in_reach(one: Position, other: Position) -> Bool {
  claim result == are_within_100_m(one, other)

  one.separation(other) <= reach
}

pub fn Amendment.is_near(self, chart: Chart, position: Position) -> Bool {
  claim result == (@chart == chart and are_within_100_m(position, @position))

  @chart == chart and is_in_reach(position, @position)
}
