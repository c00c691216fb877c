// The office's five made-up charts.
must not panic

import json { Json }
import time { Date }
import ./position { Limits, Minutes, Position }
import ./rounding { Style }

// These go from the smallest scale to the largest.
pub table Chart | number: Int | title: Str                 | scale: Int | style: Style  | survey_year: time.Year {
  sea           | 701         | "Merrow Sea"               | 200_000    | :whole_metres | 1998
  approaches    | 712         | "Approaches to Port Ansey" | 120_000    | :decimetres   | 2011
  isles         | 713         | "The Tern Isles"           | 100_000    | :fathoms      | 1936
  channel       | 724         | "Selkie Channel"           | 60_000     | :decimetres   | 2019
  harbour       | 735         | "Port Ansey"               | 30_000     | :decimetres   | 2024
}

Chart is Json

pub table limits(chart: Chart) -> Limits {
  :sea        => Limits { south: 0, north: 15, east: 0, west: 40 }
  :approaches => Limits { south: 4.5, north: 13.5, east: 2, west: 26 }
  :isles      => Limits { south: 1.5, north: 9, east: 16, west: 36 }
  :channel    => Limits { south: 6, north: 10.5, east: 9, west: 21 }
  :harbour    => Limits { south: 9.5, north: 11.75, east: 7, west: 13 }
}

// A chart at this scale or a smaller one is for planning a passage.
pub const overview_scale = 150_000

pub fn Chart.covers(self, position: Position) -> Bool {
  spec edges = limits(self)
  claim result
    == (edges.south <= position.north <= edges.north and edges.east <= position.west <= edges.west)

  limits(self).contain(position)
}

pub fn covering(position: Position) -> List<Chart> {
  claim every chart: Chart {
    result.count(other => other == chart) == if chart.covers(position) { 1 } else { 0 }
  }

  claim every i in 1..result.size { result[i - 1].number < result[i].number }

  Chart.all.filter(chart => chart.covers(position))
}

pub spec fn is_largest_scale(chart: Chart, position: Position) -> Bool {
  every other: Chart {
    if other.covers(position) { other.scale >= chart.scale }
  }
}

// The largest-scale chart that covers the position, which is the one that mariners steer by.
pub fn best_at(position: Position) -> Chart? {
  claim every chart: Chart {
    (result == chart) == (chart.covers(position) and is_largest_scale(chart, position))
  }

  Chart.all.last_where(chart => chart.covers(position))
}

// Mariners leave an overview for any chart at a larger scale.
pub fn Chart.is_overview_at(self, position: Position) -> Bool {
  claim result
    == (@scale >= 150_000 and any other: Chart { other.scale < @scale and other.covers(position) })

  @scale >= overview_scale and best_at(position) is some(best) and best.scale < @scale
}

// Only the year of a survey is known, so a reading from that same year counts as the later.
pub fn Chart.was_surveyed_after(self, day: Date) -> Bool { @survey_year > day.year }

pub fn Chart.scale_text(self) -> Text { "1:{@scale.with_commas()}" }
