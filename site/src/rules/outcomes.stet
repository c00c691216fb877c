// The verdict on a report as a whole, from its position and its charts' decisions.
import ../sea/layers
import ./charts { Chart, is_largest_scale }
import ./decisions { Decision }
import ./policy { Action }
import ./position { Position }

// Only `decided` is a yes or a no.
pub type Outcome = off_the_charts | on_land(Chart) | decided(Action)

pub fn of(position: Position, decided: [Decision]) -> Outcome {
  claim never panics
  claim terminates

  // A position on land is a slip, and what was found elsewhere may be a danger.
  claim (result is :on_land(_)) == is_on_land(position)
  claim match result {
    :off_the_charts => decided.is_empty()
    :on_land(chart) => is_land_by(chart, position)
    :decided(action) => most_urgent(decided) == action
  }

  if chart_showing_land(position) is some(chart) { return :on_land(chart) }
  :decided(most_urgent(decided) else return :off_the_charts)
}

fn most_urgent(decided: [Decision]) -> Action? {
  claim never panics
  claim terminates
  claim (result is none) == decided.is_empty()
  claim if result is some(action) {
    (any decision in decided { decision.action() == action })
      and every decision in decided { decision.action().urgency() <= action.urgency() }
  }

  decided.max_by(decision => decision.action().urgency())?.action()
}

// A position is on land if the largest-scale chart that covers it draws it so.
spec fn is_land_by(chart: Chart, position: Position) -> Bool {
  chart.covers(position)
    and is_largest_scale(chart, position)
    and layers.is_inside_coastline(chart, position)
}

pub spec fn is_on_land(position: Position) -> Bool {
  any chart: Chart { is_land_by(chart, position) }
}

// The chart that puts the position on land, if it's on land.
pub fn chart_showing_land(position: Position) -> Chart? {
  claim never panics
  claim terminates
  claim every chart: Chart { (result == chart) == is_land_by(chart, position) }

  best = try charts.best_at(position)
  if layers.is_inside_coastline(best, position) { best } else { none }
}
