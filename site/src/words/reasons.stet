// Says in words why a chart got its decision.
import ../rules/charts { Chart }
import ../rules/decisions { Decision }
import ../rules/depth { Depth }
import ../rules/policy
import ../rules/report { Report }
import ../rules/rounding
import ./phrases { metres, short_metres }

pub fn reason(decision: Decision, report: Report) -> Text {
  claim never panics
  claim terminates

  ships = report.ships.label
  later_survey = "this chart's {decision.chart.survey_year} survey is later than the reading"
  change = metres(decision.charted.depth - report.depth())
  enough = short_metres(policy.significant_change(decision.charted.depth))
  match decision.rule {
    :unmarked_wreck => "{ships} could touch, and the chart shows that little water but not the {report.feature.label.lower_ascii()}."
    :already_shown => "The chart already shows no more water than was found."
    :danger_resurveyed => "{ships} could touch, but {later_survey}."
    :danger_on_overview => "{ships} could touch, but they steer by a larger-scale chart here."
    :danger => "{ships} could touch, and the chart promises more water than there is."
    :resurveyed => "{ships} clear it, and {later_survey}."
    :deep_water =>
      "{ships} clear it, and depths of {short_metres(policy.deep_water)} or more can wait."
    :significant =>
      "{ships} clear it, but it's {change} shallower than charted, and {enough} earns a correction."
    :slight => "{ships} clear it, and it's only {change} shallower than charted. A correction takes {enough}."
  }
}

// A depth in the chart's own units.
pub fn printed(depth: Depth, chart: Chart) -> Text { rounding.figure(depth, chart.style).text() }

// What on the chart gave its depth at the position.
pub fn source(decision: Decision, report: Report) -> Text {
  claim never panics
  claim terminates

  if decision.charted.notice is some(number) { return "by Notice {number.text()}" }
  if decision.charted.depth < decision.charted.sounding.depth { return "at most, by the contour" }
  if decision.charted.is_from_contour() { return "by the contour" }
  distance = report.position.metres_to(decision.charted.sounding.position)
  "sounding {distance.round().to_int_clamped(0, 99_999).with_commas()} m away"
}
