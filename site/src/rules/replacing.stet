// Finds what a Notice's entry takes the place of on its chart.
import ../sea/plane { point_of }
import ./amendments { Amendment, Replaced, is_struck }
import ./charts { Chart }
import ./decisions { Decision }
import ./report { Report }
import ./rounding

// Whether the entry could replace this amendment.
spec fn is_open_to(
  decision: Decision,
  report: Report,
  issued: [Amendment],
  amendment: Amendment,
) -> Bool {
  amendment.chart == decision.chart
    and amendment.position == report.position
    and amendment.depth > rounding.round_down(report.depth(), decision.chart.style)
    and (amendment.feature is not some(:wreck | :obstruction)
      or amendment.feature == report.feature)
    and not is_struck(amendment.as_replaced(), decision.chart, issued)
}

pub fn target(decision: Decision, report: Report, issued: [Amendment]) -> Replaced? {
  claim never panics
  claim terminates

  // Nothing is replaced twice.
  claim if result is some(replaced) { not is_struck(replaced, decision.chart, issued) }

  // It's the earliest amendment that it could be, and otherwise the sounding.
  spec printed = Replaced.sounding(decision.charted.sounding)
  claim if any amendment in issued { is_open_to(decision, report, issued, amendment) } {
    any i, amendment in issued {
      result == amendment.as_replaced()
        and is_open_to(decision, report, issued, amendment)
        and every k in 0..i { not is_open_to(decision, report, issued, issued[k]) }
    }
  } else if replaces_sounding(decision, report) and not is_struck(printed, decision.chart, issued) {
    result == printed
  } else {
    result is none
  }

  struck = amendments.struck_on(decision.chart, issued)
  earliest = issued.first_where(amendment => {
    supersedes(decision.chart, report, amendment) and not struck.has(amendment.as_replaced())
  })

  if earliest is some(amendment) { return amendment.as_replaced() }
  sounding = Replaced.sounding(decision.charted.sounding)
  if replaces_sounding(decision, report) and not struck.has(sounding) { sounding } else { none }
}

// Whether the entry would say all that this amendment does, and with less water.
fn supersedes(chart: Chart, report: Report, amendment: Amendment) -> Bool {
  amendment.chart == chart
    and amendment.position == report.position
    and amendment.depth > rounding.round_down(report.depth(), chart.style)
    and not (amendment.feature is some(marked) and marked.fouls_gear() and marked != report.feature)
}

// Two soundings that are nearer than this on a sheet would be printed over each other.
const least_gap = 14.0

fn replaces_sounding(decision: Decision, report: Report) -> Bool {
  // A correction never rubs out a sounding that's shallower than the one it adds.
  claim if result { decision.charted.sounding.depth > report.depth() }

  sounding = decision.charted.sounding
  gap = point_of(sounding.position).distance_to(point_of(report.position))
  sounding.depth > report.depth() and gap * plane.sheet_units_per_mile(decision.chart) < least_gap
}
