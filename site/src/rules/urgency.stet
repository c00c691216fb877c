// Proofs of what can make a report more urgent or less, and of what can't.
import ../sea/layers
import ./amendments { Amendment }
import ./charted
import ./charts { Chart, is_largest_scale }
import ./decisions { Decision, decide, decide_for }
import ./depth { Reading, Tide }
import ./outcomes { is_on_land }
import ./report { Feature, Method, Report, Ships }

spec fn is_at_least_as_urgent(worse: [Decision], before: [Decision]) -> Bool {
  worse.size == before.size and every i in 0..before.size {
    worse[i].chart == before[i].chart
      and worse[i].action().urgency() >= before[i].action().urgency()
  }
}

pub proof fn shallower_reading_is_never_less_urgent(
  report: Report,
  reading: Reading,
  issued: [Amendment],
) {
  require reading <= report.reading
  claim is_at_least_as_urgent(decide(Report { ..report, reading }, issued), decide(report, issued))

  // It holds for each chart by itself.
  prove every chart: Chart {
    decide_for(chart, Report { ..report, reading }, issued).action().urgency()
      >= decide_for(chart, report, issued).action().urgency()
  }
}

// The same goes for a higher tide, a less reliable method and deeper ships.
pub proof fn worse_answers_are_never_less_urgent(
  report: Report,
  tide: Tide,
  method: Method,
  ships: Ships,
  issued: [Amendment],
) {
  require tide >= report.tide
    and Int(method) >= Int(report.method)
    and Int(ships) >= Int(report.ships)
  claim is_at_least_as_urgent(
    decide(Report { ..report, tide, method, ships }, issued),
    decide(report, issued),
  )
}

// Calling a shoal anything else is never less urgent, and warns of the same charts. It changes only
// the largest-scale chart's decision, and only if that would have waited.
pub proof fn naming_a_shoal_only_adds_a_correction(
  report: Report,
  feature: Feature,
  chart: Chart,
  issued: [Amendment],
) {
  require report.feature == :shoal

  spec shoal = decide_for(chart, report, issued)
  spec named = decide_for(chart, Report { ..report, feature }, issued)
  claim named.action().urgency() >= shoal.action().urgency()
  claim (named.action() == :warning) == (shoal.action() == :warning)
  claim named == shoal
    or (shoal.action() == :next_edition and is_largest_scale(chart, report.position))
}

// The verdict at the top of the page follows the same rule as each chart.
pub proof fn shallower_reading_never_eases_the_verdict(
  report: Report,
  reading: Reading,
  issued: [Amendment],
) {
  require reading <= report.reading
  claim if outcomes.of(report.position, decide(report, issued)) is :decided(before) {
    outcomes.of(report.position, decide(Report { ..report, reading }, issued)) is :decided(after)
      and after.urgency() >= before.urgency()
  }

  shallower_reading_is_never_less_urgent(report, reading, issued)
}

// If a ship that trusted this chart could ground, mariners are told before the next edition, and by
// radio if it's a chart to steer by. This goes by the bare draught and not by the policy's sums, so
// that it would catch a mistake in those.
pub proof fn hidden_danger_never_waits(report: Report, chart: Chart, issued: [Amendment]) {
  require not layers.is_inside_coastline(chart, report.position)
  require report.depth() < decide_for(chart, report, issued).charted.depth
  require report.depth() < report.ships.draught

  spec action = decide_for(chart, report, issued).action()
  claim action != :next_edition
  claim if chart.scale < 150_000 and chart.survey_year <= report.day.year { action == :warning }
}

// If the chart that a ship steers by hides ground that it would strike, the verdict is to warn it.
// A Notice that has told nobody makes no difference to that.
pub proof fn hidden_danger_is_broadcast(report: Report, chart: Chart, issued: [Amendment]) {
  require chart.covers(report.position) and chart.survey_year <= report.day.year
  require is_largest_scale(chart, report.position) and not is_on_land(report.position)
  require report.depth() < charted.depths(chart, report.position, issued).told.depth
  require report.depth() < report.ships.draught
  claim outcomes.of(report.position, decide(report, issued)) == :decided(:warning)

  // That chart gets a warning, and its decision is among those that the verdict goes by.
  prove decide_for(chart, report, issued).action() == :warning
  prove any decision in decide(report, issued) { decision.chart == chart }
}

// A depth gets the same decisions whatever its unit, its tide, its time of day or its reporter,
// and whether it's called a shoal or a rock.
pub proof fn only_the_depth_matters(report: Report, other: Report, issued: [Amendment]) {
  require other.depth() == report.depth() and other.position == report.position
  require other.day.year == report.day.year
  require other.method == report.method and other.ships == report.ships
  require other.feature == report.feature
    or (other.feature is :shoal | :rock and report.feature is :shoal | :rock)
  claim decide(other, issued) == decide(report, issued)
}
