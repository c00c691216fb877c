// Puts a report to each chart that covers it.
import ../sea/layers
import ./amendments { Amendment }
import ./charted { Charted }
import ./charts { Chart, is_largest_scale }
import ./depth { Depth, Reading, Tide }
import ./policy { Action, Rule, Setting }
import ./position { Position }
import ./report { Feature, Method, Report, Ships, exact_depth }
import ./rounding { Figure }
import ./wrecks

// `figure` is the new depth as this chart would print it.
pub data Decision { chart: Chart, charted: Charted, figure: Figure, rule: Rule }

pub fn Decision.action(self) -> Action { @rule.action }

pub fn decide(report: Report, issued: [Amendment]) -> List<Decision> {
  // A claim says nothing about a call that doesn't return, so all the others rest on these two.
  claim never panics
  claim terminates

  // Every chart that covers the position gets exactly one decision, and no other chart gets any.
  claim every chart: Chart {
    result.count(decision => decision.chart == chart)
      == if chart.covers(report.position) { 1 } else { 0 }
  }

  claim every i in 1..result.size { result[i - 1].chart.number < result[i].chart.number }
  claim every decision in result { decision == decide_for(decision.chart, report, issued) }

  charts.covering(report.position).map(chart => decide_for(chart, report, issued))
}

// A position is on land if the largest-scale chart that covers it draws it so.
spec fn is_land_by(chart: Chart, position: Position) -> Bool {
  chart.covers(position)
    and is_largest_scale(chart, position)
    and layers.is_inside_coastline(chart, position)
}

pub spec fn is_on_land(position: Position) -> Bool {
  any chart: Chart { is_land_by(chart, position) }
}

// The chart that puts the position on land, if it's on land.
pub fn chart_showing_land(position: Position) -> Chart? {
  claim never panics
  claim terminates
  claim every chart: Chart { (result == chart) == is_land_by(chart, position) }

  best = try charts.best_at(position)
  if layers.is_inside_coastline(best, position) { best } else { none }
}

// The terms of rule 1, for a chart that shows this depth.
spec fn is_wreck_to_mark(chart: Chart, report: Report, shown: Depth) -> Bool {
  report.feature is :wreck | :obstruction
    and report.endangers_ships()
    and shown <= report.depth()
    and not layers.is_inside_coastline(chart, report.position)
    and chart.covers(report.position)
    and is_largest_scale(chart, report.position)
    and chart.survey_year <= report.day.year
    and every level in layers.contour_levels(chart) {
      if layers.is_inside_contour(chart, level, report.position) { report.depth() < level }
    }
}

pub fn decide_for(chart: Chart, report: Report, issued: [Amendment]) -> Decision {
  claim never panics
  claim terminates
  spec printed = rounding.meaning(result.figure)
  spec is_land = layers.is_inside_coastline(chart, report.position)
  spec is_news = not is_land and report.depth() < result.charted.depth
  spec is_hidden_danger = is_news and report.depth() < report.ships.draught
  claim result.chart == chart and result.figure.style == chart.style

  // The depth that it's compared with comes from this chart, at the reported position. Every
  // issued figure counts, except that a warning goes by what mariners have been told.
  spec counting = if result.action() == :warning { charted.Counting.told } else { :everything }
  claim charted.is_least(chart, report.position, issued, counting, result.charted)

  // The depth that's printed is never deeper than the one that was found.
  claim printed <= report.depth().units
  claim rounding.is_rounded_from(exact_depth(report), chart.style, result.figure)

  // Nobody is alarmed by radio about a depth that every ship clears.
  claim if result.action() == :warning { report.endangers_ships() }

  // A chart that draws land promises no water, so it waits by rule 2 whatever the report.
  claim if is_land {
    result.rule == :already_shown and result.action() == :next_edition
  }

  // A notice makes a chart shallower, unless it's there to mark a wreck or an obstruction.
  claim if result.action() != :next_edition and result.rule != :unmarked_wreck {
    printed < result.charted.depth.units
  }

  // No notice puts a depth inside a contour that warns of less water than that.
  claim every level in layers.contour_levels(chart) {
    if result.action() != :next_edition
        and layers.is_inside_contour(chart, level, report.position) {
      printed < level.units
    }
  }

  // If a ship that trusted this chart could ground, mariners are told before the next edition.
  claim if is_hidden_danger { result.action() != :next_edition }

  // They're told by radio if it's a chart to steer by, unless its own survey is more recent.
  claim if is_hidden_danger and chart.scale < 150_000 and chart.survey_year <= report.day.year {
    result.action() == :warning
  }

  // An overview gets the warning too, where there's no better chart to steer by.
  claim (result.action() == :warning)
    == (not is_land
      and report.depth() < charted.depths(chart, report.position, issued).told.depth
      and report.endangers_ships()
      and chart.survey_year <= report.day.year
      and (chart.scale < 150_000 or is_largest_scale(chart, report.position)))

  // Any other danger is corrected, even if it's only one by the doubt or the clearance.
  spec is_danger = is_news and report.endangers_ships()
  claim if is_danger { result.action() != :next_edition }

  // A wreck or an obstruction is marked just on the policy's terms, and only until a Notice has it.
  spec is_to_mark = is_wreck_to_mark(chart, report, result.charted.depth)
  spec is_marked = any amendment in issued {
    wrecks.is_mark_of(amendment, report.feature, chart, report.position)
      and amendment.depth <= report.depth()
  }

  claim (result.rule == :unmarked_wreck) == (is_to_mark and not is_marked)
  claim if is_to_mark and not is_marked { result.action() == :correction }

  // A later survey overrules anything that's harmless.
  claim if chart.survey_year > report.day.year and not is_danger {
    result.action() == :next_edition
  }

  // Otherwise a harmless depth is corrected just when it's enough shallower, and not in deep water.
  claim if not is_land and chart.survey_year <= report.day.year and not report.endangers_ships() {
    (result.action() == :correction)
      == (policy.is_enough_shallower(report.depth(), result.charted.depth) and report.depth() < 30)
  }

  basis(chart, report, issued).decide(report.depth())
}

// All that a chart's decision rests on apart from the new depth, so it serves for any reading. It
// has a footing for each way of counting the issued figures.
pub type Basis { chart: Chart, everything: Footing, told: Footing }

data Footing { charted: Charted, setting: Setting }

pub fn basis(chart: Chart, report: Report, issued: [Amendment]) -> Basis {
  shown = charted.depths(chart, report.position, issued)
  marked_depth = wrecks.marked_depth(report.feature, chart, report.position, issued)
  Basis {
    chart,
    everything: footing(chart, report, shown.everything, marked_depth),
    told: footing(chart, report, shown.told, marked_depth),
  }
}

fn footing(chart: Chart, report: Report, shown: Charted, marked_depth: Depth?) -> Footing {
  setting = Setting {
    charted: shown.depth,
    is_land: shown.is_land,
    doubt: report.method.doubt,
    needed: report.ships.needed(),
    is_resurveyed: chart.was_surveyed_after(report.day),
    is_overview: chart.is_overview_at(report.position),
    is_best_chart: charts.best_at(report.position) == chart,
    fouls_gear: report.feature.fouls_gear(),
    deep_contour: shown.deep_contour,
    marked_depth,
  }

  Footing { charted: shown, setting }
}

// A Notice that has told nobody can't stand in the way of a warning.
pub fn Basis.decide(self, depth: Depth) -> Decision {
  is_warned = policy.rule_for(depth, @told.setting).action == :warning
  chosen = if is_warned { @told } else { @everything }
  Decision {
    chart: @chart,
    charted: chosen.charted,
    figure: rounding.figure(depth, @chart.style),
    rule: policy.rule_for(depth, chosen.setting),
  }
}

// The office's answer as a whole. Only `decided` is a yes or a no.
pub type Outcome = off_the_charts | on_land(Chart) | decided(Action)

pub fn outcome(position: Position, decisions: [Decision]) -> Outcome {
  claim never panics
  claim terminates

  // A position on land is a slip, and what was found elsewhere may be a danger.
  claim (result is :on_land(_)) == is_on_land(position)
  claim match result {
    :off_the_charts => decisions.is_empty()
    :on_land(chart) => is_land_by(chart, position)
    :decided(action) => most_urgent(decisions) == action
  }

  if chart_showing_land(position) is some(chart) { return :on_land(chart) }
  :decided(most_urgent(decisions) else return :off_the_charts)
}

fn most_urgent(decisions: [Decision]) -> Action? {
  claim never panics
  claim terminates
  claim (result is none) == decisions.is_empty()
  claim if result is some(action) {
    (any decision in decisions { decision.action() == action })
      and every decision in decisions { decision.action().urgency() <= action.urgency() }
  }

  decisions.max_by(decision => decision.action().urgency())?.action()
}

spec fn is_at_least_as_urgent(worse: [Decision], before: [Decision]) -> Bool {
  worse.size == before.size and every i in 0..before.size {
    worse[i].chart == before[i].chart
      and worse[i].action().urgency() >= before[i].action().urgency()
  }
}

pub proof fn shallower_reading_is_never_less_urgent(
  report: Report,
  reading: Reading,
  issued: [Amendment],
) {
  require reading <= report.reading
  claim is_at_least_as_urgent(decide(Report { ..report, reading }, issued), decide(report, issued))

  // It holds for each chart by itself.
  prove every chart: Chart {
    decide_for(chart, Report { ..report, reading }, issued).action().urgency()
      >= decide_for(chart, report, issued).action().urgency()
  }
}

// The same goes for a higher tide, a less reliable method and deeper ships.
pub proof fn worse_answers_are_never_less_urgent(
  report: Report,
  tide: Tide,
  method: Method,
  ships: Ships,
  issued: [Amendment],
) {
  require tide >= report.tide
    and Int(method) >= Int(report.method)
    and Int(ships) >= Int(report.ships)
  claim is_at_least_as_urgent(
    decide(Report { ..report, tide, method, ships }, issued),
    decide(report, issued),
  )
}

// Calling a shoal anything else is never less urgent, and warns of the same charts. It changes only
// the largest-scale chart's decision, and only if that would have waited.
pub proof fn naming_a_shoal_only_adds_a_correction(
  report: Report,
  feature: Feature,
  chart: Chart,
  issued: [Amendment],
) {
  require report.feature == :shoal

  spec shoal = decide_for(chart, report, issued)
  spec named = decide_for(chart, Report { ..report, feature }, issued)
  claim named.action().urgency() >= shoal.action().urgency()
  claim (named.action() == :warning) == (shoal.action() == :warning)
  claim named == shoal
    or (shoal.action() == :next_edition and is_largest_scale(chart, report.position))
}

// The verdict at the top of the page follows the same rule as each chart.
pub proof fn shallower_reading_never_eases_the_verdict(
  report: Report,
  reading: Reading,
  issued: [Amendment],
) {
  require reading <= report.reading
  claim if outcome(report.position, decide(report, issued)) is :decided(before) {
    outcome(report.position, decide(Report { ..report, reading }, issued)) is :decided(after)
      and after.urgency() >= before.urgency()
  }

  shallower_reading_is_never_less_urgent(report, reading, issued)
}

// If the chart that a ship steers by hides ground that it would strike, the verdict is to warn it.
// A Notice that has told nobody makes no difference to that.
pub proof fn hidden_danger_is_broadcast(report: Report, chart: Chart, issued: [Amendment]) {
  require chart.covers(report.position) and chart.survey_year <= report.day.year
  require is_largest_scale(chart, report.position) and not is_on_land(report.position)
  require report.depth() < charted.depths(chart, report.position, issued).told.depth
  require report.depth() < report.ships.draught
  claim outcome(report.position, decide(report, issued)) == :decided(:warning)

  // That chart gets a warning, and its decision is among those that the verdict goes by.
  prove decide_for(chart, report, issued).action() == :warning
  prove any decision in decide(report, issued) { decision.chart == chart }
}

// A depth gets the same decisions whatever its unit, its tide, its time of day or its reporter,
// and whether it's called a shoal or a rock.
pub proof fn only_the_depth_matters(report: Report, other: Report, issued: [Amendment]) {
  require other.depth() == report.depth() and other.position == report.position
  require other.day.year == report.day.year
  require other.method == report.method and other.ships == report.ships
  require other.feature == report.feature
    or (other.feature is :shoal | :rock and report.feature is :shoal | :rock)
  claim decide(other, issued) == decide(report, issued)
}

// Whether the figures went from `before` to `after` by issuing this report.
pub spec fn is_issue_of(report: Report, before: [Amendment], after: [Amendment]) -> Bool {
  before.size <= after.size
    and (every i, figure in before { after[i] == figure })
    and (every i in before.size..after.size { after[i].position == report.position })
    and (every i in before.size..after.size { after[i].depth <= report.depth() })
    and every decision in decide(report, before) {
      decision.action() == :next_edition or any figure in after {
        figure.chart == decision.chart
          and figure.position == report.position
          and figure.feature == report.feature
          and figure.depth <= report.depth()
          and (figure.is_told or decision.action() != :warning)
      }
    }
}

proof fn issued_report_needs_no_notice(
  chart: Chart,
  report: Report,
  before: [Amendment],
  after: [Amendment],
) {
  require is_issue_of(report, before, after) and chart.covers(report.position)
  claim decide_for(chart, report, after).action() == :next_edition

  prove any decision in decide(report, before) { decision == decide_for(chart, report, before) }
}

// Another report's charted depth is no deeper than it was, and beyond 100 m its decision is the
// same.
spec fn is_unharmed(
  chart: Chart,
  other: Report,
  report: Report,
  before: [Amendment],
  after: [Amendment],
) -> Bool {
  (was, now) = (decide_for(chart, other, before), decide_for(chart, other, after))
  now.charted.depth <= was.charted.depth
    and (now == was or amendments.are_within_100_m(other.position, report.position))
}

proof fn issuing_does_no_harm(
  chart: Chart,
  other: Report,
  report: Report,
  before: [Amendment],
  after: [Amendment],
) {
  require is_issue_of(report, before, after)
  claim is_unharmed(chart, other, report, before, after)
}

// The report needs no further notice, and every other report is unharmed on every chart.
pub spec fn is_dealt_with(report: Report, before: [Amendment], after: [Amendment]) -> Bool {
  (every decision in decide(report, after) { decision.action() == :next_edition })
    and every other: Report {
      every chart: Chart { is_unharmed(chart, other, report, before, after) }
    }
}

pub proof fn issuing_deals_with_a_report(report: Report, before: [Amendment], after: [Amendment]) {
  require is_issue_of(report, before, after)
  claim is_dealt_with(report, before, after)

  prove every decision in decide(report, after) { decision.action() == :next_edition } by {
    issued_report_needs_no_notice(decision.chart, report, before, after)
  }

  prove every other: Report {
    every chart: Chart { is_unharmed(chart, other, report, before, after) }
  } by {
    issuing_does_no_harm(chart, other, report, before, after)
  }
}
