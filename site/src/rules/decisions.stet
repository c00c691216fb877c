// Puts a report to each chart that covers it.
import ../sea/layers
import ./amendments { Amendment }
import ./charted { Charted }
import ./charts { Chart, is_largest_scale }
import ./depth { Depth }
import ./policy { Action, Rule, Setting }
import ./report { Report, exact_depth }
import ./rounding { Figure }
import ./wrecks

// `figure` is the new depth as this chart would print it.
pub data Decision { chart: Chart, charted: Charted, figure: Figure, rule: Rule }

pub fn Decision.action(self) -> Action { @rule.action }

pub fn decide(report: Report, issued: [Amendment]) -> List<Decision> {
  // A claim says nothing about a call that doesn't return, so all the others rest on these two.
  claim never panics
  claim terminates

  // Every chart that covers the position gets exactly one decision, and no other chart gets any.
  claim every chart: Chart {
    result.count(decision => decision.chart == chart)
      == if chart.covers(report.position) { 1 } else { 0 }
  }

  claim every i in 1..result.size { result[i - 1].chart.number < result[i].chart.number }
  claim every decision in result { decision == decide_for(decision.chart, report, issued) }

  charts.covering(report.position).map(chart => decide_for(chart, report, issued))
}

// The terms of rule 1, for a chart that shows this depth.
spec fn is_wreck_to_mark(chart: Chart, report: Report, shown: Depth) -> Bool {
  report.feature is :wreck | :obstruction
    and report.endangers_ships()
    and shown <= report.depth()
    and not layers.is_inside_coastline(chart, report.position)
    and chart.covers(report.position)
    and is_largest_scale(chart, report.position)
    and chart.survey_year <= report.day.year
    and every level in layers.contour_levels(chart) {
      if layers.is_inside_contour(chart, level, report.position) { report.depth() < level }
    }
}

pub fn decide_for(chart: Chart, report: Report, issued: [Amendment]) -> Decision {
  claim never panics
  claim terminates
  claim result.chart == chart and result.figure.style == chart.style

  // The depth that it's compared with comes from this chart, at the reported position. Every
  // issued figure counts, except that a warning goes by what mariners have been told.
  spec counting = if result.action() == :warning { charted.Counting.told } else { :everything }
  claim charted.is_least(chart, report.position, issued, counting, result.charted)

  // The depth that's printed is never deeper than the one that was found.
  spec printed = rounding.meaning(result.figure)
  claim printed <= report.depth().units
  claim rounding.is_rounded_from(exact_depth(report), chart.style, result.figure)

  // A notice makes a chart shallower, unless it's there to mark a wreck or an obstruction.
  claim if result.action() != :next_edition and result.rule != :unmarked_wreck {
    printed < result.charted.depth.units
  }

  // No notice puts a depth inside a contour that warns of less water than that.
  claim every level in layers.contour_levels(chart) {
    if result.action() != :next_edition
        and layers.is_inside_contour(chart, level, report.position) {
      printed < level.units
    }
  }

  // Rule 1 marks a wreck or an obstruction just on its terms, and only until a Notice has done so.
  spec is_to_mark = is_wreck_to_mark(chart, report, result.charted.depth)
  spec is_marked = any amendment in issued {
    wrecks.is_mark_of(amendment, report.feature, chart, report.position)
      and amendment.depth <= report.depth()
  }

  claim (result.rule == :unmarked_wreck) == (is_to_mark and not is_marked)
  claim if is_to_mark and not is_marked { result.action() == :correction }

  // A chart that draws land promises no water, so it waits by rule 2 whatever the report.
  spec is_land = layers.is_inside_coastline(chart, report.position)
  claim if is_land {
    result.rule == :already_shown and result.action() == :next_edition
  }

  // A danger that mariners haven't been told of is broadcast for each chart that they steer by,
  // unless its own survey is more recent.
  claim (result.action() == :warning)
    == (not is_land
      and report.depth() < charted.depths(chart, report.position, issued).told.depth
      and report.endangers_ships()
      and chart.survey_year <= report.day.year
      and (chart.scale < 150_000 or is_largest_scale(chart, report.position)))

  // Any other danger is corrected, even if it's only one by the doubt or the clearance.
  spec is_danger =
    not is_land and report.depth() < result.charted.depth and report.endangers_ships()
  claim if is_danger { result.action() != :next_edition }

  // A later survey overrules anything that's harmless.
  claim if chart.survey_year > report.day.year and not is_danger {
    result.action() == :next_edition
  }

  // Otherwise a harmless depth is corrected just when it's enough shallower, and not in deep water.
  claim if not is_land and chart.survey_year <= report.day.year and not report.endangers_ships() {
    (result.action() == :correction)
      == (policy.is_enough_shallower(report.depth(), result.charted.depth) and report.depth() < 30)
  }

  basis(chart, report, issued).decide(report.depth())
}

// All that a chart's decision rests on apart from the new depth, so it serves for any reading. It
// has a footing for each way of counting the issued figures.
pub type Basis { chart: Chart, everything: Footing, told: Footing }

data Footing { charted: Charted, setting: Setting }

pub fn basis(chart: Chart, report: Report, issued: [Amendment]) -> Basis {
  shown = charted.depths(chart, report.position, issued)
  marked_depth = wrecks.marked_depth(report.feature, chart, report.position, issued)
  Basis {
    chart,
    everything: footing(chart, report, shown.everything, marked_depth),
    told: footing(chart, report, shown.told, marked_depth),
  }
}

fn footing(chart: Chart, report: Report, shown: Charted, marked_depth: Depth?) -> Footing {
  setting = Setting {
    charted: shown.depth,
    is_land: shown.is_land,
    doubt: report.method.doubt,
    needed: report.ships.needed(),
    is_resurveyed: chart.was_surveyed_after(report.day),
    is_overview: chart.is_overview_at(report.position),
    is_best_chart: charts.best_at(report.position) == chart,
    fouls_gear: report.feature.fouls_gear(),
    deep_contour: shown.deep_contour,
    marked_depth,
  }

  Footing { charted: shown, setting }
}

// A Notice that has told nobody can't stand in the way of a warning.
pub fn Basis.decide(self, depth: Depth) -> Decision {
  is_warned = policy.rule_for(depth, @told.setting).action == :warning
  chosen = if is_warned { @told } else { @everything }
  Decision {
    chart: @chart,
    charted: chosen.charted,
    figure: rounding.figure(depth, @chart.style),
    rule: policy.rule_for(depth, chosen.setting),
  }
}
