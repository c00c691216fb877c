// Runs the register beside a plain model of its rules, on reports that crowd round one spot.
import json
import random
import time { Date }
import ../rules/amendments { Amendment }
import ../rules/charted
import ../rules/charts { Chart }
import ../rules/decisions
import ../rules/depth { Depth, Hundredths }
import ../rules/fixtures { in_the_channel }
import ../rules/policy { Action, Setting }
import ../rules/position { Position }
import ../rules/report { Feature, Report, Ships }
import ../rules/rounding
import ../sea/layers
import ../sea/plane
import ../words/cautions
import ../words/reasons
import ./listing
import ./register { Refusal, Register }

// `struck` names what it replaced: a Notice's number, or a sounding's position.
data Ink { chart: Chart, depth: Depth, mark: Text, struck: Text }
data Slip { number: Text, warning: Text?, position: Position, inks: List<Ink>, state: Text }

fn Slip.is_untold(self) -> Bool { @state == "Waiting" and @warning is none }

fn inks_on(chart: Chart, slips: [Slip]) -> List<(Slip, Ink)> {
  slips.filter(slip => slip.state != "Withdrawn").flat_map(slip => {
    slip.inks.filter(ink => ink.chart == chart).map(ink => (slip, ink))
  })
}

// This leaves out rule 1, which `is_wreck_to_mark` has.
fn action_at(shown: Depth, chart: Chart, report: Report) -> Action {
  if layers.is_inside_coastline(chart, report.position) { return :next_edition }
  policy.rule_for(report.depth(), Setting {
    charted: shown,
    is_land: false,
    doubt: report.method.doubt,
    needed: report.ships.needed(),
    is_resurveyed: chart.survey_year > report.day.year,
    is_overview: chart == :sea,
    is_best_chart: false,
    fouls_gear: false,
    deep_contour: none,
    marked_depth: none,
  }).action
}

fn is_wreck_to_mark(shown: Depth, chart: Chart, report: Report) -> Bool {
  round_it = layers.contour_levels(chart)
    .filter(level => layers.is_inside_contour(chart, level, report.position))
  report.feature is :wreck | :obstruction
    and report.endangers_ships()
    and shown <= report.depth()
    and not layers.is_inside_coastline(chart, report.position)
    and charts.covering(report.position).min_by(it => it.scale) == chart
    and chart.survey_year <= report.day.year
    and round_it.all(level => report.depth() < level)
}

// All that the rules say about one chart.
data Finding { action: Action, shown: (Depth, Text?), left_out: List<Text>, ink: Ink, entry: Text }

fn find(chart: Chart, report: Report, slips: [Slip]) -> Finding {
  printed = charted.on(chart, report.position)
  near = inks_on(chart, slips).filter(it => it.0.position.metres_to(report.position) <= 100.0)
  var told: List<(Depth, Text?)> = [(printed.depth, none)]
  var all = copy told
  for (slip, ink) in near {
    all.push((ink.depth, slip.number))
    if not slip.is_untold() { told.push((ink.depth, slip.number)) }
  }

  is_warned = action_at(told.sorted_by(it => it.0)[0].0, chart, report) == :warning
  shown = (if is_warned { told } else { all }).sorted_by(it => it.0)[0]

  own: Depth = rounding.round_down(report.depth(), chart.style)
  gone = inks_on(chart, slips).map(it => it.1.struck)
  mark = report.feature.abbreviation
  here = near.filter(it => it.0.position == report.position)
  unguarded = here.filter(it => it.1.mark == mark or it.1.mark is not "Wk" | "Obstn")
  deeper = unguarded.filter(it => it.1.depth > own and not gone.has(it.0.number))
  sounding = printed.sounding
  gap = sounding.position.metres_to(report.position) / 1852.0 * plane.sheet_units_per_mile(chart)
  var struck = "", ending = ""
  if deeper.first() is some((slip, ink)) {
    struck = slip.number
    ending = ", replacing {reasons.printed(ink.depth, chart)} from Notice {slip.number}"
  } else if sounding.depth > own and gap < 14.0 and not gone.has(sounding.position.text()) {
    struck = sounding.position.text()
    ending = ", replacing {reasons.printed(sounding.depth, chart)} close by"
  }

  is_marked = near.any(it => it.1.mark == mark and it.1.depth <= report.depth())
  needs_mark = is_wreck_to_mark(shown.0, chart, report) and not is_marked
  marked = if mark.is_empty() { "" } else { " marked “{mark}”" }
  Finding {
    action: if needs_mark { :correction } else { action_at(shown.0, chart, report) },
    shown,
    left_out: near.filter(it => is_warned and it.0.is_untold()).map(it => it.0.number),
    ink: Ink { chart, depth: own, mark, struck },
    entry: "Insert depth {reasons.printed(own, chart)}{marked}{ending}.",
  }
}

fn Slip.accounts_for(self, report: Report) -> Bool {
  marks: List<Text> = if report.feature is :shoal | :rock {
    ["", "R"]
  } else {
    [report.feature.abbreviation]
  }

  @state != "Withdrawn"
    and @position.metres_to(report.position) <= 100.0
    and @inks.all(ink => marks.has(ink.mark) and ink.depth <= report.depth())
}

fn next(numbers: [Text], day: Date) -> Text {
  "{numbers.count(number => number.ends_with("/{day.year}")) + 1}/{day.year}"
}

fn issue_both(edit kept: Register, edit slips: List<Slip>, report: Report, day: Date) {
  found = charts.covering(report.position).map(chart => find(chart, report, slips))
  decided = decisions.decide(report, kept.amendments())
  expect decided.map(it => it.action()) == found.map(it => it.action)
  expect decided.map(it => (it.charted.depth, it.charted.notice?.text()))
    == found.map(it => it.shown)
  left_out = slips.filter(slip => found.any(it => it.left_out.has(slip.number)))
  expect cautions.about(report, kept.amendments()).filter(it => it.starts_with("Notice"))
    == left_out.map(slip => "Notice {slip.number} is close by, but isn't published yet.")

  expect kept.notice_for(report)?.text()
    == slips.last_where(slip => slip.accounts_for(report))?.number

  corrected = found.filter(it => it.action != :next_edition)
  if corrected.is_empty() {
    expect kept.issue(report, day) fails Refusal.nothing_to_issue
    return
  }

  text = kept.issue(report, day).paper.text
  expect text.lines().filter(it => it.starts_with("Insert")).join("\n")
    == corrected.map(it => it.entry).join("\n")
  is_warned = found.any(it => it.action == :warning)
  slip = Slip {
    number: next(slips.map(it => it.number), day),
    warning: if is_warned { next(slips.filter_map(it => it.warning), day) } else { none },
    position: report.position,
    inks: corrected.map(it => it.ink),
    state: "Waiting",
  }

  slips.push(slip)
}

// Mariners can't read a figure that's struck out, so its spot must have a shallower one that isn't.
// No depth tells them of a wreck or an obstruction, so that one must have the same mark.
fn expect_no_danger_rubbed_out(issued: [Amendment]) {
  for chart in Chart.all {
    struck = amendments.struck_on(chart, issued)
    drawn = issued.filter(it => it.chart == chart)
    standing = drawn.filter(it => not struck.has(it.as_replaced()))
    for gone in drawn.filter(it => struck.has(it.as_replaced())) {
      heirs = standing.filter(it => it.position == gone.position and it.depth < gone.depth)
      expect not heirs.is_empty()
      if gone.feature is some(:wreck | :obstruction) {
        expect heirs.any(it => it.feature == gone.feature)
      }
    }
  }
}

// These get shallower as a run goes on.
fn rock(edit dice: random.Rng, step: Int) -> Report {
  Report {
    ..in_the_channel,
    position: Position {
      north: Hundredths.units(796 + dice.below(4) * 2),
      west: Hundredths.units(1846 + dice.below(4) * 5),
    },
    day: Date { year: if dice.below(5) == 0 { 2015 } else { 2026 }, month: 9, day: 14 },
    reading: Hundredths.units(1200 - step * 15 + dice.below(40) * 5),
    ships: Ships.all[dice.below(4)],
  }
}

// These come in any order of depth, so that many are no news. Each run keeps to one of three spots.
fn any_feature(edit dice: random.Rng, seed: Int) -> Report {
  (north, west) = [(796, 1846), (990, 1310), (736, 985)][seed % 3]
  Report {
    ..rock(edit dice, 0),
    position: Position {
      north: Hundredths.units(north + dice.below(4) * 2),
      west: Hundredths.units(west + dice.below(4) * 5),
    },
    reading: Hundredths.units(700 + dice.below(120) * 5),
    feature: Feature.all[dice.below(4)],
  }
}

test "any run of issuing, withdrawing and publishing matches the model, and can be saved" {
  set_time_limit(120s)
  seed = each(0..25)
  has_wrecks = each(false, true)
  var dice = random.new(seed)
  var kept = Register(), slips = List<Slip>(), bulletins = List<Text>()
  for step in 0..50 {
    day = Date { year: 2027 + dice.below(2), month: 1, day: 8 }
    newest = slips.find_last_where(slip => slip.state == "Waiting")
    match (dice.below(8), newest) {
      (0, some(at)) => {
        kept.withdraw(copy kept.notices[at].paper)
        slips[at].state = "Withdrawn"
      }
      (1, some(_)) => {
        number = next(bulletins, day)
        text = kept.publish(day).text
        for edit slip in slips {
          expect text.count("Mariners {slip.number}\n")
            == if slip.state == "Waiting" { 1 } else { 0 }
          if slip.state == "Waiting" { slip.state = "Published in Weekly Notices {number}" }
        }

        bulletins.push(number)
      }
      else => {
        report = if has_wrecks { any_feature(edit dice, seed) } else { rock(edit dice, step) }
        issue_both(edit kept, edit slips, report, day)
      }
    }

    expect_no_danger_rubbed_out(kept.amendments())
    var expected = bulletins.map(number => "Weekly Notices {number}: Published")
    for slip in slips {
      expected.push("Notice {slip.number}: {slip.state}")
      number = slip.warning else continue
      expected.push(
        "Warning {number}: {if slip.state == "Waiting" { "In force" } else { "Cancelled" }}"
      )
    }

    expect listing.of(kept).map(it => "{it.title()}: {it.state}").sorted() == expected.sorted()
    expect json.try_decode<Register>(json.encode(kept)) == kept
  }
}
