// Reads every depth, position and date out of the finished drafts, and compares it with one that's
// worked out here. This uses none of the page's sums, rounding or phrases, so that one slip can't
// change both.
import random
import time { Date, TimeOfDay }
import ../rules/amendments { Amendment }
import ../rules/charts { Chart }
import ../rules/decisions { Decision }
import ../rules/depth { Hundredths, Metres, Unit }
import ../rules/fixtures { amendment_on_724, in_the_channel, spot_on }
import ../rules/outcomes
import ../rules/policy { Action }
import ../rules/position { Position }
import ../rules/report { Feature, Method, Report, Ships }
import ../sea/places
import ./notices

// Lengths in this file are in millionths of a metre.
const metre = 1_000_000
const foot = 304_800
const fathom = 6 * foot

fn true_depth(report: Report) -> Int {
  one_unit = match report.unit {
    :metres => metre
    :feet => foot
    :fathoms => fathom
  }

  report.reading.units * one_unit / 100 - report.tide.units * metre / 100
}

// Walks down through the depths that a chart can print, and stops before the first that's too deep.
fn as_printed(depth: Int, chart: Chart) -> Int {
  var printed = if chart == :isles { -20 * fathom } else { -30 * metre }
  loop {
    step = match chart {
      :isles => if printed < 11 * fathom { foot } else { fathom }
      :sea => metre
      else => if printed < 21 * metre {
        metre / 10
      } else if printed < 31 * metre {
        metre / 2
      } else {
        metre
      }
    }

    if printed + step > depth { return printed }
    printed += step
  }
}

table length_of(unit: Str) -> Int? {
  "m" or "metres"               => metre
  "fm" or "fathom" or "fathoms" => fathom
  "ft" or "foot" or "feet"      => foot
  else                          => none
}

// Every length that the text gives, in order. A height that dries is below zero.
fn depths_in(text: Str) -> List<Int> {
  plain = "{text.lower_ascii()} ".replace("\n", " ").replace(". ", " ").replace(", ", " ")
  words = plain.split(' ').list()
  var found = List<Int>(), sign = 1
  for i in 2..words.size {
    unit = length_of(words[i]) else continue
    number = Hundredths.read(words[i - 1]) else panic("a unit follows a number")
    if length_of(words[i - 2]) == fathom {
      found[found.size - 1] += sign * number.units * unit / 100
    } else {
      sign = if words[i - 2] is "dries" | "height" { -1 } else { 1 }
      found.push(sign * number.units * unit / 100)
    }
  }

  found
}

expect depths_in("1. DRIES 1 FATHOM 1 FOOT.\nKeep 7.4 m, and file drying height 2 m, 3 miles off")
  == [-7 * foot, 7_400_000, -2 * metre]

fn expect_in_warning(text: Str, depth: Int, named: [Decision], least_known: Int? = none) {
  var expected: List<Int> = [as_printed(depth, :channel)]
  if named.any(decision => decision.chart == :isles) { expected.push(as_printed(depth, :isles)) }
  if least_known is some(least) { expected.push(as_printed(least, :channel)) }
  expect depths_in(text.replace("WITHIN 100 METRES", "")) == expected
}

// A written draft is a heading, and then a paragraph for each chart.
fn expect_in_writing(text: Str, depth: Int, named: [Decision]) {
  paragraphs = text.split_text("\n\n").list()
  expect paragraphs.size == 1 + named.size and depths_in(paragraphs[0]) == []
  for i, decision in named {
    paragraph = paragraphs[1 + i]
    (found, charted) = (as_printed(depth, decision.chart), decision.charted.depth.units)
    expect paragraph.starts_with("Chart {decision.chart.number}, ")
    if paragraph.contains("\nKeep the land, ") {
      expect depths_in(paragraph) == [found]
    } else if paragraph.contains("\nKeep ") {
      expect depths_in(paragraph) == [charted, found] and charted <= depth
    } else if paragraph.contains("\nAdd ") {
      expect depths_in(paragraph) == [found, charted] and found < charted
    } else if paragraph.contains(", replacing ") {
      sounding = decision.charted.sounding.depth.units
      expect depths_in(paragraph) == [found, sounding] and found < sounding
    } else {
      expect depths_in(paragraph) == [found]
    }
  }
}

const months: List<Text> = [
  "January", "February", "March", "April", "May", "June", "July", "August", "September", "October",
  "November", "December",
]

fn digits(minutes: Hundredths) -> Text {
  "{(minutes.units / 100).zero_pad(2)}.{(minutes.units % 100).zero_pad(2)}"
}

fn expect_where_and_when(drafted: notices.Draft, report: Report) {
  lines = drafted.text.lines()
  (north, west) = (digits(report.position.north), digits(report.position.west))
  locality = places.locality(report.position)
  Date { year, month, day } = report.day
  if drafted.action == :warning {
    group = [day, report.time.hour, report.time.minute].map(it => it.zero_pad(2)).join("")
    when = "{group} UTC {months[month - 1][..3].upper_ascii()} {year}"
    expect lines[1] == "MERROW SEA. {locality.upper_ascii()}."
    expect lines[3].cut_text(" IN ").1 == "60-{north}N 021-{west}W AT {when}."
  } else {
    expect lines[1] == "{report.feature.label} {locality}"
    expect lines[2] == "Position: 60°{north}′N 021°{west}′W"
    expect lines[3].ends_with(", {day} {months[month - 1]} {year}")
    expect drafted.text.count("Rep (") == drafted.text.count("Rep ({year})")
  }
}

// The decisions whose charts each draft has to name.
table decisions_in(drafted: Action) -> List<Action> {
  :warning      => [:warning]
  :correction   => [:warning, :correction]
  :next_edition => [:next_edition]
}

// Returns the actions that were drafted.
fn read_back(report: Report) -> List<Action> {
  drafts = notices.draft(report, [])
  if outcomes.chart_showing_land(report.position) is not none {
    expect drafts.is_empty()
    return []
  }

  decided = decisions.decide(report, []).sorted_by(decision => decision.chart.number)
  for action in Action.all {
    named = decided.filter(decision => decisions_in(action).has(decision.action()))
    drafted = drafts.first_where(other => other.action == action) else {
      expect named.is_empty()
      continue
    }

    expect_where_and_when(drafted, report)
    if action == :warning {
      expect_in_warning(drafted.text, true_depth(report), named)
    } else {
      expect_in_writing(drafted.text, true_depth(report), named)
    }
  }

  drafts.map(drafted => drafted.action)
}

test "every kind of draft gives the rounded depth, from a reading in each unit" {
  for unit in Unit.all {
    var seen = Set<Action>()
    for reading in 0..12_000 by 37 {
      for (tide, year) in [(-40, 2026), (0, 2015), (235, 2026)] {
        report = Report {
          ..in_the_channel,
          reading: Hundredths.units(reading),
          unit,
          tide: Hundredths.units(tide),
          day: Date { year, month: 1, day: 1 },
        }

        for action in read_back(report) { seen.add(action) }
      }
    }

    expect seen.size == 3
  }
}

// Most readings of any size are far too deep for a notice, so each report is tried with a shallow
// one too. The reporter stays the same, since a boat could be called "12 ft".
test "so does any report's, on any chart" (given: Report, chart: Chart, north: u8, west: u8) {
  for reading in [given.reading, Hundredths.units(given.reading.units % 2500)] {
    position = spot_on(chart, north, west)
    drafted = read_back(Report { ..given, position, reading, reporter: "Petrel" })
    expect drafted.is_empty() == (outcomes.chart_showing_land(position) is not none)
  }
}

// A slip may show for only one choice of answers, so every kind of draft is read for each choice.
test "every draft gives the report's own position and date, whatever the other answers" {
  var dice = random.new(1)
  (feature, unit, method) = (each(Feature.all), each(Unit.all), each(Method.all))
  for month in 1..=12 {
    var seen = Set<Action>()
    for _ in 0..500 {
      if seen.size == 3 { break }
      first = Date { year: 1990 + dice.below(37), month, day: 1 }
      day = first.plus_days(dice.below(time.days_in_month(first.year, month))) else panic("a date")
      report = Report {
        ..in_the_channel,
        position: spot_on(Chart.all[dice.below(5)], u8(dice.below(256)), u8(dice.below(256))),
        day,
        time: TimeOfDay { hour: dice.below(24), minute: dice.below(60), second: 0, ms: 0 },
        reading: Hundredths.units(dice.below(3000)),
        unit,
        feature,
        method,
        ships: Ships.all[dice.below(5)],
      }

      for action in read_back(report) { seen.add(action) }
    }

    expect seen.size == 3
  }
}

// It's on any chart, up to 160 m from the report, and from 3 m shallower than that to 1 m deeper.
fn amendment_round(report: Report, serial: Int, edit dice: random.Rng) -> Amendment {
  chart = Chart.all[dice.below(5)]
  depth = as_printed(true_depth(report) + (dice.below(40) - 30) * metre / 10, chart)
  position = Position {
    north: Hundredths.units(report.position.north.units + dice.below(7)),
    west: Hundredths.units(report.position.west.units + dice.below(13)),
  }

  Amendment {
    ..amendment_on_724(serial, Metres.units(depth)),
    chart,
    position,
    is_told: dice.below(4) == 0,
  }
}

test "the radio gives the least depth that the office knows of on the charts that it warns" {
  var dice = random.new(each(0..10)), shallower_count = 0, drying_count = 0
  for _ in 0..300 {
    report = Report {
      ..in_the_channel,
      position: spot_on(Chart.all[dice.below(5)], u8(dice.below(256)), u8(dice.below(256))),
      reading: Hundredths.units(dice.below(1100)),
    }

    var issued = List<Amendment>()
    for serial in 1..=8 { issued.push(amendment_round(report, serial, edit dice)) }
    radio = notices.draft(report, issued).first_where(it => it.action == :warning) else continue
    warned = decisions.decide(report, issued).filter(it => it.action() == :warning)
    shallower = issued.filter(amendment => {
      warned.any(it => it.chart == amendment.chart)
        and amendment.position.metres_to(report.position) <= 100.0
        and amendment.depth.units < as_printed(true_depth(report), amendment.chart)
    })

    least_known = shallower.map(it => it.depth.units).min()
    expect_in_warning(radio.text, true_depth(report), warned, least_known: least_known)
    least = least_known else continue
    shallower_count += 1
    if least < 0 { drying_count += 1 }
  }

  expect shallower_count > 30 and drying_count > 5
}
