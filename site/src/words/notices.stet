// Drafts the notices. There's one for each action that any chart gets, and it names those charts.
import time
import ../rules/decisions { Decision }
import ../rules/policy { Action }
import ../rules/report { Report }
import ../rules/rounding { Figure }
import ../sea/places
import ../sea/plane { point_of }
import ./phrases
import ./reasons

pub data Draft { key action: Action, text: Text }

pub table title(action: Action) -> Str {
  :warning      => "Radio warning"
  :correction   => "Notice to Mariners"
  :next_edition => "Note for the next edition"
}

// The most urgent comes first.
pub fn draft(report: Report, decided: [Decision]) -> List<Draft> {
  claim never panics
  claim terminates

  var drafts = List<Draft>()
  for action in reverse Action.all {
    named = decided.filter(decision => decision.action() == action)
    if named.is_empty() { continue }
    lines = match action {
      :warning => warning(report, named)
      :correction => correction(report, named)
      :next_edition => file_note(report, named)
    }

    drafts.push(Draft { action, text: lines.join("\n") })
  }

  drafts
}

fn warning(report: Report, named: [Decision]) -> List<Text> {
  numbers = named.map(decision => "{decision.chart.number}").join(", ")
  depth = spoken(rounding.figure(report.depth(), :decimetres))
  found = if report.method == :unconfirmed { "reported, unconfirmed," } else { "found" }
  var items: List<Text> = [
    "{report.feature.label}, {depth}, {found} in {report.position.radio_text()} at {date_time_group(report)}.",
  ]

  for decision in named.filter(decision => decision.chart.style == :fathoms) {
    items.push("On chart {decision.chart.number}, {spoken(decision.figure)}.")
  }

  items.push("Less water than charted. Mariners keep clear.")
  var lines: List<Text> = [
    "Draft navigational warning",
    "Merrow Sea. {places.locality(report.position)}.",
    "{if named.size == 1 { "Chart" } else { "Charts" }} {numbers}.",
  ]

  for i, item in items { lines.push("{i + 1}. {item}") }

  lines.map(line => line.upper_ascii())
}

// A depth that may be read aloud, so it has no abbreviations.
fn spoken(figure: Figure) -> Text {
  claim result
    == if figure.dries {
      "dries {figure.spoken_size()}"
    } else {
      "least depth {figure.spoken_size()}"
    }

  "{if figure.dries { "dries" } else { "least depth" }} {figure.spoken_size()}"
}

// The day and time as radio messages give them, as in "141040 UTC Sep 2026".
fn date_time_group(report: Report) -> Text {
  month = time.month_names[report.day.month - 1].first_bytes(3)
  "{report.day.day.zero_pad(2)}{phrases.clock(report.time).replace(":", "")} UTC {month} {report.day.year}"
}

fn correction(report: Report, named: [Decision]) -> List<Text> {
  var lines = heading("Draft Notice to Mariners", report)
  for decision in named {
    replacing = if replaces_sounding(decision, report) {
      ", replacing {reasons.printed(decision.charted.sounding.depth, decision.chart)} close by"
    } else {
      ""
    }

    lines.append(entry(decision, "Insert {legend(decision, report)}{replacing}."))
  }

  lines
}

// Two soundings that are nearer than this on a sheet would be printed over each other.
const least_gap = 14.0

fn replaces_sounding(decision: Decision, report: Report) -> Bool {
  // A correction never rubs out a sounding that's shallower than the one it adds.
  claim if result { decision.charted.sounding.depth > report.depth() }

  sounding = decision.charted.sounding
  gap = point_of(sounding.position).distance_to(point_of(report.position))
  sounding.depth > report.depth() and gap * plane.sheet_units_per_mile(decision.chart) < least_gap
}

fn file_note(report: Report, named: [Decision]) -> List<Text> {
  var lines = heading("Note for the next edition", report)
  for decision in named {
    charted = reasons.printed(decision.charted.depth, decision.chart)
    found = legend(decision, report)
    lines.append(entry(decision, match decision.rule {
      :already_shown => "Keep {charted}, and file {found} with the sources."
      _ if decision.chart.was_surveyed_after(report.day) =>
        "Weigh {found} against the {decision.chart.survey_year} survey."
      else => "Add {found}, where it now shows {charted}."
    }))
  }

  lines
}

fn heading(name: Str, report: Report) -> List<Text> {
  reporter = if report.reporter.is_empty() { "" } else { "{report.reporter}, " }
  [
    name,
    "{report.feature.label} {places.locality(report.position)}",
    "Position: {report.position.text()}",
    "Source: {reporter}{report.method.label.lower_ascii()}, {phrases.date(report.day)}",
  ]
}

fn entry(decision: Decision, instruction: Str) -> List<Text> {
  ["", "Chart {decision.chart.number}, {decision.chart.title}", instruction]
}

// The new depth with the labels that a chart gives it, as in: depth 6.4 m marked “Wk Rep (2026)”.
fn legend(decision: Decision, report: Report) -> Text {
  size = decision.figure.size_text()
  var parts: List<Text> = [
    if decision.figure.dries { "drying height {size}" } else { "depth {size}" },
  ]
  if not report.feature.abbreviation.is_empty() { parts.push(report.feature.abbreviation) }
  if report.method == :unconfirmed { parts.push("Rep ({report.day.year})") }
  if parts.size == 1 { parts[0] } else { "{parts[0]} marked “{parts[1..].join(" ")}”" }
}
