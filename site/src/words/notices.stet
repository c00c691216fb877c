// Drafts the notices. There's one for each action, and it names the charts that need that action.
import time
import ../rules/amendments { Amendment }
import ../rules/charts { Chart }
import ../rules/decisions { Decision }
import ../rules/depth { Depth }
import ../rules/entries { Entry }
import ../rules/outcomes
import ../rules/policy { Action }
import ../rules/report { Report, exact_depth }
import ../rules/rounding { Figure, Style }
import ../sea/layers
import ../sea/places
import ../sea/plane { point_of }
import ./phrases
import ./reasons

// Only the Notice to Mariners has entries, and its text is written from them.
pub data Draft { key action: Action, text: Text, entries: List<Entry> = [] }

pub table title(action: Action) -> Str {
  :warning      => "Radio warning"
  :correction   => "Notice to Mariners"
  :next_edition => "Note for the next edition"
}

// The report's depth, rounded in a style. Each new depth in a draft is claimed to be one of these.
spec fn found_in(style: Style, report: Report) -> Figure {
  claim rounding.is_rounded_from(exact_depth(report), style, result)

  rounding.figure(report.depth(), style)
}

spec fn are_for(report: Report, named: [Decision], issued: [Amendment]) -> Bool {
  every decision in named {
    decision == decisions.decide_for(decision.chart, report, issued)
  }
}

// Whether this action's draft has to name the chart. Only the Notice to Mariners changes a chart,
// so every chart that can't wait is in that.
spec fn needs(decision: Decision, action: Action) -> Bool {
  if action == :correction {
    decision.action() != :next_edition
  } else {
    decision.action() == action
  }
}

// The most urgent comes first. This decides for itself, so it can't be given another report's
// decisions.
pub fn draft(report: Report, issued: [Amendment]) -> List<Draft> {
  claim never panics
  claim terminates

  // A position on land is a slip, and a draft would pass it on.
  claim if outcomes.is_on_land(report.position) { result.is_empty() }

  // Anywhere else, a draft is made once if any chart needs it, and otherwise not at all.
  claim outcomes.is_on_land(report.position) or every action: Action {
    result.count(drafted => drafted.action == action)
      == if decisions.decide(report, issued).any(decision => needs(decision, action)) {
        1
      } else {
        0
      }
  }

  // The register records these entries. Its proofs can only use a call that's known to return.
  claim every drafted in result {
    if drafted.action == :correction {
      entries.of(report, decisions.decide(report, issued), issued) returns _
        and drafted.entries == entries.of(report, decisions.decide(report, issued), issued)
    }
  }

  claim every drafted in result {
    named = decisions.decide(report, issued).filter(decision => needs(decision, drafted.action))
    drafted.text == match drafted.action {
      :warning => warning(report, named, issued).join("\n")
      :correction => correction(report, drafted.entries).join("\n")
      :next_edition => file_note(report, named, issued).join("\n")
    }
  }

  // A broadcast changes no chart, so it never goes out without a Notice to Mariners.
  claim if result.any(drafted => drafted.action == :warning) {
    result.any(drafted => drafted.action == :correction)
  }

  if outcomes.chart_showing_land(report.position) is not none { return [] }
  decided = decisions.decide(report, issued)
  warned = decided.filter(decision => decision.action() == :warning)
  listed = entries.of(report, decided, issued)
  filed = decided.filter(decision => decision.action() == :next_edition)

  // The claims go by `needs`, which the code doesn't share. These steps tie each list to it.
  prove warned == decided.filter(decision => needs(decision, :warning))
  prove filed == decided.filter(decision => needs(decision, :next_edition))
  prove warned.is_empty() == not decided.any(decision => needs(decision, :warning))
  prove listed.is_empty() == not decided.any(decision => needs(decision, :correction))
  prove filed.is_empty() == not decided.any(decision => needs(decision, :next_edition))

  var drafts = List<Draft>()
  if not warned.is_empty() {
    drafts.push(Draft { action: :warning, text: warning(report, warned, issued).join("\n") })
  }

  if not listed.is_empty() {
    text = correction(report, listed).join("\n")
    drafts.push(Draft { action: :correction, text, entries: listed })
  }

  if not filed.is_empty() {
    drafts.push(Draft { action: :next_edition, text: file_note(report, filed, issued).join("\n") })
  }

  drafts
}

spec fn is_in_capitals(line: [u8], words: [u8]) -> Bool {
  line.size == words.size and every i in 0..words.size { line[i] == words[i].upper_ascii() }
}

fn warning(report: Report, named: [Decision], issued: [Amendment]) -> List<Text> {
  proved require are_for(report, named, issued)
  spec said = warning_items(report, named, issued)
  spec listed = named.map(decision => "{decision.chart.number}").join(", ")
  claim result.size == 3 + said.size
  claim is_in_capitals(result[2], "{if named.size == 1 { "Chart" } else { "Charts" }} {listed}.")
  claim every i in 0..said.size { is_in_capitals(result[3 + i], "{i + 1}. {said[i]}") }

  numbers = named.map(decision => "{decision.chart.number}").join(", ")
  var lines: List<Text> = [
    "Draft navigational warning",
    "Merrow Sea. {places.locality(report.position)}.",
    "{if named.size == 1 { "Chart" } else { "Charts" }} {numbers}.",
  ]

  for i, item in warning_items(report, named, issued) {
    invariant lines.size == 3 + i and every k in 0..i { lines[3 + k] == "{k + 1}. {said[k]}" }

    lines.push("{i + 1}. {item}")
  }

  lines.map(line => line.upper_ascii())
}

// The depth is broadcast in metres and tenths, and again for each chart that's in fathoms.
fn warning_items(report: Report, named: [Decision], issued: [Amendment]) -> List<Text> {
  proved require are_for(report, named, issued)
  spec in_metres = spoken(found_in(:decimetres, report))
  spec in_fathoms = spoken(found_in(:fathoms, report))
  spec fathom_charts = named.filter(decision => decision.chart.style == :fathoms)
  spec also = shallower_close_by(report, named, issued)
  claim result.size == fathom_charts.size + if also is none { 2 } else { 3 }
  claim result[0] == "{report.feature.label}, {in_metres}, {circumstances(report)}."
  claim every i, decision in fathom_charts {
    result[1 + i] == "On chart {decision.chart.number}, {in_fathoms}."
  }

  claim if also is some(least) {
    result[result.size - 2]
      == "Also found within 100 metres, {spoken(rounding.figure(least, :decimetres))}."
  }

  depth = spoken(rounding.figure(report.depth(), :decimetres))
  var items: List<Text> = ["{report.feature.label}, {depth}, {circumstances(report)}."]
  for i, decision in named.filter(decision => decision.chart.style == :fathoms) {
    invariant items.size == 1 + i
    invariant every k in 0..i {
      items[1 + k] == "On chart {fathom_charts[k].chart.number}, {in_fathoms}."
    }

    items.push("On chart {decision.chart.number}, {spoken(decision.figure)}.")
  }

  if shallower_close_by(report, named, issued) is some(least) {
    items.push("Also found within 100 metres, {spoken(rounding.figure(least, :decimetres))}.")
  }

  items.push("Less water than charted. Mariners keep clear.")
  items
}

// A warned chart was decided without the Notices that have told nobody, and one of those may have
// found less water than this report.
fn shallower_close_by(report: Report, warned: [Decision], issued: [Amendment]) -> Depth? {
  claim (result is none) == not any amendment in issued { undercuts(amendment, report, warned) }
  claim if result is some(least) {
    (any amendment in issued {
      undercuts(amendment, report, warned) and amendment.depth == least
    })
      and every amendment in issued {
        if undercuts(amendment, report, warned) { least <= amendment.depth }
      }
  }

  issued
    .filter(amendment => undercuts(amendment, report, warned))
    .min_by(amendment => amendment.depth)?.depth
}

// Whether the amendment is within 100 m on a warned chart, and shallower than that chart's new one.
fn undercuts(amendment: Amendment, report: Report, warned: [Decision]) -> Bool {
  spec is_on_warned_chart = any decision in warned { decision.chart == amendment.chart }
  claim result
    == (is_on_warned_chart
      and amendments.are_within_100_m(report.position, amendment.position)
      and amendment.depth.units < rounding.meaning(found_in(amendment.chart.style, report)))

  warned.any(decision => amendment.is_near(decision.chart, report.position))
    and amendment.depth < rounding.round_down(report.depth(), amendment.chart.style)
}

fn circumstances(report: Report) -> Text {
  claim result.ends_with(" in {report.position.radio_text()} at {date_time_group(report)}")

  found = if report.method == :unconfirmed { "reported, unconfirmed," } else { "found" }
  "{found} in {report.position.radio_text()} at {date_time_group(report)}"
}

// A depth that may be read aloud, so it has no abbreviations.
fn spoken(figure: Figure) -> Text {
  claim result
    == if figure.dries {
      "dries {figure.spoken_size()}"
    } else {
      "least depth {figure.spoken_size()}"
    }

  "{if figure.dries { "dries" } else { "least depth" }} {figure.spoken_size()}"
}

// The day and time as radio messages give them, as in "141040 UTC Sep 2026".
fn date_time_group(report: Report) -> Text {
  spec day = report.day
  spec name = "JanFebMarAprMayJunJulAugSepOctNovDec"[3 * day.month - 3..3 * day.month]
  claim result.starts_with(day.day.zero_pad(2)) and result.ends_with(" UTC {name} {day.year}")

  month = time.month_names[report.day.month - 1].first_bytes(3)
  "{report.day.day.zero_pad(2)}{phrases.clock(report.time).replace(":", "")} UTC {month} {report.day.year}"
}

// A written draft is a heading, and then a paragraph for each chart with its instruction.
fn in_writing(name: Str, report: Report, instructions: [(Chart, Text)]) -> List<Text> {
  claim result
    == heading(name, report) + instructions.flat_map(((chart, text)) => paragraph(chart, text))

  var lines = heading(name, report)
  for (chart, text) in instructions { lines.append(paragraph(chart, text)) }
  lines
}

fn correction(report: Report, listed: [Entry]) -> List<Text> {
  spec inserted = listed.map(entry => (entry.chart, insertion(entry, report)))
  claim result == in_writing("Draft Notice to Mariners", report, inserted)

  instructions = listed.map(entry => (entry.chart, insertion(entry, report)))
  in_writing("Draft Notice to Mariners", report, instructions)
}

fn insertion(entry: Entry, report: Report) -> Text {
  claim never panics
  claim terminates
  spec style = entry.chart.style
  spec found = legend(rounding.figure(entry.depth, style), report)
  claim result == match entry.replaces {
    none => "Insert {found}."
    some(:sounding(sounding)) =>
      "Insert {found}, replacing {rounding.figure(sounding.depth, style).text()} close by."
    some(:figure(notice, depth)) => "Insert {found}, replacing {rounding.figure(depth, style).text()} from Notice {notice.text()}."
  }

  ending = match entry.replaces {
    none => ""
    some(:sounding(sounding)) =>
      ", replacing {reasons.printed(sounding.depth, entry.chart)} close by"
    some(:figure(notice, depth)) =>
      ", replacing {reasons.printed(depth, entry.chart)} from Notice {notice.text()}"
  }

  "Insert {legend(rounding.figure(entry.depth, entry.chart.style), report)}{ending}."
}

fn file_note(report: Report, named: [Decision], issued: [Amendment]) -> List<Text> {
  proved require are_for(report, named, issued)
  proved require every decision in named { decision.action() == :next_edition }
  spec advised = named.map(decision => (decision.chart, advice(decision, report, issued)))
  claim result == in_writing("Note for the next edition", report, advised)

  instructions = named.map(decision => (decision.chart, advice(decision, report, issued)))
  in_writing("Note for the next edition", report, instructions)
}

fn advice(decision: Decision, report: Report, issued: [Amendment]) -> Text {
  proved require decision == decisions.decide_for(decision.chart, report, issued)
  proved require decision.action() == :next_edition
  claim never panics
  claim terminates
  spec new_depth = legend(found_in(decision.chart.style, report), report)
  spec old_depth = rounding.figure(decision.charted.depth, decision.chart.style).text()

  // The next edition is never told to keep a depth that's deeper than the one that was found.
  claim if layers.is_inside_coastline(decision.chart, report.position) {
    result == "Keep the land, and file {new_depth} with the sources."
  } else if decision.charted.depth.units <= exact_depth(report) {
    result == "Keep {old_depth}, and file {new_depth} with the sources."
  } else if decision.chart.survey_year > report.day.year {
    result == "Weigh {new_depth} against the {decision.chart.survey_year} survey."
  } else {
    result == "Add {new_depth}, where it now shows {old_depth}."
  }

  charted = reasons.printed(decision.charted.depth, decision.chart)
  found = legend(decision.figure, report)
  match decision.rule {
    :already_shown if decision.charted.is_land =>
      "Keep the land, and file {found} with the sources."
    :already_shown => "Keep {charted}, and file {found} with the sources."
    _ if decision.chart.was_surveyed_after(report.day) =>
      "Weigh {found} against the {decision.chart.survey_year} survey."
    else => "Add {found}, where it now shows {charted}."
  }
}

fn heading(name: Str, report: Report) -> List<Text> {
  claim never panics
  claim terminates
  claim result.size == 4 and result[2] == "Position: {report.position.text()}"
  claim result[3].ends_with(", {phrases.date(report.day)}")

  reporter = if report.reporter.is_empty() { "" } else { "{report.reporter}, " }
  [
    name,
    "{report.feature.label} {places.locality(report.position)}",
    "Position: {report.position.text()}",
    "Source: {reporter}{report.method.label.lower_ascii()}, {phrases.date(report.day)}",
  ]
}

fn paragraph(chart: Chart, instruction: Str) -> List<Text> {
  claim result.size == 3 and result[2] == instruction
  claim result[1] == "Chart {chart.number}, {chart.title}"

  ["", "Chart {chart.number}, {chart.title}", instruction]
}

// The new depth with the marks that a chart gives it, as in: depth 6.4 m marked “Wk Rep (2026)”.
fn legend(figure: Figure, report: Report) -> Text {
  claim if figure.dries {
    result == "drying height {figure.size_text()}{mark_suffix(report)}"
  } else {
    result == "depth {figure.size_text()}{mark_suffix(report)}"
  }

  "{if figure.dries { "drying height" } else { "depth" }} {figure.size_text()}{mark_suffix(report)}"
}

fn mark_suffix(report: Report) -> Text {
  var parts = List<Text>()
  if not report.feature.abbreviation.is_empty() { parts.push(report.feature.abbreviation) }
  if report.method == :unconfirmed { parts.push("Rep ({report.day.year})") }
  if parts.is_empty() { "" } else { " marked “{parts.join(" ")}”" }
}
