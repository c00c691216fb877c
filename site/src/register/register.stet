// All that the office has issued, and the ways in which that can change.
import json { Json }
import time { Date }
import ../rules/amendments { Amendment, Number, Replaced }
import ../rules/charts { Chart }
import ../rules/decisions
import ../rules/depth { Depth }
import ../rules/position { Position }
import ../rules/replacing
import ../rules/report { Report }
import ../rules/rounding
import ../words/notices
import ../words/phrases

// A Notice, a warning or a bulletin, as it went out. The day is in UTC.
pub data Paper { number: Number, day: Date, text: Text }

pub data Entry { chart: Chart, depth: Depth, replaces: Replaced? }
pub type State = waiting | published(bulletin: Number) | withdrawn

// A warning has no state of its own, since it's in force just while its Notice waits.
pub data Notice {
  paper: Paper,
  warning: Paper?,
  position: Position,
  entries: List<Entry>,
  state: State,
}

// `notices_before` is how many Notices had ever been issued by then, which places it in the list.
pub data Bulletin { paper: Paper, notices_before: Int }

pub table Refusal    | advice: Str {
  nothing_to_issue   | "There's nothing to issue."
  nothing_to_publish | "No Notice is waiting, so there's nothing to publish."
  not_the_newest     | "That's no longer the newest waiting Notice, so it wasn't withdrawn."
  drafts_changed | "The register changed in another tab, so nothing was issued. Check the drafts again."
  unreadable | "The register couldn't be read. Nothing can be issued until it's emptied."
  not_saved | "That change couldn't be saved, so it wasn't made. This browser's storage may be full."
}

// The oldest comes first.
pub type Register { pub readonly notices: List<Notice>, pub readonly bulletins: List<Bulletin> }
  claim is_in_sequence(notice_numbers(@notices))
  claim is_in_sequence(warning_numbers(@notices))
  claim is_in_sequence(bulletin_numbers(@bulletins))
  claim every notice in @notices {
    if notice.state is :published(number) { bulletin_numbers(@bulletins).has(number) }
  }

// Saved text that breaks one of those claims can't be read.
pub Register is Json { is_saved = true }
Notice is Json
Bulletin is Json
Paper is Json
Entry is Json
State is Json

pub fn Register.new() -> Register { Register { notices: [], bulletins: [] } }

fn notice_numbers(listed: [Notice]) -> List<Number> { listed.map(notice => notice.paper.number) }

fn warning_numbers(listed: [Notice]) -> List<Number> {
  listed.filter_map(notice => notice.warning?.number)
}

fn bulletin_numbers(listed: [Bulletin]) -> List<Number> {
  listed.map(bulletin => bulletin.paper.number)
}

// Each year's numbers count up from 1, so none is skipped or used twice.
fn is_in_sequence(numbers: [Number]) -> Bool {
  every i, number in numbers {
    number.serial == numbers[..i].count(earlier => earlier.year == number.year) + 1
  }
}

// This counts the whole year, and doesn't go by the last number, since a clock can be set back.
fn next_number(numbers: [Number], day: Date) -> Number {
  Number { serial: numbers.count(earlier => earlier.year == day.year) + 1, year: day.year }
}

fn Notice.amendments(self) -> List<Amendment> {
  if @state == :withdrawn { return [] }
  @entries.map(entry => Amendment {
    chart: entry.chart,
    position: @position,
    depth: entry.depth,
    notice: @paper.number,
    is_told: @state != :waiting or @warning is not none,
    replaces: entry.replaces,
  })
}

pub fn Register.amendments(self) -> List<Amendment> {
  @notices.flat_map(notice => notice.amendments())
}

// This drafts for itself, so it can't record a text that was drafted for other charts.
pub fn Register.issue(edit self, report: Report, day: Date) -> Notice {
  issued = @amendments()
  drafts = notices.draft(report, issued)
  written = drafts.first_where(it => it.action == :correction) else fail Refusal.nothing_to_issue
  notice = Notice {
    paper: numbered(
      written.text,
      "Notice to Mariners",
      next_number(notice_numbers(@notices), day),
      day,
    ),
    warning: drafts.first_where(it => it.action == :warning).map(broadcast => {
      numbered(
        broadcast.text,
        "NAVIGATIONAL WARNING",
        next_number(warning_numbers(@notices), day),
        day,
      )
    }),
    position: report.position,
    entries: entries_for(report, issued),
    state: :waiting,
  }

  @notices.push(notice)
  notice
}

// A draft with a new first line.
fn numbered(draft: Str, title: Str, number: Number, day: Date) -> Paper {
  body = draft.cut('\n').1 else panic("a draft has several lines")
  Paper { number, day, text: "{title} {number.text()}\n{body}" }
}

fn entries_for(report: Report, issued: [Amendment]) -> List<Entry> {
  corrected = decisions.decide(report, issued).filter(it => it.action() != :next_edition)
  corrected.map(decision => Entry {
    chart: decision.chart,
    depth: rounding.round_down(report.depth(), decision.chart.style),
    replaces: replacing.target(decision, report, issued),
  })
}

pub fn Register.waiting(self) -> List<Notice> {
  @notices.filter(notice => notice.state == :waiting)
}

pub fn Register.publish(edit self, day: Date) -> Paper {
  waiting = @waiting()
  if waiting.is_empty() { fail Refusal.nothing_to_publish }
  number = next_number(bulletin_numbers(@bulletins), day)
  paper = Paper { number, day, text: bulletin_text(number, day, waiting) }
  @bulletins.push(Bulletin { paper, notices_before: @notices.size })
  for edit notice in @notices {
    if notice.state == :waiting { notice.state = :published(number) }
  }

  paper
}

fn bulletin_text(number: Number, day: Date, held: [Notice]) -> Text {
  heading = "Weekly Notices {number.text()}\n{phrases.date(day)}"
  index = Chart.all.filter_map(chart => index_line(chart, held)).join("\n")
  "{heading}\n\n{index}\n\n{held.map(notice => notice.paper.text).join("\n\n")}"
}

// As in "Chart 701: 1/2027, 2/2027". It's none if the chart isn't affected.
fn index_line(chart: Chart, held: [Notice]) -> Text? {
  affecting = held.filter(notice => notice.entries.any(entry => entry.chart == chart))
  if affecting.is_empty() { return none }
  "Chart {chart.number}: {affecting.map(notice => notice.paper.number.text()).join(", ")}"
}

// Only the newest can go, since a later Notice may have been decided by an earlier one. It's known
// by its whole paper, as a register that has been emptied uses the same numbers again.
pub fn Register.withdraw(edit self, paper: Paper) {
  newest =
    @notices.find_last_where(notice => notice.state == :waiting) else fail Refusal.not_the_newest
  if @notices[newest].paper != paper { fail Refusal.not_the_newest }
  @notices[newest].state = :withdrawn
}
