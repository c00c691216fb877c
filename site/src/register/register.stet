// All that the office has issued, and the ways in which that can change.
import json { Json }
import time { Date }
import ../rules/amendments { Amendment, Number }
import ../rules/charts { Chart }
import ../rules/decisions
import ../rules/entries { Entry }
import ../rules/issuing
import ../rules/position { Position }
import ../rules/report { Feature, Report, exact_depth }
import ../words/notices { Draft }
import ../words/phrases

// A Notice, a warning or a bulletin, as it went out. The day is in UTC.
pub data Paper { number: Number, day: Date, text: Text }

pub type State = waiting | published(bulletin: Number) | withdrawn

// A warning has no state of its own, since it's in force just while its Notice waits.
pub data Notice {
  paper: Paper,
  warning: Paper?,
  position: Position,
  // It's none if the Notice was saved before this was recorded.
  feature: Feature?,
  entries: List<Entry>,
  state: State,
}

// `notices_before` is how many Notices had ever been issued by then, which places it in the list.
pub data Bulletin { paper: Paper, notices_before: Int }

pub table Refusal    | advice: Str {
  nothing_to_issue   | "There's nothing to issue."
  nothing_to_publish | "No Notice is waiting, so there's nothing to publish."
  not_the_newest     | "That's no longer the newest waiting Notice, so it wasn't withdrawn."
  drafts_changed     | "The register changed in another tab, so nothing was issued. Check the drafts again."
  unreadable         | "The register couldn't be read. Nothing can be issued until it's emptied."
  not_saved          | "That change couldn't be saved, so it wasn't made. This browser's storage may be full."
}

// The oldest comes first.
pub type Register { pub readonly notices: List<Notice>, pub readonly bulletins: List<Bulletin> }
  claim is_in_sequence(notice_numbers(@notices))
  claim is_in_sequence(warning_numbers(@notices))
  claim is_in_sequence(bulletin_numbers(@bulletins))
  // allow(slow-guard): a browser has room for only a few thousand Notices.
  claim every notice in @notices {
    if notice.state is :published(number) { @bulletins.any(it => it.paper.number == number) }
  }
  claim every method { is_kept(old self, self) }

// Nothing that was issued is lost or changed, apart from the state of a Notice that was waiting.
spec fn is_kept(before: Register, after: Register) -> Bool {
  before.notices.size <= after.notices.size
    and before.bulletins.size <= after.bulletins.size
    and (every i, bulletin in before.bulletins { after.bulletins[i] == bulletin })
    and every i, notice in before.notices {
      after.notices[i] == Notice { ..notice, state: after.notices[i].state }
        and (notice.state == :waiting or after.notices[i].state == notice.state)
    }
}

// Saved text that breaks one of those claims can't be read.
pub Register is Json { is_saved = true }
Notice is Json
Bulletin is Json
Paper is Json
State is Json

pub fn Register.new() -> Register { Register { notices: [], bulletins: [] } }

fn notice_numbers(listed: [Notice]) -> List<Number> { listed.map(notice => notice.paper.number) }

fn warning_numbers(listed: [Notice]) -> List<Number> {
  listed.filter_map(notice => notice.warning?.number)
}

fn bulletin_numbers(listed: [Bulletin]) -> List<Number> {
  listed.map(bulletin => bulletin.paper.number)
}

// Each year's numbers count up from 1, so none is skipped or used twice.
fn is_in_sequence(numbers: [Number]) -> Bool {
  every i, number in numbers {
    number.serial == numbers[..i].count(earlier => earlier.year == number.year) + 1
  }
}

// This counts the whole year, and doesn't go by the last number, since a clock can be set back.
fn next_number(numbers: [Number], day: Date) -> Number {
  Number { serial: numbers.count(earlier => earlier.year == day.year) + 1, year: day.year }
}

proof fn next_number_is_in_sequence(before: [Number], after: [Number], day: Date) {
  require is_in_sequence(before) and after == before + [next_number(before, day)]
  claim is_in_sequence(after)
}

// What the Notice's entries mark. An older one has that only in its text, at the start of the
// second line.
fn Notice.known_feature(self) -> Feature? {
  if @feature is not none { return @feature }
  body = try @paper.text.cut('\n').1
  Feature.all.first_where(feature => body.starts_with(feature.label))
}

fn Notice.amendments(self) -> List<Amendment> {
  claim result.size == if @state == :withdrawn { 0 } else { @entries.size }
  claim every amendment in result {
    amendment.is_told == (@state is :published(_) or @warning is not none)
  }

  if @state == :withdrawn { return [] }
  feature = @known_feature()
  @entries.map(entry => Amendment {
    chart: entry.chart,
    position: @position,
    depth: entry.depth,
    feature,
    notice: @paper.number,
    is_told: @state != :waiting or @warning is not none,
    replaces: entry.replaces,
  })
}

pub fn Register.amendments(self) -> List<Amendment> {
  @notices.flat_map(notice => notice.amendments())
}

// Whether the headline may say that this Notice "already covers" the report.
fn Notice.accounts_for(self, report: Report) -> Bool {
  // What it put on the charts tells mariners of this spot, of no more water, and of any wreck or
  // obstruction by name.
  claim if result {
    @state != :withdrawn and every amendment in @amendments() {
      amendments.are_within_100_m(report.position, amendment.position)
        and amendment.depth.units <= exact_depth(report)
        and if report.feature is :shoal | :rock {
          amendment.feature is some(:shoal | :rock)
        } else {
          amendment.feature == report.feature
        }
    }
  }

  @state != :withdrawn
    and amendments.is_in_reach(report.position, @position)
    and @known_feature() is some(feature)
    and feature.is_same_kind(report.feature)
    and @entries.all(entry => entry.depth <= report.depth())
}

// The Notice that a verdict of no names, which is the newest that accounts for the report.
pub fn Register.notice_for(self, report: Report) -> Number? {
  claim never panics
  claim terminates
  claim (result is none) == not any notice in @notices { notice.accounts_for(report) }
  claim result is none or any i, named in @notices {
    result == named.paper.number
      and named.accounts_for(report)
      and every k in i + 1..@notices.size { not @notices[k].accounts_for(report) }
  }

  @notices.last_where(notice => notice.accounts_for(report))?.paper.number
}

// This drafts for itself, so it can't record a text that was drafted for other charts.
pub fn Register.issue(edit self, report: Report, day: Date) -> Notice {
  spec before = old @amendments()
  spec drafted = notices.draft(report, before)
  claim succeeds == drafted.any(it => it.action == :correction)
  claim if fails { identical(self, old self) }
  claim if succeeds {
    @notices == old @notices + [result]
      and @bulletins == old @bulletins
      and result.state == :waiting
      and (result.warning is not none) == drafted.any(it => it.action == :warning)
  }

  // Only the first lines of the drafts change, and the charts get the entries that were drafted.
  claim if succeeds {
    (any draft in drafted {
      draft.action == :correction
        and is_issued_as(result.paper, draft.text, "Notice to Mariners", day)
        and result.entries == draft.entries
    })
      and if result.warning is some(warning) {
        any draft in drafted {
          draft.action == :warning
            and is_issued_as(warning, draft.text, "NAVIGATIONAL WARNING", day)
        }
      }
  }

  claim if succeeds {
    if @amendments() returns after { issuing.is_dealt_with(report, before, after) }
  }

  claim if succeeds {
    every amendment in result.amendments() { amendments.rubs_out_no_danger(amendment, before) }
  }

  // The headline then names the new Notice.
  claim if succeeds { @notice_for(report) == result.paper.number }

  issued = @amendments()
  drafts = notices.draft(report, issued)
  written = drafts.first_where(it => it.action == :correction) else fail Refusal.nothing_to_issue
  broadcast: read Draft? = drafts.first_where(it => it.action == :warning)
  notice = @record(written.text, broadcast?.text, report, written.entries, day)
  proof {
    if @amendments() returns after { entries_deal_with_the_report(report, issued, notice, after) }
    entries_rub_out_no_danger(report, issued, notice)
    new_notice_accounts_for_its_report(report, issued, notice)
  }

  notice
}

spec fn is_issued_as(paper: Paper, draft: Str, title: Str, day: Date) -> Bool {
  opaque

  paper.day == day
    and paper.number.year == day.year
    and draft.cut('\n').1 is some(body)
    and paper.text == "{title} {paper.number.serial}/{day.year}\n{body}"
}

proof fn entries_deal_with_the_report(
  report: Report,
  before: [Amendment],
  notice: Notice,
  after: [Amendment],
) {
  require after == before + notice.amendments()
  require notice.entries == entries.of(report, decisions.decide(report, before), before)
  require notice.position == report.position and notice.feature == report.feature
  require notice.state == :waiting
  require notice.warning is not none
    or not decisions.decide(report, before).any(it => it.action() == :warning)
  claim issuing.is_dealt_with(report, before, after)

  added = notice.amendments()
  corrected = decisions.decide(report, before).filter(it => it.action() != :next_edition)
  prove added.size == corrected.size
  prove every i, decision in corrected {
    after[before.size + i] == added[i]
      and added[i].chart == decision.chart
      and added[i].feature == report.feature
      and added[i].depth <= report.depth()
  }

  issuing.issuing_deals_with_a_report(report, before, after)
}

proof fn entries_rub_out_no_danger(report: Report, before: [Amendment], notice: Notice) {
  require notice.entries == entries.of(report, decisions.decide(report, before), before)
  require notice.position == report.position and notice.feature == report.feature
  require notice.state == :waiting
  claim every amendment in notice.amendments() { amendments.rubs_out_no_danger(amendment, before) }
}

proof fn new_notice_accounts_for_its_report(report: Report, before: [Amendment], notice: Notice) {
  require notice.entries == entries.of(report, decisions.decide(report, before), before)
  require notice.position == report.position and notice.feature == report.feature
  require notice.state == :waiting
  claim notice.accounts_for(report)
}

fn Register.record(
  edit self,
  written: Str,
  broadcast: Text?,
  report: Report,
  take entries: List<Entry>,
  day: Date,
) -> Notice {
  claim @notices == old @notices + [result] and @bulletins == old @bulletins
  claim @amendments() == old @amendments() + result.amendments()
  claim result.position == report.position and result.feature == report.feature
  claim result.entries == old entries and result.state == :waiting
  claim (result.warning is none) == (broadcast is none)
  claim is_issued_as(result.paper, written, "Notice to Mariners", day)
  claim if result.warning is some(warning) and broadcast is some(text) {
    is_issued_as(warning, text, "NAVIGATIONAL WARNING", day)
  }

  (numbers, radio_numbers) = (notice_numbers(@notices), warning_numbers(@notices))
  notice = Notice {
    paper: numbered(written, "Notice to Mariners", next_number(numbers, day), day),
    warning: broadcast.map(text => {
      numbered(text, "NAVIGATIONAL WARNING", next_number(radio_numbers, day), day)
    }),
    position: report.position,
    feature: report.feature,
    entries,
    state: :waiting,
  }

  @notices.push(notice)
  proof next_number_is_in_sequence(numbers, notice_numbers(@notices), day)
  if broadcast is not none {
    proof next_number_is_in_sequence(radio_numbers, warning_numbers(@notices), day)
  }

  notice
}

// A draft with a new first line.
fn numbered(draft: Str, title: Str, number: Number, day: Date) -> Paper {
  claim result.number == number
  claim if number.year == day.year { is_issued_as(result, draft, title, day) }

  body = draft.cut('\n').1 else panic("a draft has several lines")
  Paper { number, day, text: "{title} {number.text()}\n{body}" }
}

pub fn Register.waiting(self) -> List<Notice> {
  @notices.filter(notice => notice.state == :waiting)
}

pub fn Register.publish(edit self, day: Date) -> Paper {
  claim fails == every notice in old @notices { notice.state != :waiting }
  claim if fails { identical(self, old self) }

  // The new bulletin holds just the Notices that were waiting, and none of them waits any longer.
  claim if succeeds {
    @bulletins == old @bulletins + [Bulletin { paper: result, notices_before: @notices.size }]
      and result.number.year == day.year
      and result.text == bulletin_text(result.number, day, old @waiting())
  }

  claim @notices.size == old @notices.size
  claim if succeeds {
    every i, notice in old @notices {
      if notice.state == :waiting { @notices[i].state == :published(result.number) }
    }
  }

  waiting = @waiting()
  if waiting.is_empty() { fail Refusal.nothing_to_publish }
  number = next_number(bulletin_numbers(@bulletins), day)
  paper = Paper { number, day, text: bulletin_text(number, day, waiting) }
  @bulletins.push(Bulletin { paper, notices_before: @notices.size })
  for edit notice in @notices {
    if notice.state == :waiting { notice.state = :published(number) }
  }

  paper
}

fn bulletin_text(number: Number, day: Date, held: [Notice]) -> Text {
  heading = "Weekly Notices {number.text()}\n{phrases.date(day)}"
  index = Chart.all.filter_map(chart => index_line(chart, held)).join("\n")
  "{heading}\n\n{index}\n\n{held.map(notice => notice.paper.text).join("\n\n")}"
}

// As in "Chart 701: 1/2027, 2/2027". It's none if the chart isn't affected.
fn index_line(chart: Chart, held: [Notice]) -> Text? {
  affecting = held.filter(notice => notice.entries.any(entry => entry.chart == chart))
  if affecting.is_empty() { return none }
  "Chart {chart.number}: {affecting.map(notice => notice.paper.number.text()).join(", ")}"
}

spec fn is_newest_waiting(listed: [Notice], at: Int) -> Bool {
  every i, notice in listed {
    if i >= at { (notice.state == :waiting) == (i == at) }
  }
}

// Only the newest can go, since a later Notice may have been decided by an earlier one. It's known
// by its whole paper, as a register that has been emptied uses the same numbers again.
pub fn Register.withdraw(edit self, paper: Paper) {
  spec before = old @notices
  claim succeeds
    == any i, notice in before { notice.paper == paper and is_newest_waiting(before, i) }
  claim @bulletins == old @bulletins and @notices.size == before.size
  claim every i, notice in before {
    @notices[i].state
      == if succeeds and is_newest_waiting(before, i) { State.withdrawn } else { notice.state }
  }

  newest =
    @notices.find_last_where(notice => notice.state == :waiting) else fail Refusal.not_the_newest
  if @notices[newest].paper != paper { fail Refusal.not_the_newest }
  @notices[newest].state = :withdrawn
}
