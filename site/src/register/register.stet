// All that the office has issued, and the ways in which that can change.
import json { Json }
import time { Date }
import ../rules/amendments { Amendment, Number }
import ../rules/entries { Entry }
import ../rules/issuing
import ../rules/report { Report }
import ../words/notices { Draft }
import ./bulletins { bulletin_text }
import ./issue_proofs
import ./numbering {
  bulletin_numbers, is_in_sequence, is_issued_as, next_number, next_number_is_in_sequence,
  notice_numbers, numbered, warning_numbers,
}
import ./papers { Bulletin, Notice, Paper, State }

pub table Refusal    | advice: Str {
  nothing_to_issue   | "There's nothing to issue."
  nothing_to_publish | "No Notice is waiting, so there's nothing to publish."
  not_the_newest     | "That's no longer the newest waiting Notice, so it wasn't withdrawn."
  drafts_changed     | "The register changed in another tab, so nothing was issued. Check the drafts again."
  unreadable         | "The register couldn't be read. Nothing can be issued until it's emptied."
  not_saved          | "That change couldn't be saved, so it wasn't made. This browser's storage may be full."
}

// The oldest comes first.
pub type Register { pub readonly notices: List<Notice>, pub readonly bulletins: List<Bulletin> }
  claim is_in_sequence(notice_numbers(@notices))
  claim is_in_sequence(warning_numbers(@notices))
  claim is_in_sequence(bulletin_numbers(@bulletins))
  // allow(slow-guard): a browser has room for only a few thousand Notices.
  claim every notice in @notices {
    if notice.state is :published(number) { @bulletins.any(it => it.paper.number == number) }
  }
  claim every method { is_kept(old self, self) }

// Nothing that was issued is lost or changed, apart from the state of a Notice that was waiting.
spec fn is_kept(before: Register, after: Register) -> Bool {
  before.notices.size <= after.notices.size
    and before.bulletins.size <= after.bulletins.size
    and (every i, bulletin in before.bulletins { after.bulletins[i] == bulletin })
    and every i, notice in before.notices {
      after.notices[i] == Notice { ..notice, state: after.notices[i].state }
        and (notice.state == :waiting or after.notices[i].state == notice.state)
    }
}

// Saved text that breaks one of those claims can't be read.
pub Register is Json { is_saved = true }

pub fn Register.new() -> Register { Register { notices: [], bulletins: [] } }

pub fn Register.amendments(self) -> List<Amendment> {
  @notices.flat_map(notice => notice.amendments())
}

// The Notice that a verdict of no names, which is the newest that accounts for the report.
pub fn Register.notice_for(self, report: Report) -> Number? {
  claim never panics
  claim terminates
  claim (result is none) == not any notice in @notices { notice.accounts_for(report) }
  claim result is none or any i, named in @notices {
    result == named.paper.number
      and named.accounts_for(report)
      and every k in i + 1..@notices.size { not @notices[k].accounts_for(report) }
  }

  @notices.last_where(notice => notice.accounts_for(report))?.paper.number
}

// This drafts for itself, so it can't record a text that was drafted for other charts.
pub fn Register.issue(edit self, report: Report, day: Date) -> Notice {
  spec before = old @amendments()
  spec drafted = notices.draft(report, before)
  claim succeeds == drafted.any(it => it.action == :correction)
  claim if fails { identical(self, old self) }
  claim if succeeds {
    @notices == old @notices + [result]
      and @bulletins == old @bulletins
      and result.state == :waiting
      and (result.warning is not none) == drafted.any(it => it.action == :warning)
  }

  // Only the first lines of the drafts change, and the charts get the entries that were drafted.
  claim if succeeds {
    (any draft in drafted {
      draft.action == :correction
        and is_issued_as(result.paper, draft.text, "Notice to Mariners", day)
        and result.entries == draft.entries
    })
      and if result.warning is some(warning) {
        any draft in drafted {
          draft.action == :warning
            and is_issued_as(warning, draft.text, "NAVIGATIONAL WARNING", day)
        }
      }
  }

  claim if succeeds {
    if @amendments() returns after { issuing.is_dealt_with(report, before, after) }
  }

  claim if succeeds {
    every amendment in result.amendments() { amendments.rubs_out_no_danger(amendment, before) }
  }

  // The headline then names the new Notice.
  claim if succeeds { @notice_for(report) == result.paper.number }

  issued = @amendments()
  drafts = notices.draft(report, issued)
  written = drafts.first_where(it => it.action == :correction) else fail Refusal.nothing_to_issue
  broadcast: read Draft? = drafts.first_where(it => it.action == :warning)
  notice = @record(written.text, broadcast?.text, report, written.entries, day)
  proof {
    if @amendments() returns after {
      issue_proofs.entries_deal_with_the_report(report, issued, notice, after)
    }

    issue_proofs.entries_rub_out_no_danger(report, issued, notice)
    issue_proofs.new_notice_accounts_for_its_report(report, issued, notice)
  }

  notice
}

fn Register.record(
  edit self,
  written: Str,
  broadcast: Text?,
  report: Report,
  take entries: List<Entry>,
  day: Date,
) -> Notice {
  claim @notices == old @notices + [result] and @bulletins == old @bulletins
  claim @amendments() == old @amendments() + result.amendments()
  claim result.position == report.position and result.feature == report.feature
  claim result.entries == old entries and result.state == :waiting
  claim (result.warning is none) == (broadcast is none)
  claim is_issued_as(result.paper, written, "Notice to Mariners", day)
  claim if result.warning is some(warning) and broadcast is some(text) {
    is_issued_as(warning, text, "NAVIGATIONAL WARNING", day)
  }

  (numbers, radio_numbers) = (notice_numbers(@notices), warning_numbers(@notices))
  notice = Notice {
    paper: numbered(written, "Notice to Mariners", next_number(numbers, day), day),
    warning: broadcast.map(text => {
      numbered(text, "NAVIGATIONAL WARNING", next_number(radio_numbers, day), day)
    }),
    position: report.position,
    feature: report.feature,
    entries,
    state: :waiting,
  }

  @notices.push(notice)
  proof next_number_is_in_sequence(numbers, notice_numbers(@notices), day)
  if broadcast is not none {
    proof next_number_is_in_sequence(radio_numbers, warning_numbers(@notices), day)
  }

  notice
}

pub fn Register.waiting(self) -> List<Notice> {
  @notices.filter(notice => notice.state == :waiting)
}

pub fn Register.publish(edit self, day: Date) -> Paper {
  claim fails == every notice in old @notices { notice.state != :waiting }
  claim if fails { identical(self, old self) }

  // The new bulletin holds just the Notices that were waiting, and none of them waits any longer.
  claim if succeeds {
    @bulletins == old @bulletins + [Bulletin { paper: result, notices_before: @notices.size }]
      and result.number.year == day.year
      and result.text == bulletin_text(result.number, day, old @waiting())
  }

  claim @notices.size == old @notices.size
  claim if succeeds {
    every i, notice in old @notices {
      if notice.state == :waiting { @notices[i].state == :published(result.number) }
    }
  }

  waiting = @waiting()
  if waiting.is_empty() { fail Refusal.nothing_to_publish }
  number = next_number(bulletin_numbers(@bulletins), day)
  paper = Paper { number, day, text: bulletin_text(number, day, waiting) }
  @bulletins.push(Bulletin { paper, notices_before: @notices.size })
  for edit notice in @notices {
    if notice.state == :waiting { notice.state = :published(number) }
  }

  paper
}

spec fn is_newest_waiting(listed: [Notice], at: Int) -> Bool {
  every i, notice in listed {
    if i >= at { (notice.state == :waiting) == (i == at) }
  }
}

// Only the newest can go, since a later Notice may have been decided by an earlier one. It's known
// by its whole paper, as a register that has been emptied uses the same numbers again.
pub fn Register.withdraw(edit self, paper: Paper) {
  spec before = old @notices
  claim succeeds
    == any i, notice in before { notice.paper == paper and is_newest_waiting(before, i) }
  claim @bulletins == old @bulletins and @notices.size == before.size
  claim every i, notice in before {
    @notices[i].state
      == if succeeds and is_newest_waiting(before, i) { State.withdrawn } else { notice.state }
  }

  newest =
    @notices.find_last_where(notice => notice.state == :waiting) else fail Refusal.not_the_newest
  if @notices[newest].paper != paper { fail Refusal.not_the_newest }
  @notices[newest].state = :withdrawn
}
