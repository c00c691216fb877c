// Proofs about the Notice that has just been issued, which `Register.issue` rests its claims on.
import ../rules/amendments { Amendment }
import ../rules/decisions
import ../rules/entries
import ../rules/issuing
import ../rules/report { Report }
import ./papers { Notice }

pub proof fn entries_deal_with_the_report(
  report: Report,
  before: [Amendment],
  notice: Notice,
  after: [Amendment],
) {
  require after == before + notice.amendments()
  require notice.entries == entries.of(report, decisions.decide(report, before), before)
  require notice.position == report.position and notice.feature == report.feature
  require notice.state == :waiting
  require notice.warning is not none
    or not decisions.decide(report, before).any(it => it.action() == :warning)
  claim issuing.is_dealt_with(report, before, after)

  // Each chart that can't wait gains one amendment, which is what the lemma below asks for.
  added = notice.amendments()
  corrected = decisions.decide(report, before).filter(it => it.action() != :next_edition)
  prove added.size == corrected.size
  prove every i, decision in corrected {
    after[before.size + i] == added[i]
      and added[i].chart == decision.chart
      and added[i].feature == report.feature
      and added[i].depth <= report.depth()
  }

  issuing.deals_with_a_report(report, before, after)
}

pub proof fn entries_rub_out_no_danger(report: Report, before: [Amendment], notice: Notice) {
  require notice.entries == entries.of(report, decisions.decide(report, before), before)
  require notice.position == report.position and notice.feature == report.feature
  require notice.state == :waiting
  claim every amendment in notice.amendments() { amendments.rubs_out_no_danger(amendment, before) }
}

pub proof fn new_notice_accounts_for_its_report(
  report: Report,
  before: [Amendment],
  notice: Notice,
) {
  require notice.entries == entries.of(report, decisions.decide(report, before), before)
  require notice.position == report.position and notice.feature == report.feature
  require notice.state == :waiting
  claim notice.accounts_for(report)
}
