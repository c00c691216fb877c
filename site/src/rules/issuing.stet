// Proofs of what issuing a report does to later decisions. The register shows that it meets them.
import ./amendments { Amendment }
import ./charts { Chart }
import ./decisions { decide, decide_for }
import ./report { Report }

// Whether the amendments went from `before` to `after` by issuing this report.
pub spec fn is_issue_of(report: Report, before: [Amendment], after: [Amendment]) -> Bool {
  before.size <= after.size
    and (every i, amendment in before { after[i] == amendment })
    and (every i in before.size..after.size { after[i].position == report.position })
    and (every i in before.size..after.size { after[i].depth <= report.depth() })
    and every decision in decide(report, before) {
      decision.action() == :next_edition or any amendment in after {
        amendment.chart == decision.chart
          and amendment.position == report.position
          and amendment.feature == report.feature
          and amendment.depth <= report.depth()
          and (amendment.is_told or decision.action() != :warning)
      }
    }
}

proof fn issued_report_needs_no_notice(
  chart: Chart,
  report: Report,
  before: [Amendment],
  after: [Amendment],
) {
  require is_issue_of(report, before, after) and chart.covers(report.position)
  claim decide_for(chart, report, after).action() == :next_edition

  prove any decision in decide(report, before) { decision == decide_for(chart, report, before) }
}

// Another report's charted depth is no deeper than it was, and beyond 100 m its decision is the
// same.
spec fn is_unharmed(
  chart: Chart,
  other: Report,
  report: Report,
  before: [Amendment],
  after: [Amendment],
) -> Bool {
  (was, now) = (decide_for(chart, other, before), decide_for(chart, other, after))
  now.charted.depth <= was.charted.depth
    and (now == was or amendments.are_within_100_m(other.position, report.position))
}

proof fn issuing_does_no_harm(
  chart: Chart,
  other: Report,
  report: Report,
  before: [Amendment],
  after: [Amendment],
) {
  require is_issue_of(report, before, after)
  claim is_unharmed(chart, other, report, before, after)
}

// The report needs no further notice, and every other report is unharmed on every chart.
pub spec fn is_dealt_with(report: Report, before: [Amendment], after: [Amendment]) -> Bool {
  (every decision in decide(report, after) { decision.action() == :next_edition })
    and every other: Report {
      every chart: Chart { is_unharmed(chart, other, report, before, after) }
    }
}

pub proof fn deals_with_a_report(report: Report, before: [Amendment], after: [Amendment]) {
  require is_issue_of(report, before, after)
  claim is_dealt_with(report, before, after)

  prove every decision in decide(report, after) { decision.action() == :next_edition } by {
    issued_report_needs_no_notice(decision.chart, report, before, after)
  }

  prove every other: Report {
    every chart: Chart { is_unharmed(chart, other, report, before, after) }
  } by {
    issuing_does_no_harm(chart, other, report, before, after)
  }
}
