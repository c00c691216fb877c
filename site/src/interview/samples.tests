import time { Date }
import ../rules/decisions
import ../rules/policy { Rule }

fn rules_for(sample: Sample) -> List<Rule> {
  today = Date { year: 2027, month: 1, day: 1 }.start_of_day()
  report = answers_of(sample).report(today) else panic("every sample is complete")
  decisions.decide(report, []).map(decision => decision.rule)
}

test "each sample shows what it's there to show" {
  expect rules_for(:rock) == [:danger_on_overview, :danger, :already_shown, :danger]
  expect rules_for(:silt) == [:significant, :already_shown, :significant]
  expect rules_for(:wreck) == [:danger]
  expect rules_for(:logbook) == [:danger_on_overview, :danger, :danger, :danger_resurveyed]
  expect rules_for(:drying) == [:danger_on_overview, :danger]
  expect rules_for(:deep) == [:deep_water, :deep_water, :already_shown]
}
