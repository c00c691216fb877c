// A register of the largest size that the office has asked for.
import json
import random
import test_tabs { css, open_tab }
import time { Date }
import ../rules/depth { Hundredths }
import ../rules/fixtures { in_the_channel, spot_on }
import ../rules/report { Feature, Report }
import ../steps { answer_feature, answer_position, answer_reading, headline }
import ./register { Register }

fn a_thousand_notices(feature: Feature) -> Text {
  var kept = Register(), dice = random.new(1)
  day = Date { year: 2027, month: 1, day: 8 }
  while kept.notices.size < 1000 {
    position = spot_on(:channel, u8(dice.below(256)), u8(dice.below(256)))
    reading = Hundredths.units(950 + dice.below(200))
    _ = kept.issue(
      Report { ..in_the_channel, position, reading, feature },
      day,
    ) catch :nothing_to_issue {
      continue
    }

    if kept.notices.size % 300 == 0 { _ = kept.publish(day) }
  }

  json.encode(kept)
}

test "the page goes on from 1,000 Notices" with test_tabs {
  set_time_limit(120s)
  tab = open_tab("/")
  tab.store(:local, "register", a_thousand_notices(:rock))
  tab.click(css("#issuing button"))
  expect headline(tab) == "No. Notice 1001/2027 already covers it."
  expect tab.count(css(".record")) == 12
}

test "a wreck is marked once, among 1,000 that were saved without their features" with test_tabs {
  set_time_limit(120s)
  tab = open_tab("/")
  tab.store(:local, "register", a_thousand_notices(:wreck).replace(`"feature":"wreck",`, ""))
  answer_position(tab, "09.92", "13.13")
  answer_reading(tab, "9.42")
  answer_feature(tab, "Wreck")
  expect tab.texts(css(".reason b")).last() == "Rule 1."
  tab.click(css("#issuing button"))
  expect headline(tab) == "No. Notice 1001/2027 already covers it."
}
