// Which Notice a verdict of no names, if any.
import test_tabs { BrowserTab }
import ../steps {
  answer_feature, answer_reading, answer_ships, headline, issue_the_rock, on_8_january,
}

with Clock = on_8_january()
with test_tabs

fn headline_for(tab: BrowserTab, feature: Str, reading: Str, ships: Str) -> Text {
  answer_feature(tab, feature)
  answer_reading(tab, reading)
  answer_ships(tab, ships)
  headline(tab)
}

test "a rock's Notice covers a shoal, but not a wreck or less water" {
  tab = issue_the_rock()
  expect headline_for(tab, "Wreck", "13", "Cargo ships") == "No. It can wait for the next edition."
  expect headline_for(tab, "Rock", "8.6", "Small craft") == "No. It can wait for the next edition."
  expect headline_for(tab, "Shoal", "9.00", "Ferries") == "No. Notice 1/2027 already covers it."
}

test "a rock and a wreck on one spot are each covered by their own Notice" {
  tab = issue_the_rock()
  answer_feature(tab, "Wreck")
  tab.click("Issue")
  expect headline(tab) == "No. Notice 2/2027 already covers it."
  answer_feature(tab, "Rock")
  expect headline(tab) == "No. Notice 1/2027 already covers it."
}
