// When an issued Notice covers a report, and which one the headline names.
import test_tabs { BrowserTab, css, open_tab }
import ../steps {
  actions, answer_feature, answer_position, answer_reading, answer_ships, confirm, entries,
  expect_rock_covered, expect_wreck_corrected, expect_wreck_covered, headline, issue_the_rock,
  on_8_january, open_the_wreck,
}

with Clock = on_8_january()
with test_tabs

test "a rock that's been issued is covered, after a reload and in every tab" {
  earlier = open_tab("/")
  tab = issue_the_rock()
  expect_rock_covered(tab)
  tab.reload()
  for shown in [tab, earlier, open_tab("/")] { expect_rock_covered(shown) }
}

test "a rock is covered 99.7 m away, but not 100.2 m away" {
  tab = issue_the_rock()
  answer_position(tab, "07.98", "18.46")
  expect_rock_covered(tab)
  answer_position(tab, "07.97", "18.47")
  expect tab.texts(css("dd.charted")) == ["17 m", "10.0 m", "3 fm", "12.6 m"]
  expect actions(tab) == ["Correction", "Urgent warning", "Next edition", "Urgent warning"]
  expect entries(tab)[1] == "Insert depth 6.4 m marked “R”."
}

test "a Notice that has told nobody doesn't stop a warning, and is pointed out" {
  tab = open_tab("/")
  answer_ships(tab, "Small craft")
  tab.click("Issue")
  expect tab.is_visible("Issued Notice 1/2027.")
  expect_rock_covered(tab)

  tab.click("Ferries")
  expect headline(tab) == "Yes. Warn ships by radio now."
  expect tab.texts(css("dd.charted")) == ["6 m", "9.9 m", "3 fm", "10.0 m"]
  expect tab.texts(css(".charted ~ .note"))[..2] == ["by Notice 1/2027", "sounding 166 m away"]
  expect actions(tab) == ["Next edition", "Urgent warning", "Next edition", "Urgent warning"]
  expect tab.texts(css(".caution, .part .alert"))
    == List.filled(2, Text("Notice 1/2027 is close by, but isn't published yet."))
  expect entries(tab) == List.filled(2, Text("Insert depth 6.4 m marked “R”."))
  tab.click("Publish the week")
  expect_rock_covered(tab)
}

test "the headline names the newest Notice that covers the report" {
  tab = issue_the_rock()
  answer_reading(tab, "8.99")
  tab.click("Issue")
  expect tab.texts(css(".charted ~ .note"))[0] == "by Notice 1/2027"
  expect headline(tab) == "No. Notice 2/2027 already covers it."
  answer_reading(tab, "9.07")
  expect headline(tab) == "No. Notice 2/2027 already covers it."
  tab.click("Withdraw Notice 2/2027")
  confirm(tab)
  expect headline(tab) == "No. Notice 1/2027 already covers it."
}

fn headline_for(tab: BrowserTab, feature: Str, reading: Str, ships: Str) -> Text {
  answer_feature(tab, feature)
  answer_reading(tab, reading)
  answer_ships(tab, ships)
  headline(tab)
}

test "a rock's Notice covers a shoal, but not a wreck or less water" {
  tab = issue_the_rock()
  expect headline_for(tab, "Wreck", "13", "Cargo ships") == "No. It can wait for the next edition."
  expect headline_for(tab, "Rock", "8.6", "Small craft") == "No. It can wait for the next edition."
  expect headline_for(tab, "Shoal", "9.00", "Ferries") == "No. Notice 1/2027 already covers it."
}

test "a rock and a wreck on one spot are each covered by their own Notice" {
  tab = issue_the_rock()
  answer_feature(tab, "Wreck")
  tab.click("Issue")
  expect headline(tab) == "No. Notice 2/2027 already covers it."
  answer_feature(tab, "Rock")
  expect headline(tab) == "No. Notice 1/2027 already covers it."
}

test "an issued wreck doesn't stand for an obstruction, for one 100.2 m off, or once withdrawn" {
  tab = open_the_wreck()
  tab.click("Issue")
  answer_feature(tab, "Obstruction")
  expect_wreck_corrected(tab, "Insert depth 6.8 m marked “Obstn”.")

  answer_feature(tab, "Wreck")
  answer_position(tab, "09.94", "13.23")
  expect_wreck_covered(tab, "1/2027")
  answer_position(tab, "09.95", "13.22")
  expect tab.texts(css(".reason b"))[2] == "Rule 1."

  answer_position(tab, "09.92", "13.13")
  tab.click("Withdraw Notice 1/2027")
  confirm(tab)
  expect_wreck_corrected(tab, "Insert depth 6.8 m marked “Wk”.")
}
