// What the page decides and drafts once a Notice has been issued.
import test_tabs { BrowserTab, css, open_tab }
import ../steps {
  answer_feature, answer_position, answer_reading, answer_ships, copied, entries, headline,
  issue_the_rock, on_8_january,
}

with Clock = on_8_january()
with test_tabs

fn actions(tab: BrowserTab) -> List<Text> { tab.texts(css(".decision .action-badge")) }

fn expect_covered(tab: BrowserTab) {
  expect headline(tab) == "No. Notice 1/2027 already covers it." and tab.count(css(".caution")) == 0
  expect tab.is_disabled("Issue") and tab.is_visible("There's nothing to issue.")
  expect actions(tab) == List.filled(4, Text("Next edition"))
  expect tab.texts(css(".reason b")) == List.filled(4, Text("Rule 2."))
  expect tab.texts(css("dd.charted")) == ["6 m", "6.4 m", "3 fm", "6.4 m"]
  for card in [1, 2, 4] {
    expect tab.texts(css(".decision:nth-child({card}) .charted ~ .note")) == ["by Notice 1/2027"]
  }
}

test "a rock that's been issued is covered, after a reload and in every tab" {
  earlier = open_tab("/")
  tab = issue_the_rock()
  expect_covered(tab)
  tab.reload()
  for shown in [tab, earlier, open_tab("/")] { expect_covered(shown) }
}

test "the file note, the slider and the policy follow the issued figures" {
  tab = issue_the_rock()
  expect copied(tab, "Note for the next edition").contains("Selkie Channel\nKeep 6.4 m, and file")
  expect tab.texts(css(".rules small")) == ["This decided 701, 712, 713 and 724."]
  expect tab.texts(css(".rung .action-badge")) == actions(tab)
  expect tab.texts(css(".limits")) == [
    "Correction up to 8.59 m.",
    "Urgent warning up to 8.99 m.",
    "Urgent warning up to 8.08 m.",
    "Urgent warning up to 8.99 m.",
  ]
}

test "it's covered 99.7 m away, but not 100.2 m away" {
  tab = issue_the_rock()
  answer_position(tab, "07.98", "18.46")
  expect_covered(tab)
  answer_position(tab, "07.97", "18.47")
  expect tab.texts(css("dd.charted")) == ["17 m", "10.0 m", "3 fm", "12.6 m"]
  expect actions(tab) == ["Correction", "Urgent warning", "Next edition", "Urgent warning"]
  expect entries(tab)[1] == "Insert depth 6.4 m marked “R”."
}

test "a reading that's a centimetre shallower than an issued figure replaces it" {
  tab = issue_the_rock()
  answer_reading(tab, "9.00")
  expect_covered(tab)
  answer_reading(tab, "8.99")
  expect actions(tab) == ["Next edition", "Urgent warning", "Next edition", "Urgent warning"]
  expect entries(tab)
    == List.filled(2, Text("Insert depth 6.3 m marked “R”, replacing 6.4 m from Notice 1/2027."))

  answer_feature(tab, "Wreck")
  expect entries(tab)
    == List.filled(2, Text("Insert depth 6.3 m marked “Wk”, replacing 6.4 m from Notice 1/2027."))
}

test "a shallower rock that's 9 m from an issued figure leaves it alone" {
  tab = issue_the_rock()
  answer_reading(tab, "8.99")
  answer_position(tab, "08.00", "18.55")
  expect entries(tab) == List.filled(2, Text("Insert depth 6.3 m marked “R”."))
}

test "a figure that spares a chart its warning isn't struck out by a rock close by" {
  tab = open_tab("/")
  answer_position(tab, "07.95", "18.56")
  tab.click("Issue")
  answer_position(tab, "08.00", "18.56")
  answer_reading(tab, "8.9")
  expect actions(tab) == ["Next edition", "Urgent warning", "Next edition", "Urgent warning"]
  expect entries(tab) == List.filled(2, Text("Insert depth 6.3 m marked “R”."))
  tab.click("Issue")
  tab.click("Publish the week")
  for number in [712, 724] {
    tab.click(css("[role=tab]", text: "Chart {number}"))
    expect tab.texts(css(".chart .issued text")) == ["64", "63"]
    expect tab.count(css(".chart .issued .struck")) == 0
  }

  answer_position(tab, "07.90", "18.56")
  answer_reading(tab, "9.07")
  expect actions(tab) == ["Next edition", "Next edition", "Urgent warning", "Next edition"]
  for card in [2, 4] {
    expect tab.texts(css(".decision:nth-child({card}) :is(.charted, .charted ~ .note)"))
      == ["6.4 m", "by Notice 1/2027"]
  }
}

test "there's nothing to issue on land, whatever the reading" {
  tab = open_tab("/")
  tab.type("Latitude", "09.00")
  expect tab.is_disabled("Issue")
  answer_reading(tab, "1")
  expect tab.is_disabled("Issue")
}

test "a Notice that has told nobody doesn't stop a warning, and is pointed out" {
  tab = open_tab("/")
  answer_ships(tab, "Small craft")
  tab.click("Issue")
  expect tab.is_visible("Issued Notice 1/2027.")
  expect_covered(tab)

  tab.click("Ferries")
  expect headline(tab) == "Yes. Warn ships by radio now."
  expect tab.texts(css("dd.charted")) == ["6 m", "9.9 m", "3 fm", "10.0 m"]
  expect tab.texts(css(".charted ~ .note"))[..2] == ["by Notice 1/2027", "sounding 166 m away"]
  expect actions(tab) == ["Next edition", "Urgent warning", "Next edition", "Urgent warning"]
  expect tab.texts(css(".caution, .part .alert"))
    == List.filled(2, Text("Notice 1/2027 is close by, but isn't published yet."))
  expect entries(tab) == List.filled(2, Text("Insert depth 6.4 m marked “R”."))
  tab.click("Publish the week")
  expect_covered(tab)
}

test "the headline names the newest Notice that covers the report" {
  tab = issue_the_rock()
  answer_reading(tab, "8.99")
  tab.click("Issue")
  expect tab.texts(css(".charted ~ .note"))[0] == "by Notice 1/2027"
  expect headline(tab) == "No. Notice 2/2027 already covers it."
  answer_reading(tab, "9.07")
  expect headline(tab) == "No. Notice 2/2027 already covers it."
}
