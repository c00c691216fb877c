// What an entry strikes out on its chart, and what it leaves alone.
import test_tabs { css, open_tab }
import ../steps {
  actions, answer_feature, answer_position, answer_reading, answer_ships, copied, entries,
  expect_rock_covered, expect_wreck_corrected, expect_wreck_covered, issue_the_rock, on_8_january,
  open_the_wreck,
}

with Clock = on_8_january()
with test_tabs

test "a reading that's a centimetre shallower than an issued figure replaces it" {
  tab = issue_the_rock()
  answer_reading(tab, "9.00")
  expect_rock_covered(tab)
  answer_reading(tab, "8.99")
  expect actions(tab) == ["Next edition", "Urgent warning", "Next edition", "Urgent warning"]
  expect entries(tab)
    == List.filled(2, Text("Insert depth 6.3 m marked “R”, replacing 6.4 m from Notice 1/2027."))

  answer_feature(tab, "Wreck")
  expect entries(tab)
    == List.filled(2, Text("Insert depth 6.3 m marked “Wk”, replacing 6.4 m from Notice 1/2027."))
}

test "a shallower rock that's 9 m from an issued figure leaves it alone" {
  tab = issue_the_rock()
  answer_reading(tab, "8.99")
  answer_position(tab, "08.00", "18.55")
  expect entries(tab) == List.filled(2, Text("Insert depth 6.3 m marked “R”."))
}

test "a figure that spares a chart its warning isn't struck out by a rock close by" {
  tab = open_tab("/")
  answer_position(tab, "07.95", "18.56")
  tab.click("Issue")
  answer_position(tab, "08.00", "18.56")
  answer_reading(tab, "8.9")
  expect actions(tab) == ["Next edition", "Urgent warning", "Next edition", "Urgent warning"]
  expect entries(tab) == List.filled(2, Text("Insert depth 6.3 m marked “R”."))
  tab.click("Issue")
  tab.click("Publish the week")
  for number in [712, 724] {
    tab.click(css("[role=tab]", text: "Chart {number}"))
    expect tab.texts(css(".chart .issued text")) == ["64", "63"]
    expect tab.count(css(".chart .issued .struck")) == 0
  }

  answer_position(tab, "07.90", "18.56")
  answer_reading(tab, "9.07")
  expect actions(tab) == ["Next edition", "Next edition", "Urgent warning", "Next edition"]
  for card in [2, 4] {
    expect tab.texts(css(".decision:nth-child({card}) :is(.charted, .charted ~ .note)"))
      == ["6.4 m", "by Notice 1/2027"]
  }
}

test "an issued wreck covers a deeper reading, and a shallower one replaces it" {
  tab = open_the_wreck()
  tab.click("Issue")
  for reading in ["10.59", "9.40"] {
    answer_reading(tab, reading)
    expect_wreck_covered(tab, "1/2027")
  }

  answer_reading(tab, "9.39")
  expect_wreck_corrected(tab, "Insert depth 6.7 m marked “Wk”, replacing 6.8 m from Notice 1/2027.")
  tab.click("Issue")
  expect_wreck_covered(tab, "2/2027")
}

test "only a wreck replaces a wreck's figure, so the chart keeps its mark" {
  tab = open_the_wreck()
  tab.click("Issue")
  answer_reading(tab, "9")
  expect_wreck_corrected(tab, "Insert depth 6.4 m marked “Wk”, replacing 6.8 m from Notice 1/2027.")
  answer_feature(tab, "Obstruction")
  expect_wreck_corrected(tab, "Insert depth 6.4 m marked “Obstn”.")

  answer_feature(tab, "Shoal")
  answer_reading(tab, "7.5")
  expect entries(tab).last() == "Insert depth 4.9 m."
  tab.click("Issue")
  tab.click(css("[role=tab]", text: "Chart 724"))
  expect tab.texts(css(".chart .issued text")) == ["68", "49"]
  expect tab.count(css(".chart .struck")) == 0

  answer_feature(tab, "Wreck")
  answer_reading(tab, "9.42")
  expect_wreck_covered(tab, "1/2027")
}

test "a printed sounding that's been struck out still counts" {
  tab = issue_the_rock()
  answer_position(tab, "08.04", "18.40")
  answer_ships(tab, "Cargo ships")
  answer_reading(tab, "12.50")
  expect actions(tab)[1] == "Next edition" and tab.texts(css(".reason b"))[1] == "Rule 2."
  expect tab.texts(css(".decision:nth-child(2) :is(.charted, .charted ~ .note)"))
    == ["9.9 m", "sounding 0 m away"]

  answer_reading(tab, "12.49")
  expect copied(tab, "Radio warning").lines()[2] == "CHART 712."
  expect copied(tab, "Notice to Mariners")
    .split_text("\n\n")
    .list()
    .has("Chart 712, Approaches to Port Ansey\nInsert depth 9.8 m marked “R”.")
}

test "only an obstruction replaces an obstruction's figure" {
  tab = open_the_wreck()
  answer_feature(tab, "Obstruction")
  tab.click("Issue")
  answer_reading(tab, "9")
  expect_wreck_corrected(
    tab,
    "Insert depth 6.4 m marked “Obstn”, replacing 6.8 m from Notice 1/2027.",
  )
  answer_feature(tab, "Wreck")
  expect_wreck_corrected(tab, "Insert depth 6.4 m marked “Wk”.")
}

test "a drying height is replaced by a higher one, in each chart's own units" {
  tab = open_tab("/")
  tab.click("A rock that dries")
  tab.click("Issue")
  answer_reading(tab, "2.5")
  warning = copied(tab, "Radio warning").lines()
  expect warning[3].starts_with("1. ROCK, DRIES 1.4 METRES, ")
  expect warning[4] == "2. ON CHART 713, DRIES 5 FEET."
  expect entries(tab) == [
    "Insert drying height 2 m marked “R”, replacing dries 1 m from Notice 1/2027.",
    "Insert drying height 5 ft marked “R”, replacing dries 3 ft from Notice 1/2027.",
  ]
}
