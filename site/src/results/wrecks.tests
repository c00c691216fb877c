// A wreck or an obstruction where the charts already show that little water.
import test_tabs { BrowserTab, css, open_tab }
import ../steps {
  answer_feature, answer_position, answer_reading, answer_ships, ask, breakdown, copied, entries,
  expect_wreck_corrected, expect_wreck_covered, headline, on_8_january, open_the_wreck, rules,
}

with Clock = on_8_january()
with test_tabs

fn expect_all_to_wait(tab: BrowserTab) {
  expect headline(tab) == "No. It can wait for the next edition."
  expect rules(tab) == "Rule 2. Rule 2. Rule 2."
}

test "a wreck that ferries could touch goes on the best chart alone" {
  tab = open_the_wreck()
  expect_wreck_corrected(tab, "Insert depth 6.8 m marked “Wk”.")
  expect tab.texts(css("dd.charted")) == ["5 m", "5.0 m", "5.0 m"]
  expect tab.texts(css(".reason"))[2]
    == "Rule 1. Ferries could touch, and the chart shows that little water but not the wreck."
  expect tab.texts(css(".slip h3")) == ["Notice to Mariners", "Note for the next edition"]
  expect copied(tab, "Notice to Mariners").contains("Chart 724, Selkie Channel\nInsert")
  expect copied(tab, "Note for the next edition").lines().filter(it => it.starts_with("Chart"))
    == ["Chart 701, Merrow Sea", "Chart 712, Approaches to Port Ansey"]
  expect tab.texts(css(".limits"))[2] == "Urgent warning up to 7.59 m. Correction up to 10.59 m."
  expect tab.texts(css(".rules .applied > b")) == ["1", "2"]
  expect tab.texts(css(".rules small")) == ["This decided 724.", "This decided 701 and 712."]
}

test "so does an obstruction, but not a rock or a shoal" {
  tab = open_the_wreck()
  answer_feature(tab, "Obstruction")
  expect_wreck_corrected(tab, "Insert depth 6.8 m marked “Obstn”.")
  expect tab.texts(css(".reason"))[2].ends_with("but not the obstruction.")
  for feature in ["Rock", "Shoal"] {
    answer_feature(tab, feature)
    expect_all_to_wait(tab)
  }
}

test "a wreck that the ships clear waits" {
  tab = open_the_wreck()
  answer_reading(tab, "10.59")
  expect_wreck_corrected(tab, "Insert depth 7.9 m marked “Wk”.")
  answer_reading(tab, "10.60")
  expect_all_to_wait(tab)
  answer_reading(tab, "9.42")
  answer_ships(tab, "Fishing boats")
  expect_all_to_wait(tab)
}

test "a wreck at the charted depth is corrected, and one that's shallower is broadcast" {
  tab = open_the_wreck()
  answer_reading(tab, "7.60")
  expect_wreck_corrected(tab, "Insert depth 5.0 m marked “Wk”.")
  answer_reading(tab, "7.59")
  expect rules(tab) == "Rule 4. Rule 5. Rule 5."
  expect breakdown(tab) == "Urgent warning for 712 and 724. Correction for 701."
}

test "a wreck that's as deep as the contour round it waits" {
  tab = open_the_wreck()
  answer_ships(tab, "Cargo ships")
  answer_reading(tab, "12.59")
  expect_wreck_corrected(tab, "Insert depth 9.9 m marked “Wk”.")
  answer_reading(tab, "12.60")
  expect tab.is_visible("Margin: they could touch")
  expect_all_to_wait(tab)
}

test "a wreck from before the year of the chart's survey waits" {
  tab = open_the_wreck()
  ask(tab, "moment")
  tab.type("Date", "2019-01-01")
  expect_wreck_corrected(tab, "Insert depth 6.8 m marked “Wk”.")
  tab.type("Date", "2018-12-31")
  expect_all_to_wait(tab)
}

test "a wreck goes on a chart in fathoms, where that's the best" {
  tab = open_the_wreck()
  answer_position(tab, "05.03", "31.38")
  expect tab.texts(css("dd.charted")) == ["5 m", "3 fm 2 ft"] and rules(tab) == "Rule 2. Rule 1."
  expect breakdown(tab) == "Correction for 713. Next edition for 701."
  expect entries(tab) == ["Insert depth 3 fm 4 ft marked “Wk”."]
}

test "the best chart joins the Notice for another chart's warning, but not the warning" {
  tab = open_the_wreck()
  answer_position(tab, "07.39", "09.92")
  answer_reading(tab, "7.74")
  expect breakdown(tab) == "Urgent warning for 712. Correction for 724. Next edition for 701."
  expect rules(tab) == "Rule 2. Rule 5. Rule 1."
  expect copied(tab, "Radio warning").lines()[2] == "CHART 712."
  expect entries(tab) == [
    "Insert depth 5.1 m marked “Wk”, replacing 11.3 m close by.",
    "Insert depth 5.1 m marked “Wk”.",
  ]
}

test "a wreck on land gets no yes, no no and no draft" {
  tab = open_the_wreck()
  answer_position(tab, "09.00", "18.56")
  answer_reading(tab, each("1", "2.59", "9.42"))
  expect headline(tab) == "Check the position. Chart 724 shows land there."
  expect tab.count(css(".slip")) == 0 and tab.is_disabled("Issue")
}

test "a wreck is issued, drawn and published once, and then needs no further notice" {
  tab = open_the_wreck()
  tab.click("Issue")
  expect tab.is_visible("Issued Notice 1/2027.")
  expect_wreck_covered(tab, "1/2027")
  for (number, drawn) in [(701, ""), (712, ""), (724, "68")] {
    tab.click(css("[role=tab]", text: "Chart {number}"))
    expect tab.texts(css(".chart .issued text")).join(" ") == drawn
  }

  expect tab.count(css(".struck")) == 0
  expect tab.texts(css(".decision:has(.issued) h3")) == ["Chart 724"]
  expect tab.texts(css("dd.charted")) == ["5 m", "5.0 m", "5.0 m"]
  expect tab.texts(css(".limits"))[2] == "Urgent warning up to 7.59 m. Correction up to 9.39 m."

  tab.click("Publish the week")
  expect copied(tab, "Weekly Notices 1/2027").contains("\n\nChart 724: 1/2027\n\n")
  expect_wreck_covered(tab, "1/2027")
  expect_wreck_covered(open_the_wreck(), "1/2027")
}
