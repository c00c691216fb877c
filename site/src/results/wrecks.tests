// A wreck or an obstruction where the charts already show that little water.
import test_tabs { BrowserTab, css, open_tab }
import ../steps {
  answer_feature, answer_position, answer_reading, answer_ships, ask, confirm, copied, entries,
  headline, on_8_january,
}

with Clock = on_8_january()
with test_tabs

// It's 6.82 m below datum, where charts 701, 712 and 724 all show 5 m.
fn open_the_wreck() -> BrowserTab {
  tab = open_tab("/")
  answer_position(tab, "09.92", "13.13")
  answer_reading(tab, "9.42")
  answer_feature(tab, "Wreck")
  tab
}

fn rules(tab: BrowserTab) -> Text { tab.texts(css(".reason b")).join(" ") }

fn breakdown(tab: BrowserTab) -> Text { tab.texts(css(".verdict p"))[0] }

fn expect_correction(tab: BrowserTab, entry: Str) {
  expect headline(tab) == "Yes. Publish a correction this week."
  expect breakdown(tab) == "Correction for 724. Next edition for 701 and 712."
  expect rules(tab) == "Rule 2. Rule 2. Rule 1." and entries(tab) == [Text(entry)]
}

fn expect_all_to_wait(tab: BrowserTab) {
  expect headline(tab) == "No. It can wait for the next edition."
  expect rules(tab) == "Rule 2. Rule 2. Rule 2."
}

test "a wreck that ferries could touch goes on the best chart alone" {
  tab = open_the_wreck()
  expect_correction(tab, "Insert depth 6.8 m marked “Wk”.")
  expect tab.texts(css("dd.charted")) == ["5 m", "5.0 m", "5.0 m"]
  expect tab.texts(css(".reason"))[2]
    == "Rule 1. Ferries could touch, and the chart shows that little water but not the wreck."
  expect tab.texts(css(".slip h3")) == ["Notice to Mariners", "Note for the next edition"]
  expect copied(tab, "Notice to Mariners").contains("Chart 724, Selkie Channel\nInsert")
  expect copied(tab, "Note for the next edition").lines().filter(it => it.starts_with("Chart"))
    == ["Chart 701, Merrow Sea", "Chart 712, Approaches to Port Ansey"]
  expect tab.texts(css(".limits"))[2] == "Urgent warning up to 7.59 m. Correction up to 10.59 m."
  expect tab.texts(css(".rules .applied > b")) == ["1", "2"]
  expect tab.texts(css(".rules small")) == ["This decided 724.", "This decided 701 and 712."]
}

test "so does an obstruction, but not a rock or a shoal" {
  tab = open_the_wreck()
  answer_feature(tab, "Obstruction")
  expect_correction(tab, "Insert depth 6.8 m marked “Obstn”.")
  expect tab.texts(css(".reason"))[2].ends_with("but not the obstruction.")
  for feature in ["Rock", "Shoal"] {
    answer_feature(tab, feature)
    expect_all_to_wait(tab)
  }
}

test "a wreck that the ships clear waits" {
  tab = open_the_wreck()
  answer_reading(tab, "10.59")
  expect_correction(tab, "Insert depth 7.9 m marked “Wk”.")
  answer_reading(tab, "10.60")
  expect_all_to_wait(tab)
  answer_reading(tab, "9.42")
  answer_ships(tab, "Fishing boats")
  expect_all_to_wait(tab)
}

test "a wreck at the charted depth is corrected, and one that's shallower is broadcast" {
  tab = open_the_wreck()
  answer_reading(tab, "7.60")
  expect_correction(tab, "Insert depth 5.0 m marked “Wk”.")
  answer_reading(tab, "7.59")
  expect rules(tab) == "Rule 4. Rule 5. Rule 5."
  expect breakdown(tab) == "Urgent warning for 712 and 724. Correction for 701."
}

test "a wreck that's as deep as the contour round it waits" {
  tab = open_the_wreck()
  answer_ships(tab, "Cargo ships")
  answer_reading(tab, "12.59")
  expect_correction(tab, "Insert depth 9.9 m marked “Wk”.")
  answer_reading(tab, "12.60")
  expect tab.is_visible("Margin: they could touch")
  expect_all_to_wait(tab)
}

test "a wreck from before the year of the chart's survey waits" {
  tab = open_the_wreck()
  ask(tab, "moment")
  tab.type("Date", "2019-01-01")
  expect_correction(tab, "Insert depth 6.8 m marked “Wk”.")
  tab.type("Date", "2018-12-31")
  expect_all_to_wait(tab)
}

test "a wreck goes on a chart in fathoms, where that's the best" {
  tab = open_the_wreck()
  answer_position(tab, "05.03", "31.38")
  expect tab.texts(css("dd.charted")) == ["5 m", "3 fm 2 ft"] and rules(tab) == "Rule 2. Rule 1."
  expect breakdown(tab) == "Correction for 713. Next edition for 701."
  expect entries(tab) == ["Insert depth 3 fm 4 ft marked “Wk”."]
}

test "the best chart joins the Notice for another chart's warning, but not the warning" {
  tab = open_the_wreck()
  answer_position(tab, "07.39", "09.92")
  answer_reading(tab, "7.74")
  expect breakdown(tab) == "Urgent warning for 712. Correction for 724. Next edition for 701."
  expect rules(tab) == "Rule 2. Rule 5. Rule 1."
  expect copied(tab, "Radio warning").lines()[2] == "CHART 712."
  expect entries(tab) == [
    "Insert depth 5.1 m marked “Wk”, replacing 11.3 m close by.",
    "Insert depth 5.1 m marked “Wk”.",
  ]
}

test "a wreck on land gets no yes, no no and no draft" {
  tab = open_the_wreck()
  answer_position(tab, "09.00", "18.56")
  answer_reading(tab, each("1", "2.59", "9.42"))
  expect headline(tab) == "Check the position. Chart 724 shows land there."
  expect tab.count(css(".slip")) == 0 and tab.is_disabled("Issue")
}

fn expect_covered(tab: BrowserTab, number: Str) {
  expect headline(tab) == "No. Notice {number} already covers it." and tab.is_disabled("Issue")
  expect rules(tab) == "Rule 2. Rule 2. Rule 2."
}

test "a wreck is issued, drawn and published once, and then needs no further notice" {
  tab = open_the_wreck()
  tab.click("Issue")
  expect tab.is_visible("Issued Notice 1/2027.")
  expect_covered(tab, "1/2027")
  for (number, drawn) in [(701, ""), (712, ""), (724, "68")] {
    tab.click(css("[role=tab]", text: "Chart {number}"))
    expect tab.texts(css(".chart .issued text")).join(" ") == drawn
  }

  expect tab.count(css(".struck")) == 0
  expect tab.texts(css(".decision:has(.issued) h3")) == ["Chart 724"]
  expect tab.texts(css("dd.charted")) == ["5 m", "5.0 m", "5.0 m"]
  expect tab.texts(css(".limits"))[2] == "Urgent warning up to 7.59 m. Correction up to 9.39 m."

  tab.click("Publish the week")
  expect copied(tab, "Weekly Notices 1/2027").contains("\n\nChart 724: 1/2027\n\n")
  expect_covered(tab, "1/2027")
  expect_covered(open_the_wreck(), "1/2027")
}

test "an issued wreck covers a deeper reading, and a shallower one replaces it" {
  tab = open_the_wreck()
  tab.click("Issue")
  for reading in ["10.59", "9.40"] {
    answer_reading(tab, reading)
    expect_covered(tab, "1/2027")
  }

  answer_reading(tab, "9.39")
  expect_correction(tab, "Insert depth 6.7 m marked “Wk”, replacing 6.8 m from Notice 1/2027.")
  tab.click("Issue")
  expect_covered(tab, "2/2027")
}

test "only a wreck replaces a wreck's figure, so the chart keeps its mark" {
  tab = open_the_wreck()
  tab.click("Issue")
  answer_reading(tab, "9")
  expect_correction(tab, "Insert depth 6.4 m marked “Wk”, replacing 6.8 m from Notice 1/2027.")
  answer_feature(tab, "Obstruction")
  expect_correction(tab, "Insert depth 6.4 m marked “Obstn”.")

  answer_feature(tab, "Shoal")
  answer_reading(tab, "7.5")
  expect entries(tab).last() == "Insert depth 4.9 m."
  tab.click("Issue")
  tab.click(css("[role=tab]", text: "Chart 724"))
  expect tab.texts(css(".chart .issued text")) == ["68", "49"]
  expect tab.count(css(".chart .struck")) == 0

  answer_feature(tab, "Wreck")
  answer_reading(tab, "9.42")
  expect_covered(tab, "1/2027")
}

test "an issued wreck doesn't stand for an obstruction, for one 100.2 m off, or once withdrawn" {
  tab = open_the_wreck()
  tab.click("Issue")
  answer_feature(tab, "Obstruction")
  expect_correction(tab, "Insert depth 6.8 m marked “Obstn”.")

  answer_feature(tab, "Wreck")
  answer_position(tab, "09.94", "13.23")
  expect_covered(tab, "1/2027")
  answer_position(tab, "09.95", "13.22")
  expect tab.texts(css(".reason b"))[2] == "Rule 1."

  answer_position(tab, "09.92", "13.13")
  tab.click("Withdraw Notice 1/2027")
  confirm(tab)
  expect_correction(tab, "Insert depth 6.8 m marked “Wk”.")
}

// The last release saved this, which has no features: a wreck at the usual spot, and the rock.
const older_register = `{"notices":[{"paper":{"number":{"serial":1,"year":2027},"day":"2027-03-01",`
  + `"text":"Notice to Mariners 1/2027\nWreck 0.9 miles south-east of Gull Head\n`
  + `Position: 60°09.92′N 021°13.13′W\nSource: Petrel, single-beam survey, 14 September 2026\n\n`
  + `Chart 701, Merrow Sea\nInsert depth 4 m marked “Wk”.\n\n`
  + `Chart 712, Approaches to Port Ansey\nInsert depth 4.9 m marked “Wk”.\n\n`
  + `Chart 724, Selkie Channel\nInsert depth 4.9 m marked “Wk”."},`
  + `"warning":{"number":{"serial":1,"year":2027},"day":"2027-03-01",`
  + `"text":"NAVIGATIONAL WARNING 1/2027\nMERROW SEA. 0.9 MILES SOUTH-EAST OF GULL HEAD.\n`
  + `CHARTS 712, 724.\n`
  + `1. WRECK, LEAST DEPTH 4.9 METRES, FOUND IN 60-09.92N 021-13.13W AT 141040 UTC SEP 2026.\n`
  + `2. LESS WATER THAN CHARTED. MARINERS KEEP CLEAR."},"position":{"north":9.92,"west":13.13},`
  + `"entries":[{"chart":"sea","depth":4.000000},{"chart":"approaches","depth":4.900000},`
  + `{"chart":"channel","depth":4.900000}],"state":"waiting"},{"paper":{"number":{"serial":2,`
  + `"year":2027},"day":"2027-03-01","text":"Notice to Mariners 2/2027\n`
  + `Rock 1.1 miles south of The Calf\nPosition: 60°08.00′N 021°18.56′W\n`
  + `Source: Survey launch Petrel, single-beam survey, 14 September 2026\n\n`
  + `Chart 701, Merrow Sea\nInsert depth 6 m marked “R”.\n\nChart 712, Approaches to Port Ansey\n`
  + `Insert depth 6.4 m marked “R”, replacing 9.9 m close by.\n\nChart 724, Selkie Channel\n`
  + `Insert depth 6.4 m marked “R”."},"warning":{"number":{"serial":2,"year":2027},`
  + `"day":"2027-03-01","text":"NAVIGATIONAL WARNING 2/2027\n`
  + `MERROW SEA. 1.1 MILES SOUTH OF THE CALF.\nCHARTS 712, 724.\n`
  + `1. ROCK, LEAST DEPTH 6.4 METRES, FOUND IN 60-08.00N 021-18.56W AT 141040 UTC SEP 2026.\n`
  + `2. LESS WATER THAN CHARTED. MARINERS KEEP CLEAR."},"position":{"north":8.00,"west":18.56},`
  + `"entries":[{"chart":"sea","depth":6.000000},{"chart":"approaches","depth":6.400000,`
  + `"replaces":{"sounding":{"position":{"north":8.04,"west":18.40},"depth":9.900000}}},`
  + `{"chart":"channel","depth":6.400000}],"state":"waiting"}],"bulletins":[]}`

test "an older register opens, and its wreck is on the chart but its rock is no wreck" {
  tab = open_the_wreck()
  tab.store(:local, "register", older_register)
  expect_covered(tab, "1/2027")
  expect tab.count(css(".caution")) == 0 and tab.count(css(".record")) == 4

  tab.click("Rock on the ferry route")
  expect headline(tab) == "No. Notice 2/2027 already covers it."
  answer_feature(tab, "Wreck")
  expect rules(tab) == "Rule 2. Rule 2. Rule 2. Rule 1."
  expect entries(tab) == ["Insert depth 6.4 m marked “Wk”."]
  tab.click("Issue")
  expect tab.is_visible("Issued Notice 3/2027.") and tab.is_disabled("Issue")

  // It's been saved again by now.
  expect_covered(open_the_wreck(), "1/2027")
}

test "a shoal doesn't replace the wreck in an older register" {
  tab = open_the_wreck()
  tab.store(:local, "register", older_register)
  answer_reading(tab, "7.4")
  expect entries(tab).last()
    == "Insert depth 4.8 m marked “Wk”, replacing 4.9 m from Notice 1/2027."
  answer_feature(tab, "Shoal")
  expect entries(tab).last() == "Insert depth 4.8 m."
}
