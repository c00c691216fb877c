// Steps that the page tests share.
import clock { FakeClock }
import test_tabs { BrowserTab, css, open_tab }
import time { Date }

pub fn on_8_january() -> FakeClock {
  FakeClock { ms: (Date { year: 2027, month: 1, day: 8 }.start_of_day() + 12h).ms() }
}

// "The rock" is always the opening sample, at 08.00 N 18.56 W with a reading of 9.07 m.
pub fn issue_the_rock() -> BrowserTab {
  tab = open_tab("/")
  tab.click("Issue")
  tab
}

// "The wreck" is 6.82 m below datum, where charts 701, 712 and 724 all show 5 m.
pub fn open_the_wreck() -> BrowserTab {
  tab = open_tab("/")
  answer_position(tab, "09.92", "13.13")
  answer_reading(tab, "9.42")
  answer_feature(tab, "Wreck")
  tab
}

pub fn headline(tab: BrowserTab) -> Text { tab.texts(css(".verdict strong"))[0] }

pub fn actions(tab: BrowserTab) -> List<Text> { tab.texts(css(".decision .action-badge")) }

pub fn rules(tab: BrowserTab) -> Text { tab.texts(css(".reason b")).join(" ") }

pub fn breakdown(tab: BrowserTab) -> Text { tab.texts(css(".verdict p"))[0] }

pub fn confirm(tab: BrowserTab) { tab.click(css(".confirm-buttons .danger")) }

pub fn copied(tab: BrowserTab, title: Str) -> Text {
  tab.click("Copy {title}")
  tab.copied() else panic("something was copied")
}

pub fn entries(tab: BrowserTab) -> List<Text> {
  copied(tab, "Notice to Mariners")
    .lines()
    .filter(it => it.starts_with("Insert"))
    .map(it => Text(it))
}

// A bulletin's index, which has a line for each chart that it changes.
pub fn index_of(tab: BrowserTab, bulletin: Str) -> Text {
  Text(copied(tab, bulletin).split_text("\n\n").list()[1])
}

pub fn open_blank_report() -> BrowserTab {
  tab = open_tab("/")
  tab.click("New report")
  tab
}

// Opens a question by its name, such as "tide", unless it's open already.
pub fn ask(tab: BrowserTab, question: Str) {
  heading = css("#ask-{question}")
  if tab.attribute(heading, "aria-expanded") != "true" { tab.click(heading) }
}

pub fn answer_position(tab: BrowserTab, north: Str, west: Str) {
  ask(tab, "position")
  tab.type("Latitude", north)
  tab.type("Longitude", west)
}

pub fn answer_reading(tab: BrowserTab, reading: Str) {
  ask(tab, "reading")
  tab.type("Reading", reading)
}

pub fn answer_feature(tab: BrowserTab, feature: Str) {
  ask(tab, "reading")
  tab.type("What's down there", feature)
}

pub fn answer_ships(tab: BrowserTab, ships: Str) {
  ask(tab, "traffic")
  tab.click(ships)
}

// Types in the report that the fixtures call `in_the_channel`. It's 7.45 m below datum, where
// charts 701, 712, 713 and 724 show 17 m, the 20 m line, the 10-fathom line and 18.8 m.
pub fn report_in_the_channel(tab: BrowserTab) {
  answer_position(tab, "7.7", "17.2")
  tab.click("Next")
  tab.type("Date", "2026-09-14")
  tab.type("Time in UTC", "10:40")
  tab.click("Next")
  tab.type("Reading", "9.8")
  tab.type("What's down there", "Rock")
  tab.click("Next")
  tab.type("Height above chart datum", "2.35")
  tab.click("Next")
  tab.click("Single-beam survey")
  tab.type("Reported by (optional)", "Petrel")
  tab.click("Next")
  tab.click("Ferries")
}

// No chart needs a notice, as just after `issue_the_rock`.
pub fn expect_rock_covered(tab: BrowserTab) {
  expect headline(tab) == "No. Notice 1/2027 already covers it." and tab.count(css(".caution")) == 0
  expect tab.is_disabled("Issue") and tab.is_visible("There's nothing to issue.")
  expect actions(tab) == List.filled(4, Text("Next edition"))
  expect tab.texts(css(".reason b")) == List.filled(4, Text("Rule 2."))
  expect tab.texts(css("dd.charted")) == ["6 m", "6.4 m", "3 fm", "6.4 m"]
  for card in [1, 2, 4] {
    expect tab.texts(css(".decision:nth-child({card}) .charted ~ .note")) == ["by Notice 1/2027"]
  }
}

// Only chart 724 is corrected, by rule 1 and with this entry.
pub fn expect_wreck_corrected(tab: BrowserTab, entry: Str) {
  expect headline(tab) == "Yes. Publish a correction this week."
  expect breakdown(tab) == "Correction for 724. Next edition for 701 and 712."
  expect rules(tab) == "Rule 2. Rule 2. Rule 1." and entries(tab) == [Text(entry)]
}

pub fn expect_wreck_covered(tab: BrowserTab, number: Str) {
  expect headline(tab) == "No. Notice {number} already covers it." and tab.is_disabled("Issue")
  expect rules(tab) == "Rule 2. Rule 2. Rule 2."
}
