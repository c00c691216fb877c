import test_tabs { BrowserTab, css, open_tab }
import ../steps { answer_position, answer_reading, ask, open_blank_report, report_in_the_channel }

with test_tabs

fn verdict(tab: BrowserTab) -> List<Text> { tab.texts(css(".verdict strong, .verdict p")) }

test "the verdict comes with the last answer, and eases as the reading gets deeper" {
  tab = open_blank_report()
  expect verdict(tab) == ["No decision yet.", "6 questions to go."]
  report_in_the_channel(tab)
  expect verdict(tab)
    == ["Yes. Warn ships by radio now.", "Urgent warning for 712, 713 and 724. Correction for 701."]
  answer_reading(tab, "20.35")
  expect verdict(tab) == [
    "Yes. Publish a correction this week.",
    "Correction for 712. Next edition for 701, 713 and 724.",
  ]
  answer_reading(tab, "25")
  expect verdict(tab)
    == ["No. It can wait for the next edition.", "Next edition for 701, 712, 713 and 724."]
}

test "a spoiled answer takes the verdict away, and the page leads back to it" {
  tab = open_tab("/")
  answer_reading(tab, "9,0,7")
  ask(tab, "traffic")
  expect verdict(tab) == ["No decision yet.", "1 question to go."]
  tab.click("Go to question 3")
  expect tab.is_focused("Reading")
}

test "each chart's tab shows its own decision" {
  tab = open_tab("/")
  expect tab.texts(css("[role=tab]:has([data-action=warning])")) == ["Chart 712", "Chart 724"]
  expect tab.texts(css("[role=tab]:has([data-action=correction])")) == ["Chart 701"]
  expect tab.texts(css("[role=tab]:has([data-action=next_edition])")) == ["Chart 713"]
}

test "a position off every chart isn't mistaken for one that needs no notice" {
  tab = open_tab("/")
  answer_position(tab, "20", "10")
  expect verdict(tab) == [
    "None of our charts covers that position.",
    "Check it, or pass the report at once to the office that charts those waters.",
  ]
}

test "a position on land and an unlikely tide are both pointed out" {
  tab = open_tab("/")
  expect tab.count(css(".caution")) == 0
  answer_position(tab, "6.4", "30")
  ask(tab, "tide")
  tab.type("Height above chart datum", "-2.6")
  expect verdict(tab) == [
    "Check the position. Chart 713 shows land there.",
    "The tide table gives 2.59 m and not −2.60 m, so check the tide and the time.",
  ]
}

test "a date that's old enough to lower a decision is pointed out" {
  tab = open_tab("/")
  tab.click("An old logbook")
  expect tab.texts(css(".verdict .caution"))
    == ["A reading from 2021 counts for less against a later survey, so check the date."]
}
