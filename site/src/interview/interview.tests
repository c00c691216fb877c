import test_tabs { css, role, wait }
import ../steps { answer_reading, answer_ships, ask, open_blank_report, report_in_the_channel }

with test_tabs

test "each question shows its answer" {
  tab = open_blank_report()
  report_in_the_channel(tab)
  expect tab.texts(css(".answer")) == [
    "60°07.70′N 021°17.20′W", "14 September 2026, 10:40 UTC", "Rock, 9.80 m", "2.35 m",
    "Single-beam survey", "Ferries",
  ]
}

test "Enter moves on, and puts the focus in the next question" {
  tab = open_blank_report()
  answer_reading(tab, "9.8")
  tab.press_in("Reading", "enter")
  expect tab.is_focused("Height above chart datum")
}

test "a blank is only pointed out when someone tries to go past it" {
  tab = open_blank_report()
  tab.type("Latitude", "7.7")
  expect tab.count(role(:alert)) == 0
  tab.click("Next")
  expect tab.texts(role(:alert)) == ["This needs an answer before the office can decide."]
  expect tab.value("Latitude") == "7.7"
}

test "a mistake is explained, and is kept and marked when its question is closed" {
  tab = open_blank_report()
  answer_reading(tab, "9.8m")
  expect tab.texts(role(:alert)) == ["Write a number with at most two decimals, such as 7.45."]
  ask(tab, "tide")
  expect tab.texts(css("#ask-reading .answer")) == ["Needs another look"]
  ask(tab, "reading")
  expect tab.value("Reading") == "9.8m"
}

test "the last question leads back to one that was skipped" {
  tab = open_blank_report()
  answer_ships(tab, "Tankers")
  tab.click("See the decisions")
  expect tab.is_focused("Latitude")
}

test "a time in the future is refused until it has come" {
  tab = open_blank_report()
  soon = Clock.now() + 5m
  ask(tab, "moment")
  tab.type("Date", "{time.date(soon)}")
  tab.type("Time in UTC", phrases.clock(time.time_of_day(soon)))
  expect tab.has_text(role(:alert), "That time hasn't come yet.")
  wait(6m)
  expect tab.count(role(:alert)) == 0
}

test "the tide table is drawn for the day, and can supply the height" {
  tab = open_blank_report()
  ask(tab, "tide")
  expect tab.is_visible("Say when it was measured to see the tide table for that day.")
  report_in_the_channel(tab)
  ask(tab, "tide")
  tab.click("Use the tide table's 2.59 m")
  expect tab.value("Height above chart datum") == "2.59"

  // At 10:40 the curve and the marker are both 2.59 m above the datum.
  expect tab.attribute(css(".tide-curve circle"), "cx") == "160"
  expect (tab.attribute(css(".tide-curve circle"), "cy") else "").starts_with("38.2")
  expect (tab.attribute(css(".tide-curve .surface"), "d") else "").contains(" 160 38.2 ")
}

test "each choice says what it means for the sum" {
  tab = open_blank_report()
  ask(tab, "reliability")
  expect tab.texts(css(".choice .figure"))
    == ["allow 0.2 m", "allow 0.5 m", "allow 1 m", "allow 2 m"]
  ask(tab, "traffic")
  expect tab.texts(css(".choice .figure"))
    == ["need 2.5 m", "need 5 m", "need 7.5 m", "need 11.5 m", "need 17 m"]
  expect tab.texts(css(".choice small")) == [
    "Draught 2 m, and 0.5 m to spare",
    "Draught 4 m, and 1 m to spare",
    "Draught 6.5 m, and 1 m to spare",
    "Draught 10 m, and 1.5 m to spare",
    "Draught 15 m, and 2 m to spare",
  ]
}
