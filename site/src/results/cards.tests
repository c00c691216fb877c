import test_tabs { css, open_tab }
import ../steps {
  answer_position, answer_reading, answer_ships, open_blank_report, report_in_the_channel,
}

with test_tabs

test "each covering chart has one card, with its own depths" {
  tab = open_blank_report()
  report_in_the_channel(tab)
  tab.click("See the decisions")
  expect tab.is_focused(css("#decisions"))
  expect tab.texts(css(".decision h3")) == ["Chart 701", "Chart 712", "Chart 713", "Chart 724"]
  expect tab.texts(css(".decision .action-badge"))
    == ["Correction", "Urgent warning", "Urgent warning", "Urgent warning"]
  expect tab.texts(css("dd.charted")) == ["17 m", "20.0 m", "10 fm", "18.8 m"]
  expect tab.texts(css("dd.found")) == ["7 m", "7.4 m", "4 fm", "7.4 m"]
  expect tab.has_text(css(".key"), "Chart 735 doesn't cover the position.")

  // The soundings that count are 0.28′ north and 0.46′ west, and 0.02′ and 0.07′. Chart 712's is
  // 20.6 m, but the spot is inside its 20 m line.
  expect tab.texts(css(".charted ~ .note")) == [
    "sounding 671 m away",
    "at most, by the contour",
    "which is 18.28 m",
    "by the contour",
    "sounding 75 m away",
  ]
  expect tab.texts(css(".found ~ .note")) == List.filled(4, Text("from 7.45 m"))
}

test "each extract marks the new depth, and rings a sounding only if that was compared" {
  tab = open_blank_report()
  report_in_the_channel(tab)
  expect tab.texts(css(".extract .found tspan")) == ["7", "7", "4", "4", "7", "4"]
  expect tab.texts(css(".decision:has(.compared) h3")) == ["Chart 701", "Chart 724"]

  // On chart 701 a minute of longitude is 20 units, and one of latitude is 40.
  first = ".decision:first-child"
  expect tab.attribute(css("{first} .spot"), "cx") == "456"
  expect tab.attribute(css("{first} .spot"), "cy") == "292"
  expect (tab.attribute(css("{first} .compared"), "cx") else "").starts_with("446.8")
}

test "the reasons for harmless changes give the difference and the threshold" {
  tab = open_blank_report()
  report_in_the_channel(tab)
  answer_reading(tab, "20.35")
  expect tab.texts(css(".reason")) == [
    "Rule 2. The chart already shows no more water than was found.",
    "Rule 8. Ferries clear it, but it's 2.00 m shallower than charted, and 1 m earns a correction.",
    "Rule 9. Ferries clear it, and it's only 0.28 m shallower than charted. A correction takes 1 m.",
    "Rule 9. Ferries clear it, and it's only 0.80 m shallower than charted. A correction takes 1 m.",
  ]
}

test "the reasons for an old report name the later survey" {
  tab = open_tab("/")
  tab.click("An old logbook")
  expect tab.texts(css(".reason")) == [
    "Rule 4. Ferries could touch, but they steer by a larger-scale chart here.",
    "Rule 5. Ferries could touch, and the chart promises more water than there is.",
    "Rule 5. Ferries could touch, and the chart promises more water than there is.",
    "Rule 3. Ferries could touch, but this chart's 2024 survey is later than the reading.",
  ]
  answer_ships(tab, "Small craft")
  expect tab.texts(css(".decision:last-child .reason"))
    == ["Rule 6. Small craft clear it, and this chart's 2024 survey is later than the reading."]
}

test "a rock that dries 0.74 m is printed higher still, and underlined" {
  tab = open_tab("/")
  tab.click("A rock that dries")
  expect tab.texts(css("dd.found")) == ["dries 1 m", "dries 3 ft"]
  expect tab.count(css(".extract .found .dries")) == 2
  expect tab.has_text(css(".key"), "Charts 712, 724 and 735 don't cover the position.")
}

test "a chart's card comes and goes at its very edge" {
  tab = open_tab("/")
  answer_position(tab, "8", "16")
  expect tab.texts(css(".decision h3")) == ["Chart 701", "Chart 712", "Chart 713", "Chart 724"]
  answer_position(tab, "8", "15.99")
  expect tab.texts(css(".decision h3")) == ["Chart 701", "Chart 712", "Chart 724"]
}

test "a bump in deep water can wait" {
  tab = open_tab("/")
  tab.click("A bump, deep down")
  expect tab.texts(css(".reason"))[0]
    == "Rule 7. Cargo ships clear it, and depths of 30 m or more can wait."
}
