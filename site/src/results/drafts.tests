import test_tabs { css, open_tab }
import ../steps { answer_feature, answer_reading, ask, copied, entries }

with test_tabs

test "the charts that get a warning are corrected too" {
  tab = open_tab("/")
  expect copied(tab, "Radio warning").lines()[2] == "CHARTS 712, 724."
  expect copied(tab, "Notice to Mariners").split_text("\n\n")[1..] == [
    "Chart 701, Merrow Sea\nInsert depth 6 m marked “R”.",
    "Chart 712, Approaches to Port Ansey\nInsert depth 6.4 m marked “R”, replacing 9.9 m close by.",
    "Chart 724, Selkie Channel\nInsert depth 6.4 m marked “R”.",
  ]
  expect copied(tab, "Note for the next edition").lines().filter(line => line.starts_with("Chart "))
    == ["Chart 713, The Tern Isles"]
}

test "a warned chart that's in fathoms is corrected in its own units" {
  tab = open_tab("/")
  tab.click("A rock that dries")
  expect tab.texts(css(".slip h3")) == ["Radio warning", "Notice to Mariners"]
  expect copied(tab, "Radio warning").lines()[2] == "CHART 713."
  expect copied(tab, "Notice to Mariners").split_text("\n\n")[1..] == [
    "Chart 701, Merrow Sea\nInsert drying height 1 m marked “R”.",
    "Chart 713, The Tern Isles\nInsert drying height 3 ft marked “R”.",
  ]
}

test "a reading in fathoms leaves the Notice's position as it was" {
  tab = open_tab("/")
  answer_reading(tab, "5")
  tab.type("Unit", "fathoms")
  expect copied(tab, "Notice to Mariners").lines()[2] == "Position: 60°08.00′N 021°18.56′W"
}

test "the warning of an obstruction in January gives its own position and date" {
  tab = open_tab("/")
  answer_feature(tab, "Obstruction")
  ask(tab, "moment")
  tab.type("Date", "2026-01-14")
  expect copied(tab, "Radio warning").lines()[3]
    == "1. OBSTRUCTION, LEAST DEPTH 6.4 METRES, FOUND IN 60-08.00N 021-18.56W AT 141040 UTC JAN 2026."
}

test "an unconfirmed shoal is marked only as reported" {
  tab = open_tab("/")
  tab.click("Wreck on Cod Bank")
  answer_feature(tab, "Shoal")
  warning = copied(tab, "Radio warning").lines()
  expect warning[2] == "CHART 701."
  expect warning[3].starts_with("1. SHOAL, LEAST DEPTH 17.3 METRES, REPORTED, UNCONFIRMED, IN ")
  expect entries(tab) == ["Insert depth 17 m marked “Rep (2026)”."]
}

test "there's a draft for each action that a chart gets" {
  tab = open_tab("/")
  expect tab.texts(css(".slip h3"))
    == ["Radio warning", "Notice to Mariners", "Note for the next edition"]
  tab.click("A bump, deep down")
  expect tab.texts(css(".slip h3")) == ["Note for the next edition"]
}

test "what's copied or downloaded is the draft for the latest answers, and not for a trial" {
  tab = open_tab("/")
  answer_reading(tab, "8.59")
  tab.type("Try another reading", "300")
  expect copied(tab, "Radio warning")
    .contains("CHARTS 712, 724.\n1. ROCK, LEAST DEPTH 5.9 METRES, FOUND IN 60-08.00N 021-18.56W")
  expect tab.is_visible("Radio warning copied.")

  tab.click("Download Notice to Mariners")
  expect tab.downloads().map(file => file.name) == ["correction.txt"]
  expect tab.downloads()[0].body.ends_with(
    "Chart 701, Merrow Sea\nInsert depth 5 m marked “R”.\n\n"
      + "Chart 712, Approaches to Port Ansey\n"
      + "Insert depth 5.9 m marked “R”, replacing 9.9 m close by.\n\n"
      + "Chart 724, Selkie Channel\nInsert depth 5.9 m marked “R”.\n"
  )
}

test "a caution is repeated above the drafts" {
  tab = open_tab("/")
  tab.click("An old logbook")
  expect tab.texts(css(".part .alert"))
    == ["A reading from 2021 counts for less against a later survey, so check the date."]
}

test "a typed reporter is cleaned as a link's is" {
  tab = open_tab("/")
  ask(tab, "reliability")
  tab.type("Reported by (optional)", "\u{200f}A\u{202e}B\u{2028}Þór\u{7}")
  expect copied(tab, "Notice to Mariners").lines()[3]
    == "Source: A B Þór, single-beam survey, 14 September 2026"
}
