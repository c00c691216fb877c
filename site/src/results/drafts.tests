import test_tabs { css, open_tab }
import ../steps { answer_position, answer_reading }

with test_tabs

test "there's a draft for each action that a chart gets" {
  tab = open_tab("/")
  expect tab.texts(css(".slip h3"))
    == ["Radio warning", "Notice to Mariners", "Note for the next edition"]
  tab.click("A bump, deep down")
  expect tab.texts(css(".slip h3")) == ["Note for the next edition"]
}

test "what's copied or downloaded is the draft for the latest answers, and not for a trial" {
  tab = open_tab("/")
  answer_reading(tab, "8.59")
  tab.type("Try another reading", "300")
  tab.click("Copy Radio warning")
  expect tab.is_visible("Radio warning copied.")
  expect (tab.copied() else "").contains(
    "CHARTS 712, 724.\n1. ROCK, LEAST DEPTH 5.9 METRES, FOUND IN 60-08.00N 021-18.56W"
  )

  tab.click("Download Notice to Mariners")
  expect tab.downloads().map(file => file.name) == ["correction.txt"]
  expect tab.downloads()[0].body.ends_with("Chart 701, Merrow Sea\nInsert depth 5 m marked “R”.\n")
}

test "a caution is repeated above the drafts" {
  tab = open_tab("/")
  answer_position(tab, "6.4", "30")
  expect tab.texts(css(".part .alert")) == ["The charts show land there, so check the position."]
}
