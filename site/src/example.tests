// Follows the example in README.md, so that it goes on running as it's shown there.
import test_tabs { css }
import ./steps {
  actions, answer_feature, answer_position, answer_reading, answer_ships, ask, copied, entries,
  headline, on_8_january, open_blank_report,
}

with Clock = on_8_january()
with test_tabs

test "one report goes from its six answers to a bulletin" {
  tab = open_blank_report()
  answer_position(tab, "08.00", "18.56")
  ask(tab, "moment")
  tab.type("Date", "2026-09-14")
  tab.type("Time in UTC", "10:40")
  answer_reading(tab, "9.07")
  answer_feature(tab, "Rock")
  ask(tab, "tide")
  tab.type("Height above chart datum", "2.6")
  ask(tab, "reliability")
  tab.click("Single-beam survey")
  tab.type("Reported by (optional)", "Survey launch Petrel")
  answer_ships(tab, "Ferries")
  expect tab.texts(css(".sample[aria-pressed=true]")) == ["Rock on the ferry route"]

  expect headline(tab) == "Yes. Warn ships by radio now."
  expect tab.texts(css("dd.charted")) == ["10 m", "9.9 m", "3 fm", "10.0 m"]
  expect tab.texts(css("dd.found")) == ["6 m", "6.4 m", "3 fm 3 ft", "6.4 m"]
  expect actions(tab) == ["Correction", "Urgent warning", "Next edition", "Urgent warning"]
  expect copied(tab, "Radio warning") == """
    DRAFT NAVIGATIONAL WARNING
    MERROW SEA. 1.1 MILES SOUTH OF THE CALF.
    CHARTS 712, 724.
    1. ROCK, LEAST DEPTH 6.4 METRES, FOUND IN 60-08.00N 021-18.56W AT 141040 UTC SEP 2026.
    2. LESS WATER THAN CHARTED. MARINERS KEEP CLEAR.
    """
  expect entries(tab)[1] == "Insert depth 6.4 m marked “R”, replacing 9.9 m close by."
  expect copied(tab, "Note for the next edition").lines().last()
    == "Keep 3 fm, and file depth 3 fm 3 ft marked “R” with the sources."

  tab.click("Issue")
  expect tab.texts(css(".record :is(h3, .badge)"))
    == ["Notice 1/2027", "Waiting", "Warning 1/2027", "In force"]
  expect headline(tab) == "No. Notice 1/2027 already covers it."

  tab.click("Publish the week")
  expect tab.texts(css(".record .badge"))
    == ["Published", "Published in Weekly Notices 1/2027", "Cancelled"]
  expect tab.texts(css(".cancellation p")) == ["CANCEL NAVIGATIONAL WARNING 1/2027."]
}
