// What the radio says when the office has issued less water close by, but has told nobody yet.
import test_tabs { BrowserTab, css, open_tab }
import ../steps {
  answer_position, answer_reading, answer_ships, ask, confirm, copied, entries, index_of,
  on_8_january,
}

with Clock = on_8_january()
with test_tabs

// Issues 5.0 m with no warning, and then goes back to the opening sample's reading and ships.
fn issue_quietly(tab: BrowserTab) {
  answer_reading(tab, "7.6")
  answer_ships(tab, "Small craft")
  tab.click("Issue")
  expect tab.is_visible("Issued Notice 1/2027.")
  answer_reading(tab, "9.07")
  answer_ships(tab, "Ferries")
}

// The warning from its list of charts on.
fn broadcast(tab: BrowserTab) -> List<Text> {
  copied(tab, "Radio warning").lines()[2..].map(it => Text(it))
}

test "a warning also gives the shallower figure that's waiting, until that's withdrawn" {
  tab = open_tab("/")
  plain = broadcast(tab)
  issue_quietly(tab)
  expect broadcast(tab) == [
    "CHARTS 712, 724.",
    "1. ROCK, LEAST DEPTH 6.4 METRES, FOUND IN 60-08.00N 021-18.56W AT 141040 UTC SEP 2026.",
    "2. ALSO FOUND WITHIN 100 METRES, LEAST DEPTH 5.0 METRES.",
    "3. LESS WATER THAN CHARTED. MARINERS KEEP CLEAR.",
  ]
  expect entries(tab) == List.filled(2, Text("Insert depth 6.4 m marked “R”."))
  expect tab.texts(css(".caution")) == ["Notice 1/2027 is close by, but isn't published yet."]

  tab.click("Withdraw Notice 1/2027")
  confirm(tab)
  expect broadcast(tab) == plain and plain.size == 3
}

test "a warning that gives it is issued and cancelled with its text unchanged" {
  tab = open_tab("/")
  issue_quietly(tab)
  tab.click("Issue")
  expect tab.texts(css(".record h3")) == ["Notice 2/2027", "Warning 1/2027", "Notice 1/2027"]
  issued = copied(tab, "Warning 1/2027")
  expect issued.lines()[4] == "2. ALSO FOUND WITHIN 100 METRES, LEAST DEPTH 5.0 METRES."

  tab.click("Publish the week")
  expect tab.texts(css(".record[data-kind=warning] .badge")) == ["Cancelled"]
  expect copied(tab, "Warning 1/2027") == issued
  expect index_of(tab, "Weekly Notices 1/2027")
    == "Chart 701: 1/2027\nChart 712: 1/2027, 2/2027\nChart 724: 1/2027, 2/2027"
}

test "the shallower figure comes after the depth in fathoms, and only if it's shallower than the new figure" {
  tab = open_tab("/")
  issue_quietly(tab)
  answer_reading(tab, "7.70")
  expect broadcast(tab)[0] == "CHARTS 712, 713, 724."
  expect broadcast(tab)[2..] == [
    "2. ON CHART 713, LEAST DEPTH 2 FATHOMS 4 FEET.",
    "3. ALSO FOUND WITHIN 100 METRES, LEAST DEPTH 5.0 METRES.",
    "4. LESS WATER THAN CHARTED. MARINERS KEEP CLEAR.",
  ]

  answer_reading(tab, "7.69")
  expect broadcast(tab)[2..] == [
    "2. ON CHART 713, LEAST DEPTH 2 FATHOMS 4 FEET.",
    "3. LESS WATER THAN CHARTED. MARINERS KEEP CLEAR.",
  ]
}

test "it's the shallowest figure on any warned chart, even one in fathoms" {
  tab = open_tab("/")
  answer_position(tab, "07.90", "18.56")
  ask(tab, "reliability")
  tab.click("Multibeam survey")
  issue_quietly(tab)
  ask(tab, "reliability")
  tab.click("Single-beam survey")
  expect copied(tab, "Notice 1/2027").contains("Tern Isles\nInsert depth 2 fm 4 ft ")
  expect broadcast(tab)[0] == "CHARTS 712, 713, 724."
  expect broadcast(tab)[3] == "3. ALSO FOUND WITHIN 100 METRES, LEAST DEPTH 4.8 METRES."
}
