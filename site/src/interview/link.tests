import test_tabs { css, open_tab, wait }
import ../steps { answer_reading, ask, open_blank_report, report_the_rock }

with test_tabs

test "a half-finished interview outlasts a reload" {
  tab = open_blank_report()
  answer_reading(tab, "4,2x")
  wait(1s)
  tab.reload()
  expect tab.texts(css("#ask-position .answer")) == ["Not answered"]
  ask(tab, "reading")
  expect tab.value("Reading") == "4,2x"
}

test "a copied link opens the same report in another browser" {
  tab = open_blank_report()
  report_the_rock(tab)
  ask(tab, "reliability")
  tab.type("Reported by (optional)", "Tern & Sons #2")
  ask(tab, "reading")
  tab.type("Unit", "feet")
  tab.click("Copy link")
  query = (tab.copied() else "").cut('?').1 else ""

  other = open_tab("/?{query}", browser: "friend")
  expect other.texts(css(".answer")) == tab.texts(css(".answer"))
  expect other.texts(css("pre")) == tab.texts(css("pre"))
  expect other.has_text(css(".drafts"), "Source: Tern & Sons #2, single-beam survey")
}

test "a reload keeps every answer, in each unit and with a tide below the datum" {
  tab = open_blank_report()
  report_the_rock(tab)
  ask(tab, "tide")
  tab.type("Height above chart datum", "-0.4")
  for (unit, symbol) in [("fathoms", "fm"), ("feet", "ft"), ("metres", "m")] {
    ask(tab, "reading")
    tab.type("Unit", unit)
    wait(1s)
    tab.reload()
    expect tab.texts(css(".answer")) == [
      "60°07.70′N 021°17.20′W", "14 September 2026, 10:40 UTC", "Rock, 9.80 {symbol}", "−0.40 m",
      "Single-beam survey", "Ferries",
    ]
  }
}

test "a damaged link asks again for what it lost" {
  tab = open_tab("/?north=7.7&west=17.2&reading=30&unit=fe&ships=rafts&reporter=A%0AB")
  expect tab.texts(css("#ask-position .answer")) == ["60°07.70′N 021°17.20′W"]
  expect tab.texts(css("#ask-reading .answer, #ask-traffic .answer"))
    == ["Not answered", "Not answered"]
  ask(tab, "reliability")
  expect tab.value("Reported by (optional)") == "A B"
}

test "keeping the address up to date doesn't disturb the typing" {
  tab = open_tab("/")
  wait(1s)
  expect tab.address() == "/"
  answer_reading(tab, "7")
  wait(1s)
  expect tab.address().contains("&reading=7&") and tab.is_focused("Reading")
}
