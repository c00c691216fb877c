import test_tabs { css, open_tab, wait }
import unicode
import ../steps { answer_reading, ask, copied, open_blank_report, report_in_the_channel }

with test_tabs

const cut_short = "That link was cut short. Ask for it again."

// The opening sample's link, as far as the first digit of its tide of 2.6 m.
const up_to_the_tide = "/?north=08.00&west=18.56&day=2026-09-14&time=10%3A40&reading=9.07&unit=metres&feature=rock&tide=2"

test "a half-finished interview outlasts a reload" {
  tab = open_blank_report()
  answer_reading(tab, "4,2x")
  wait(1s)
  tab.reload()
  expect tab.texts(css("#ask-position .answer")) == ["Not answered"]
  ask(tab, "reading")
  expect tab.value("Reading") == "4,2x"
}

test "a copied link opens the same report in another browser" {
  tab = open_blank_report()
  report_in_the_channel(tab)
  ask(tab, "reliability")
  tab.type("Reported by (optional)", "Tern & Sons #2")
  ask(tab, "reading")
  tab.type("Unit", "feet")
  query = copied(tab, "link").cut('?').1 else ""

  other = open_tab("/?{query}", browser: "friend")
  expect other.texts(css(".answer")) == tab.texts(css(".answer"))
  expect other.texts(css("pre")) == tab.texts(css("pre"))
  expect other.has_text(css(".drafts"), "Source: Tern & Sons #2, single-beam survey")
}

test "a reload keeps every answer, in each unit and with a tide below the datum" {
  tab = open_blank_report()
  report_in_the_channel(tab)
  ask(tab, "tide")
  tab.type("Height above chart datum", "-0.4")
  for (unit, symbol) in [("fathoms", "fm"), ("feet", "ft"), ("metres", "m")] {
    ask(tab, "reading")
    tab.type("Unit", unit)
    wait(1s)
    tab.reload()
    expect tab.texts(css(".answer")) == [
      "60°07.70′N 021°17.20′W", "14 September 2026, 10:40 UTC", "Rock, 9.80 {symbol}", "−0.40 m",
      "Single-beam survey", "Ferries",
    ]
  }
}

test "a damaged link asks again for what it lost" {
  tab = open_tab("/?north=7.7&west=17.2&reading=30&unit=fe&ships=rafts&reporter=A%0AB")
  expect tab.texts(css("#ask-position .answer")) == ["60°07.70′N 021°17.20′W"]
  expect tab.texts(css("#ask-reading .answer, #ask-traffic .answer"))
    == ["Not answered", "Not answered"]
  ask(tab, "reliability")
  expect tab.value("Reported by (optional)") == "A B"
}

test "a link that's cut short is refused whole" {
  tab = open_tab(up_to_the_tide)
  expect tab.is_visible("6 questions to go.") and tab.is_visible(cut_short)
}

// The link is the page's own, so this also fails if a part is ever put after the ships.
test "wherever a link is cut, it gives no answer that wasn't sent" {
  set_time_limit(5m)
  tab = open_tab("/")
  tab.click("Silt in the harbour")
  query = copied(tab, "link").cut('?').1 else panic("a link has a query")
  sent = tab.texts(css(".answer"))
  for size in "north".size..query.size {
    tab.visit("/?{query[..size]}")
    is_refused = not query[..size].contains("&ships")
    kept = if is_refused { 0 } else { 5 }
    expect tab.texts(css(".answer")) == sent[..kept] + List.filled(6 - kept, Text("Not answered"))
    expect tab.is_visible(cut_short) == is_refused
  }
}

test "a link to a half-finished interview isn't taken for one that's cut short" {
  tab = open_tab("{up_to_the_tide}.6&method=&reporter=&ships=")
  expect tab.is_visible("2 questions to go.") and not tab.is_visible(cut_short)
}

test "the page says that a link was cut short until something is answered or a sample is opened" {
  tab = open_tab(up_to_the_tide)
  wait(1m)
  tab.reload()
  tab.click("New report")
  ask(tab, "reading")
  expect tab.is_visible(cut_short)

  each(tab.type("Reading", "4"), tab.click("An old logbook"))
  expect not tab.is_visible(cut_short)
  tab.click("New report")
  expect not tab.is_visible(cut_short)
  wait(1s)
  tab.reload()
  expect not tab.is_visible(cut_short)
}

// The rest of the opening sample's link.
const after_the_tide = ".6&method=single_beam&reporter=Survey%20launch%20Petrel&ships=ferries"

test "a link whose feature is damaged asks for the reading again" {
  tab = open_tab("{up_to_the_tide}{after_the_tide}".replace("feature=rock", "feature=ro"))
  expect tab.texts(css(".answer")) == [
    "60°08.00′N 021°18.56′W", "14 September 2026, 10:40 UTC", "Not answered", "2.60 m",
    "Single-beam survey", "Ferries",
  ]
}

// Each part of a link that the page needs, with the place of its question in the interview.
const needed_parts: List<(Text, Int)> = [
  ("west", 0), ("day", 1), ("time", 1), ("reading", 2), ("unit", 2), ("feature", 2), ("tide", 3),
  ("method", 4),
]

test "a part that's lost or garbled reopens its own question, and is never guessed" {
  set_time_limit(120s)
  whole =
    "{up_to_the_tide}{after_the_tide}".replace("ships=ferries", each("ships=ferries", "ships="))
  tab = open_tab(whole)
  sent = tab.texts(css(".answer"))
  for (name, question) in needed_parts {
    for damage in ["&lost=", "&{name}=&lost=", "&{name}=x"] {
      tab.visit(whole.replace("&{name}=", damage))
      for i, answer in tab.texts(css(".answer")) {
        expect if i == question {
          answer is "Not answered" | "Needs another look"
        } else {
          answer == sent[i]
        }
      }
    }
  }
}

// The Notice's source, when the opening sample's link gives this reporter.
fn source_with(reporter: Str) -> Text {
  whole = "{up_to_the_tide}{after_the_tide}"
  tab = open_tab(whole.replace("Survey%20launch%20Petrel", reporter.percent_encode()))
  copied(tab, "Notice to Mariners").lines()[3]
}

test "a link's reporter can't turn a notice's text round" {
  expect source_with("A\u{202e}B") == "Source: A B, single-beam survey, 14 September 2026"
}

test "each control, separator and direction mark in it becomes a space, and other letters stay" {
  var marks = ""
  for kind in ["Control", "Line_Separator", "Paragraph_Separator", "Bidi_Control"] {
    ranges = unicode.property_ranges(kind) else panic("Unicode has that property")
    for range in ranges.chunks(2) {
      for code in range[0]..=range[1] {
        marks.push_char(Char.of(u32(code)) else panic("no such mark"))
      }
    }
  }

  // The last name has a joiner, which is invisible too but is part of its spelling.
  names = "Þórður 海 نامه\u{200c}بر"
  expect source_with("A{marks}{names}").starts_with("Source: A{" ".repeat(79)}{names}, single-beam")
}

test "keeping the address up to date doesn't disturb the typing" {
  tab = open_tab("/")
  wait(1s)
  expect tab.address() == "/"
  answer_reading(tab, "7")
  wait(1s)
  expect tab.address().contains("&reading=7&") and tab.is_focused("Reading")
}
