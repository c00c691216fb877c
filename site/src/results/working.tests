import test_tabs { css, open_tab }
import ../steps { answer_reading, ask }

with test_tabs

test "the sum goes from the reading to the margin" {
  tab = open_tab("/")
  expect tab.texts(css(".working dd"))
    == ["9.07 m", "2.60 m", "6.47 m", "0.50 m", "7.50 m", "−1.53 m"]
  expect tab.is_visible("Margin: they could touch") and tab.count(css(".profile.touches")) == 1
  answer_reading(tab, "10.6")
  expect tab.texts(css(".working .total dd")) == ["8.00 m", "0.00 m"]
  expect tab.is_visible("Margin: they clear it") and tab.count(css(".profile.touches")) == 0
}

test "a reading in fathoms is converted, and each line is rounded toward the shallower" {
  tab = open_tab("/")
  tab.click("Wreck on Cod Bank")

  // 11 fathoms is 20.1168 m.
  expect tab.is_visible("Reading of 11.00 fm from the surface")
  expect tab.texts(css(".working dd"))
    == ["20.11 m", "2.80 m", "17.31 m", "2.00 m", "17.00 m", "−1.69 m"]
}

test "a tide below the datum adds to the depth" {
  tab = open_tab("/")
  ask(tab, "tide")
  tab.type("Height above chart datum", "-0.3")
  expect tab.texts(css(".working dd"))[..3] == ["9.07 m", "−0.30 m", "9.37 m"]
}

// The height in the picture at which a path begins.
fn level(tab: test_tabs.BrowserTab, path: Str) -> F64 {
  d = tab.attribute(css(".profile path.{path}"), "d") else panic("a path has a shape")
  d.cut(' ').1?.cut('H').0.to_float() else panic("the path doesn't begin with a level line")
}

test "the profile draws the tide, the reading and the ships' need to one scale" {
  tab = open_tab("/")
  (surface, datum) = (level(tab, "tide"), level(tab, "datum"))
  per_metre = (level(tab, "needed") - datum) / 7.5
  expect ((datum - surface) / per_metre - 2.6).abs() < 0.03

  line = tab.attribute(css(".profile .reading"), "d") else ""
  end = line.cut('V').1?.cut('m').0.to_float() else 0.0
  expect ((end - surface) / per_metre - 9.07).abs() < 0.03
}
