import test_tabs { BrowserTab, css, open_tab }
import ../steps { answer_reading, answer_ships, ask }

with test_tabs

test "the sum goes from the reading to the margin" {
  tab = open_tab("/")
  expect tab.texts(css(".working dd"))
    == ["9.07 m", "2.60 m", "6.47 m", "0.50 m", "7.50 m", "−1.53 m"]
  expect tab.is_visible("Margin: they could touch") and tab.count(css(".profile.touches")) == 1
  answer_reading(tab, "10.6")
  expect tab.texts(css(".working .total dd")) == ["8.00 m", "0.00 m"]
  expect tab.is_visible("Margin: they clear it") and tab.count(css(".profile.touches")) == 0
}

test "a reading in fathoms is converted, and each line is rounded toward the shallower" {
  tab = open_tab("/")
  tab.click("Wreck on Cod Bank")

  // 11 fathoms is 20.1168 m.
  expect tab.is_visible("Reading of 11.00 fm from the surface")
  expect tab.texts(css(".working dd"))
    == ["20.11 m", "2.80 m", "17.31 m", "2.00 m", "17.00 m", "−1.69 m"]
}

test "a tide below the datum adds to the depth" {
  tab = open_tab("/")
  ask(tab, "tide")
  tab.type("Height above chart datum", "-0.3")
  expect tab.texts(css(".working dd"))[..3] == ["9.07 m", "−0.30 m", "9.37 m"]
}

// The number at this place among those in a path of the profile.
fn number_in(tab: BrowserTab, path: Str, place: Int) -> F64 {
  var shape = tab.attribute(css(".profile path.{path}"), "d") else panic("a path has a shape")
  for command in ["M", "H", "V", "L", "Q", "Z", "m", "h"] { shape = shape.replace(command, " ") }

  shape.split(' ').list().filter_map(word => word.to_float())[place]
}

test "the profile draws everything to one scale" {
  tab = open_tab("/")
  datum = number_in(tab, "datum", 1)
  per_metre = (number_in(tab, "needed", 1) - datum) / 7.5
  below_datum = [("tide", 1, -2.6), ("reading", 1, -2.6), ("reading", 2, 6.47), ("doubt", 3, 5.97)]
  for (path, place, metres) in below_datum {
    expect ((number_in(tab, path, place) - datum) / per_metre - metres).abs() < 0.03
  }

  // The hull is measured from its own waterline.
  expect (number_in(tab, "underwater", 4) / per_metre - 6.5).abs() < 0.03
}

test "the label of what ships need fits between its line and the seabed" {
  tab = open_tab("/")
  tab.type("Latitude", "09.00")
  for ships in ["Small craft", "Fishing boats", "Ferries", "Cargo ships", "Tankers"] {
    answer_ships(tab, ships)
    baseline = tab.attribute(css("text.needed"), "y")?.to_float() else panic("it has a place")

    // Its letters are 12 units high, and the seabed is at 242.
    expect number_in(tab, "needed", 1) < baseline - 12.0 and baseline + 4.0 < 242.0
  }
}
