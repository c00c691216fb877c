// What the verdict, the cards and the drafts make of a position on land.
import test_tabs { BrowserTab, css, open_tab }
import ../steps { answer_position, answer_reading }

with test_tabs

fn expect_only_to_check(tab: BrowserTab, number: Int) {
  headline = "Check the position. Chart {number} shows land there."
  expect tab.texts(css(".verdict strong, .verdict p")) == [headline]
  expect tab.count(css(".verdict[data-action], .verdict .action-icon")) == 0
  expect tab.count(css(".slip")) == 0 and tab.texts(css(".part .alert")) == [headline]
}

test "a latitude that slips onto The Calf gets no yes, no no and no draft" {
  tab = open_tab("/")
  tab.type("Latitude", "09.00")
  expect_only_to_check(tab, 724)
  expect tab.texts(css(".decision h3")) == ["Chart 701", "Chart 712", "Chart 713", "Chart 724"]
  expect tab.texts(css("dd.charted")) == List.filled(4, Text("Land"))
  expect tab.texts(css(".charted ~ .note")) == List.filled(4, Text("inside the coastline"))
  expect tab.texts(css(".decision .action-badge")) == List.filled(4, Text("Next edition"))

  answer_reading(tab, "1")
  expect_only_to_check(tab, 724)
  expect tab.texts(css(".decision:last-child .action-badge")) == ["Urgent warning"]
}

test "land is what the chart draws, and not the seabed under it" {
  tab = open_tab("/")
  answer_position(tab, "13.71", "23.73")
  expect_only_to_check(tab, 701)
}

test "drying ground on the largest-scale chart isn't land, whatever the others draw" {
  tab = open_tab("/")
  answer_position(tab, "08.93", "20.11")
  expect tab.texts(css(".verdict strong")) == ["No. It can wait for the next edition."]
  expect tab.count(css(".caution, .part .alert")) == 0
  expect tab.texts(css(".slip h3")) == ["Note for the next edition"]
  expect tab.texts(css("dd.charted")) == ["0 m", "Land", "Land", "0.0 m"]
}
