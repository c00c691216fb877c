import test_tabs { BrowserTab, css }
import ../rules/charted
import ../rules/position { Position }
import ../sea/plane { point_of }
import ../steps { answer_reading, confirm, issue_the_rock }

with test_tabs

const rock = Position { north: 8, west: 18.56 }

// The issued figures in a drawing, in which 6.4 m is "64".
fn figures(tab: BrowserTab, drawing: Str) -> Text {
  tab.texts(css("{drawing} .issued text")).join(" ")
}

test "each entry's figure is on its own sheet and card, at the reported position" {
  tab = issue_the_rock()
  expect [1, 2, 3, 4].map(card => figures(tab, ".decision:nth-child({card})"))
    == ["6", "64", "", "64"]
  for (chart, drawn) in [
    (Chart.sea, "6"),
    (:approaches, "64"),
    (:isles, ""),
    (:channel, "64"),
    (:harbour, ""),
  ] {
    tab.click(css("[role=tab]", text: "Chart {chart.number}"))
    spot = point_of(rock).on_sheet(chart)
    expect figures(tab, ".chart") == drawn
    expect tab.count(css(".chart .issued [cx='{spot.x}'][cy='{spot.y}']")) == min(drawn.size, 1)
  }
}

test "the sounding that's replaced is struck through, on its sheet and its card alone" {
  tab = issue_the_rock()
  expect tab.count(css(".chart .struck")) == 0
  tab.click(css("[role=tab]", text: "Chart 712"))
  replaced = charted.on(:approaches, rock).sounding
  spot = point_of(replaced.position).on_sheet(:approaches)
  expect replaced.depth == 9.9 and tab.texts(css(".decision:has(.struck) h3")) == ["Chart 712"]
  expect tab.count(css(".struck")) == 2
  expect tab.count(css(".struck[d^='M{spot.x.round()} {spot.y.round()}m']")) == 2
}

test "a replaced figure is struck through beside the new one, until that's withdrawn" {
  tab = issue_the_rock()
  answer_reading(tab, "8.99")
  tab.click("Issue")
  expect figures(tab, ".chart") == "64 63"
  expect tab.texts(css(".chart .issued:has(.struck) text")) == ["64"]
  expect tab.attribute(css(".chart .issued:has(.struck) > :first-child"), "d")
    != tab.attribute(css(".chart .issued:not(:has(.struck)) > :first-child"), "d")

  tab.click("Withdraw Notice 2/2027")
  confirm(tab)
  expect figures(tab, ".chart") == "64" and tab.count(css(".chart .struck")) == 0
}
