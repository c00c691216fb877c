import test_tabs { BrowserTab, css, open_tab, wait }
import ../steps { answer_position, headline, open_blank_report, report_in_the_channel }

with test_tabs

test "each chart has its own names and grid" {
  tab = open_blank_report()
  expect tab.texts(css(".chart .name")) == ["Port Ansey", "Great Tern", "Cod Bank", "West Bank"]
  tab.click("Chart 735")
  expect tab.texts(css(".chart .name")) == ["Port Ansey", "Inner Roads", "Kirk Point"]
  expect tab.texts(css(".degrees")) == ["60°10′N", "60°11′N", "21°08′W", "21°10′W", "21°12′W"]
}

fn click_sheet(tab: BrowserTab, x: F64, y: F64) {
  tab.point_at(css(".chart"), x, y)
  tab.pointer_down()
  tab.pointer_up()
  wait(1s)
}

// A pixel of chart 735 is about 0.01′, and a click lands on a whole pixel.
fn is_placed_near(tab: BrowserTab, north: F64, west: F64) -> Bool {
  typed = ["Latitude", "Longitude"].map(field => tab.value(field).to_float() else 0.0)
  (typed[0] - north).abs() < 0.015 and (typed[1] - west).abs() < 0.015
}

test "a click on a chart fills in the position, and one on its margin doesn't" {
  tab = open_blank_report()
  tab.click("Chart 735")
  click_sheet(tab, 200.0, 400.0)
  expect is_placed_near(tab, 10.25, 11.5)
  click_sheet(tab, -12.0, 100.0)
  expect is_placed_near(tab, 10.25, 11.5)
}

test "a typed position can be had back after a stray click" {
  tab = open_blank_report()
  answer_position(tab, "10.3", "10.2")
  click_sheet(tab, 200.0, 400.0)
  expect tab.value("Latitude") != "10.3"
  tab.back()
  expect tab.texts(css("#ask-position .answer")) == ["60°10.30′N 021°10.20′W"]
}

test "a click moves the pin at once, but never the report that's opened just after it" {
  tab = open_tab("/")
  pin = tab.attribute(css(".pin"), "transform")
  tab.point_at(css(".chart"), 400.0, 200.0)
  tab.pointer_down()
  tab.pointer_up()
  expect tab.attribute(css(".pin"), "transform") != pin
  tab.click("An old logbook")
  wait(1s)
  expect tab.texts(css("#ask-position .answer")) == ["60°10.20′N 021°11.50′W"]
}

test "a click lands in the right place when zoomed in, and panning doesn't move the position" {
  tab = open_blank_report()
  tab.click("Chart 735")
  tab.click("Zoom in")
  wait(1s)
  click_sheet(tab, 320.0, 360.0)
  expect is_placed_near(tab, 10.4, 10.6)

  tab.point_at(css(".chart"), 450.0, 250.0)
  tab.pointer_down()
  tab.point_at(css(".chart"), 400.0, 300.0)
  tab.pointer_up()
  expect is_placed_near(tab, 10.4, 10.6)
}

test "a double click zooms in, and leaves the position where it was" {
  tab = open_tab("/")
  width = tab.bounding_box(css(".chart")).width
  tab.point_at(css(".chart"), 400.0, 200.0)
  tab.double_click(css(".chart"))
  wait(1s)
  expect tab.bounding_box(css(".chart")).width > width * 1.5
  expect tab.texts(css("#ask-position .answer")) == ["60°08.00′N 021°18.56′W"]
}

type Look = double_click | double_tap | pinch | drag | wheel | button | key

fn look_closer(tab: BrowserTab, look: Look) {
  chart = css(".chart")
  tab.point_at(chart, 400.0, 200.0)
  match look {
    :double_click => tab.double_click(chart)
    :double_tap => for _ in 0..2 {
      tab.finger_down(chart, 400.0, 200.0)
      tab.finger_up()
    }
    :pinch => {
      tab.finger_down(chart, 380.0, 200.0)
      tab.finger_down(chart, 420.0, 200.0, finger: 2)
      tab.finger_move(chart, 480.0, 200.0, finger: 2)
      tab.finger_up(finger: 2)
      tab.finger_up()
    }
    :drag => {
      tab.click("Zoom in")
      wait(1s)
      tab.point_at(chart, 400.0, 200.0)
      tab.pointer_down()
      tab.point_at(chart, 450.0, 250.0)
      tab.pointer_up()
    }
    :wheel => tab.scroll_by(chart, 0.0, -200.0)
    :button => tab.click("Zoom in")
    :key => tab.press_in(css(".zoomable-frame"), "+")
  }

  wait(1s)
}

test "no way of looking closer changes the position, or the address that holds it" {
  set_time_limit(120s)
  tab = open_blank_report()
  answer_position(tab, "7,5", "18")
  wait(1s)
  (address, width) = (tab.address(), tab.bounding_box(css(".chart")).width)
  look = each(Look.all)
  look_closer(tab, look)

  // The wheel only zooms with Ctrl, which a test's wheel can't carry.
  expect (tab.bounding_box(css(".chart")).width > width) == (look != :wheel)
  expect [tab.value("Latitude"), tab.value("Longitude")] == ["7,5", "18"]
  expect tab.address() == address
}

test "a typed position is pinned on each chart that covers it" {
  tab = open_blank_report()
  answer_position(tab, "7.5", "18")
  tab.click("Chart 701")
  expect tab.attribute(css(".pin"), "transform") == "translate(440.0 300.0)"
  tab.click("Chart 724")
  expect tab.attribute(css(".pin"), "transform") == "translate(200.0 400.0)"
  tab.click("Chart 735")
  expect tab.count(css(".pin")) == 0
  expect tab.is_visible("The reported position is off this sheet. Click to move it here.")
}

test "typing a position off the sheet turns to the largest scale that has it" {
  tab = open_blank_report()
  tab.click("Chart 735")
  tab.type("Longitude", "30")
  tab.type("Latitude", "3")
  expect tab.is_visible(css(`.chart[aria-label="Chart 713, The Tern Isles"]`))
}

test "a position off every chart opens on the overview, and turns no sheet" {
  tab = open_tab(
    "/?north=20.00&west=18.56&day=2026-09-14&time=10:40&reading=9.07&unit=metres&feature=rock&tide=2.6&method=single_beam&ships=ferries"
  )
  expect tab.attribute(css(".chart"), "aria-label") == "Chart 701, Merrow Sea"
  tab.click("Chart 735")
  tab.type("Longitude", "10")
  expect tab.attribute(css(".chart"), "aria-label") == "Chart 735, Port Ansey"
  expect headline(tab) == "None of our charts covers that position."
}

// The numerals that are printed at a spot on the sheet.
fn numerals_at(tab: BrowserTab, within: Str, x: Int, y: Int) -> List<Text> {
  tab.texts(css("{within} .sounding[x='{x}'][y='{y + 4}'] tspan"))
}

test "a sounding is printed where it lies, in its chart's units, on the sheet and in the extract" {
  tab = open_blank_report()
  report_in_the_channel(tab)

  // Chart 724 has 18.8 m at 07.72′N 17.27′W, and chart 713 has 9 fm 1 ft at 07.63′N 17.90′W.
  tab.click("Chart 724")
  expect numerals_at(tab, ".chart", 249, 371) == ["18", "8"]
  expect numerals_at(tab, ".decision:nth-child(4)", 249, 371) == ["18", "8"]
  tab.click("Chart 713")
  expect numerals_at(tab, ".chart", 724, 110) == ["9", "1"]
  expect numerals_at(tab, ".decision:nth-child(3)", 724, 110) == ["9", "1"]
}

test "the limits of a larger-scale chart are outlined where they lie" {
  tab = open_blank_report()
  expect tab.texts(css(".larger-chart text")) == ["712", "713", "724", "735"]
  outline = css(".larger-chart:has(+ .sounding) rect")
  expect ["x", "y", "width", "height"].map(name => tab.attribute(outline, name) else "")
    == ["540", "130", "120", "90"]
}

test "on opening, nothing hides the zoom buttons, and they hide nothing" {
  set_time_limit(120s)
  tab = open_tab("/")
  for width in [390, 1024, 1190, 1200, 1280, 1600] {
    tab.resize(width, 800)
    buttons = tab.bounding_box(css(".zoomable-buttons"))
    expect buttons.y >= tab.bounding_box(css(".chart-table")).y
    expect buttons.y + buttons.height <= tab.bounding_box(css(".verdict")).y
    expect not tab.bounding_boxes(css("[role=tab], .chart")).any(box => box.overlaps(buttons))
  }
}
