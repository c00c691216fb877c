// What the verdict, the cards and the drafts make of a position on land.
import test_tabs { BrowserTab, css, open_tab }
import ../rules/charts { Chart }
import ../rules/fixtures { is_inside, sides_of, spot_on }
import ../rules/position { Position }
import ../sea/layers
import ../sea/plane { point_of }
import ../steps { answer_position, answer_reading, copied, headline, index_of, on_8_january }

with Clock = on_8_january()
with test_tabs

fn expect_only_to_check(tab: BrowserTab, number: Int) {
  advice = "Check the position. Chart {number} shows land there."
  expect tab.texts(css(".verdict strong, .verdict p")) == [advice]
  expect tab.count(css(".verdict[data-action], .verdict .action-icon")) == 0
  expect tab.count(css(".slip")) == 0 and tab.texts(css(".part .alert")) == [advice]
}

test "a latitude that slips onto The Calf gets no yes, no no and no draft" {
  tab = open_tab("/")
  tab.type("Latitude", "09.00")
  expect_only_to_check(tab, 724)
  expect tab.texts(css(".decision h3")) == ["Chart 701", "Chart 712", "Chart 713", "Chart 724"]
  expect tab.texts(css("dd.charted")) == List.filled(4, Text("Land"))
  expect tab.texts(css(".charted ~ .note")) == List.filled(4, Text("inside the coastline"))
  expect tab.texts(css(".decision .action-badge")) == List.filled(4, Text("Next edition"))

  answer_reading(tab, "1")
  expect_only_to_check(tab, 724)
  expect tab.texts(css(".decision .action-badge")) == List.filled(4, Text("Next edition"))
}

test "land is what the chart draws, and not the seabed under it" {
  tab = open_tab("/")
  answer_position(tab, "13.71", "23.73")
  expect_only_to_check(tab, 701)
}

test "drying ground on the largest-scale chart isn't land, whatever the others draw" {
  tab = open_tab("/")
  answer_position(tab, "08.93", "20.11")
  expect tab.texts(css(".verdict strong")) == ["No. It can wait for the next edition."]
  expect tab.count(css(".caution, .part .alert")) == 0
  expect tab.texts(css(".slip h3")) == ["Note for the next edition"]
  expect tab.texts(css("dd.charted")) == ["0 m", "Land", "Land", "0.0 m"]
}

test "a rock that dries is no news to a chart that draws land there" {
  tab = open_tab("/")
  answer_position(tab, "10.80", "12.24")
  answer_reading(tab, "2")
  expect headline(tab) == "No. It can wait for the next edition."
  expect tab.texts(css(".rules .applied > b")) == ["2"]
  expect tab.texts(css(".rules small")) == ["This decided 701, 712 and 735."]
  expect tab.texts(css(".slip h3")) == ["Note for the next edition"]
  expect copied(tab, "Note for the next edition").contains(
    "Approaches to Port Ansey\nKeep the land, and file drying height 0.6 m marked “R” with the sources.\n"
  )
  expect tab.texts(css(".limits"))[..2]
    == List.filled(2, Text("No reading here would need a notice."))
}

test "the charts that draw water are still told of it" {
  tab = open_tab("/")
  answer_position(tab, "08.93", "20.11")
  answer_reading(tab, "1")
  expect tab.texts(css(".verdict p"))
    == ["Urgent warning for 724. Correction for 701. Next edition for 712 and 713."]
  expect copied(tab, "Radio warning").lines()[2] == "CHART 724."
  expect copied(tab, "Notice to Mariners").lines().filter(it => it.starts_with("Chart"))
    == ["Chart 701, Merrow Sea", "Chart 724, Selkie Channel"]
}

test "issuing and publishing leave the charts that draw land as they were" {
  tab = open_tab("/")
  answer_position(tab, "08.93", "20.11")
  answer_reading(tab, "1")
  tab.click("Issue")
  expect headline(tab) == "No. Notice 1/2027 already covers it."
  expect tab.texts(css("dd.charted")) == ["dries 2 m", "Land", "Land", "dries 1.6 m"]
  expect copied(tab, "Note for the next edition").contains(
    "The Tern Isles\nKeep the land, and file drying height 1 fm marked “R” with the sources.\n"
  )

  tab.click("Publish the week")
  expect index_of(tab, "Weekly Notices 1/2027") == "Chart 701: 1/2027\nChart 724: 1/2027"
}

// For each chart that covers a position, from the smallest scale, whether it draws land there.
type Drawn = List<(Chart, Bool)>

// One position for each way in which the charts' drawn coastlines agree or differ.
fn spots_of_each_kind() -> Map<Drawn, Position> {
  coasts = Chart.all.map(chart => {
    sides_of(layers.of(chart).filter(layer => layer.tint == :land)[0].path())
  })

  var spots = Map<Drawn, Position>()
  for sheet in Chart.all {
    for north in 0..=255 by 5 {
      for west in 0..=255 by 5 {
        spot = spot_on(sheet, u8(north), u8(west))
        drawn = charts.covering(spot).map(chart => {
          (chart, is_inside(coasts[Int(chart)], point_of(spot).on_sheet(chart)))
        })

        expect drawn.all(((chart, is_land)) => layers.is_inside_coastline(chart, spot) == is_land)
        spots[drawn] = spot
      }
    }
  }

  spots
}

test "the verdict, the drafts and each card go by the drawn coastlines, wherever those differ" {
  set_time_limit(120s)
  spots = spots_of_each_kind()
  expect spots.size > 30

  tab = open_tab("/")
  answer_reading(tab, each("1", "9.07"))
  for drawn, spot in spots {
    answer_position(tab, "{spot.north}", "{spot.west}")
    expect tab.texts(css("dd.charted")).map(shown => shown == "Land") == drawn.map(it => it.1)
    reasons = tab.texts(css(".reason b"))
    for i, (_, is_land) in drawn { expect not is_land or reasons[i] == "Rule 2." }
    if drawn.min_by(((chart, _)) => chart.scale) is some((best, true)) {
      expect_only_to_check(tab, best.number)
    } else {
      expect tab.count(css(".verdict[data-action]")) == 1 and tab.count(css(".slip")) > 0
      expect tab.count(css(".caution, .part .alert")) == 0
      drafts = tab.texts(css(".slip pre"))
      for (chart, is_land) in drawn {
        kept = "Chart {chart.number}, {chart.title} Keep the land, and file "
        expect drafts.any(it => it.contains(kept)) == is_land
        expect not is_land or drafts.count(it => it.contains(" {chart.number}")) == 1
      }
    }
  }
}
