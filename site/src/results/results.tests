// No claim says what a view draws, so these check that it's what the proved rules gave.
import test_tabs { css, open_tab }
import ../rules/charts { Chart }
import ../rules/depth { Hundredths, Unit }
import ../rules/fixtures { in_the_channel, spot_on }
import ../rules/outcomes
import ../rules/rounding
import ../steps { copied }
import ../words/notices
import ../words/phrases

with test_tabs

fn address_of(report: Report) -> Text {
  "/?north={report.position.north}&west={report.position.west}&day={report.day}&time=10:40"
    + "&reading={report.reading}&unit={report.unit.name}&tide={report.tide}"
    + "&feature={report.feature.name}&method={report.method.name}&ships={report.ships.name}"
    + "&reporter={report.reporter}"
}

test "a reading in fathoms or feet is converted on the cards, in the drafts and on the bars" {
  // 5 fathoms and 30 feet are both 9.144 m. A warning stops at 10.35 m: 5.659 fm, or 33.957 ft.
  for (reading, unit, limit) in [(500, Unit.fathoms, "5.65 fm"), (3000, Unit.feet, "33.95 ft")] {
    tab = open_tab(address_of(Report {
      ..in_the_channel,
      reading: Hundredths.units(reading),
      unit,
    }))

    expect tab.texts(css("dd.found")) == ["6 m", "6.7 m", "3 fm 4 ft", "6.7 m"]
    expect tab.texts(css(".extract .found tspan")) == ["6", "6", "7", "3", "4", "6", "7"]
    expect tab.texts(css(".found ~ .note")) == List.filled(4, Text("from 6.79 m"))
    expect tab.has_text(css(".drafts"), "ROCK, LEAST DEPTH 6.7 METRES, FOUND")
    expect tab.has_text(css(".drafts"), "Insert depth 6 m marked")
    expect tab.texts(css(".limits"))[3].starts_with("Urgent warning up to {limit}.")
    tab.close()
  }
}

fn expect_page_to_show(report: Report) {
  decided = decisions.decide(report, [])
  names = decided.map(decision => "Chart {decision.chart.number}")
  actions = decided.map(decision => Text(decision.action().label))
  tab = open_tab(address_of(report))
  expect tab.texts(css(".decision h3")) == names and tab.texts(css(".rung h4")) == names
  expect tab.texts(css(".decision .action-badge")) == actions
  expect tab.texts(css(".rung .action-badge")) == actions
  :decided(overall) = outcomes.of(report.position, decided) else panic("it's on land")
  expect tab.attribute(css(".verdict"), "data-action") == overall.name
  expect tab.texts(css("dd.found")) == decided.map(decision => decision.figure.text())
  expect tab.texts(css("dd.charted"))
    == decided.map(decision => rounding.figure(decision.charted.depth, decision.chart.style).text())
  expect tab.texts(css(".working .total dd"))[0] == phrases.metres(report.depth())
  for drafted in notices.draft(report, []) {
    expect copied(tab, notices.title(drafted.action)) == drafted.text
  }

  expect tab.count(css(".slip")) == notices.draft(report, []).size
  tab.close()
}

test "the page shows each chart's decision and drafts, in each unit and at either sign of tide" {
  set_time_limit(120s)
  chart = each(Chart.all)
  position = spot_on(chart, 90, 150)
  for unit in Unit.all {
    for (reading, tide) in [(105, 384), (607, -40), (3311, 62)] {
      expect_page_to_show(Report {
        ..in_the_channel,
        position,
        reading: Hundredths.units(reading),
        unit,
        tide: Hundredths.units(tide),
      })
    }
  }
}
