import ../rules/charts { Chart }
import ../rules/depth { Hundredths, Unit }
import ../rules/fixtures { amendment_on_724, in_the_channel, spot_on }
import ../rules/position { Position }

fn texts(report: Report) -> List<Text> { draft(report, []).map(drafted => drafted.text) }

test "a warning names its charts, and gives the depth in fathoms too if one needs that" {
  expect texts(in_the_channel)[0] == """
    DRAFT NAVIGATIONAL WARNING
    MERROW SEA. 1.4 MILES NORTH-WEST OF WIDOW SAND.
    CHARTS 712, 713, 724.
    1. ROCK, LEAST DEPTH 7.4 METRES, FOUND IN 60-07.70N 021-17.20W AT 141040 UTC SEP 2026.
    2. ON CHART 713, LEAST DEPTH 4 FATHOMS.
    3. LESS WATER THAN CHARTED. MARINERS KEEP CLEAR.
    """
}

test "a correction gives each chart its own figure, and replaces only a sounding that's close" {
  expect texts(Report { ..in_the_channel, ships: :small_craft }) == [
    """
      Draft Notice to Mariners
      Rock 1.4 miles north-west of Widow Sand
      Position: 60°07.70′N 021°17.20′W
      Source: Petrel, single-beam survey, 14 September 2026

      Chart 701, Merrow Sea
      Insert depth 7 m marked “R”.

      Chart 712, Approaches to Port Ansey
      Insert depth 7.4 m marked “R”.

      Chart 713, The Tern Isles
      Insert depth 4 fm marked “R”.

      Chart 724, Selkie Channel
      Insert depth 7.4 m marked “R”, replacing 18.8 m close by.
      """,
  ]
}

test "a file note says whether to keep, add or weigh the depth" {
  day = time.Date { year: 2015, month: 3, day: 2 }
  note = texts(Report { ..in_the_channel, reading: 20.35, feature: :shoal, reporter: "", day })[1]
  expect note.lines()[3..] == [
    "Source: single-beam survey, 2 March 2015",
    "",
    "Chart 701, Merrow Sea",
    "Keep 17 m, and file depth 18 m with the sources.",
    "",
    "Chart 713, The Tern Isles",
    "Add depth 9 fm 5 ft, where it now shows 10 fm.",
    "",
    "Chart 724, Selkie Channel",
    "Weigh depth 18.0 m against the 2019 survey.",
  ]
}

test "an unconfirmed wreck that dries is described as one" {
  drafts = texts(Report { ..in_the_channel, reading: 0.34, feature: :wreck, method: :unconfirmed })
  expect drafts[0].contains("1. WRECK, DRIES 2.1 METRES, REPORTED, UNCONFIRMED, IN ")
  expect drafts[0].contains("2. ON CHART 713, DRIES 1 FATHOM 1 FOOT.")
  expect drafts[1].contains("Insert drying height 3 m marked “Wk Rep (2026)”.")
}

test "a warned chart is named in two drafts, and any other that covers the spot in one" (
  north: u8,
  west: u8,
  reading: u8,
) {
  position = spot_on(:sea, north, west)
  report = Report { ..in_the_channel, position, reading: Hundredths.units(Int(reading) * 10) }
  drafts = texts(report)
  is_on_land = outcomes.chart_showing_land(position) is not none
  for chart in Chart.all {
    is_warned = decisions.decide_for(chart, report, []).action() == :warning
    expect drafts.count(text => text.contains(" {chart.number}"))
      == if is_on_land or not chart.covers(position) { 0 } else if is_warned { 2 } else { 1 }
  }
}

test "a warning converts a reading in fathoms or feet before it rounds it" {
  // 5 fathoms and 30 feet are both 9.144 m, which is 6.794 m once the tide is off.
  for (reading, unit) in [(500, Unit.fathoms), (3000, Unit.feet)] {
    broadcast = texts(Report { ..in_the_channel, reading: Hundredths.units(reading), unit })[0]
    expect broadcast.contains("1. ROCK, LEAST DEPTH 6.7 METRES, FOUND IN ")
    expect broadcast.contains("2. ON CHART 713, LEAST DEPTH 3 FATHOMS 4 FEET.")
  }
}

test "no notice puts deep water on Widow Sand" {
  // Chart 712 draws this spot inside its 5 m line. Its nearest sounding is 28 m, off the sand.
  on_the_sand = Report { ..in_the_channel, position: Position { north: 6.72, west: 15.27 } }
  for reading in [Hundredths.units(835), Hundredths.units(2235)] {
    drafts = draft(Report { ..on_the_sand, reading }, [])
    expect drafts.map(drafted => drafted.action) == [Action.next_edition]
    expect drafts[0].text.contains("Chart 712, Approaches to Port Ansey\nKeep 5.0 m, and file ")
  }
}

// How the entry for chart 724 ends. Its figure is 7.4 m, and its nearest sounding is 18.8 m.
fn ending(issued: [Amendment]) -> Text {
  texts = draft(in_the_channel, issued).map(drafted => drafted.text)
  texts[1].cut_text("Selkie Channel\nInsert depth 7.4 m marked “R”").1 else panic("it has an entry")
}

test "an entry replaces only a deeper figure at its own position, and the earliest of two" {
  further = Amendment { ..amendment_on_724(1, 8), position: Position { north: 7.7, west: 17.21 } }
  expect ending([further]) == ", replacing 18.8 m close by."
  expect ending([further, amendment_on_724(2, 10), amendment_on_724(3, 9)])
    == ", replacing 10.0 m from Notice 2/2027."
}

test "it replaces the sounding if no deeper figure is at that position on its own chart" {
  expect ending([
    Amendment { ..amendment_on_724(1, 7.4), is_told: false },
    Amendment { ..amendment_on_724(2, 9), chart: :approaches },
    Amendment { ..amendment_on_724(3, 9), position: Position { north: 7.7, west: 17.31 } },
  ]) == ", replacing 18.8 m close by."
}

test "nothing is replaced twice on a chart" {
  first = amendment_on_724(1, 10)
  away = Amendment { ..amendment_on_724(2, 9), position: Position { north: 7.7, west: 17.31 } }
  sounding = decisions.decide_for(:channel, in_the_channel, []).charted.sounding
  expect ending([Amendment { ..away, replaces: :sounding(sounding) }]) == "."
  expect ending([first, Amendment { ..away, replaces: first.as_replaced() }])
    == ", replacing 18.8 m close by."
  expect ending([first, Amendment { ..away, chart: :approaches, replaces: first.as_replaced() }])
    == ", replacing 10.0 m from Notice 1/2027."
}

test "shallower ground that dries is worded as in a warning's first item" {
  untold = Amendment { ..amendment_on_724(1, -0.6096), chart: :isles, is_told: false }
  expect draft(in_the_channel, [untold])[0].text.lines()[5]
    == "3. ALSO FOUND WITHIN 100 METRES, DRIES 0.7 METRES."
}
