import time { Date }
import ./fixtures { amendment_on_724, in_the_channel }
import ./outcomes
import ./position { Position }

fn rules(report: Report) -> List<Rule> { decide(report, []).map(decision => decision.rule) }

test "each chart prints the new depth in its own way" {
  expect decide(in_the_channel, []).map(decision => (decision.chart.number, decision.figure.text()))
    == [(701, "7 m"), (712, "7.4 m"), (713, "4 fm"), (724, "7.4 m")]
}

test "each chart is compared with its own depth" {
  expect decide(in_the_channel, []).map(decision => decision.charted.depth)
    == [17, 20, 18.288, 18.8]
  expect rules(Report { ..in_the_channel, reading: 20.35 })
    == [:already_shown, :significant, :slight, :slight]
}

test "a tenth of a metre between two charts can decide which gets the warning" {
  // Chart 724's nearest sounding here is 4.5 m, but the spot is outside its 5 m line.
  in_the_harbour = Report { ..in_the_channel, position: Position { north: 10.3, west: 10.2 } }
  expect decide(in_the_harbour, []).map(decision => decision.charted.depth) == [10, 8.1, 5, 5.2]
  expect rules(Report { ..in_the_harbour, reading: 7.45 })
    == [:danger_on_overview, :danger, :already_shown, :danger]
}

test "a rock just outside a drawn contour is compared with that contour" {
  // Chart 701 draws this spot outside its 10 m line, though the seabed there is a little shallower.
  rock = Report { ..in_the_channel, position: Position { north: 5.17, west: 32.15 }, reading: 8.35 }
  expect decide_for(:sea, rock, []).action() == :correction
  expect decide_for(:sea, rock, []).charted.depth == 10
}

test "the method's doubt and the ships' clearance both count toward a danger" {
  expect rules(Report { ..in_the_channel, reading: 10.34 })
    == [:danger_on_overview, :danger, :danger, :danger]
  expect rules(Report { ..in_the_channel, reading: 10.35 }).all(rule => rule == :significant)
}

test "an old reading is overruled only on the charts that were surveyed since" {
  expect rules(Report { ..in_the_channel, day: Date { year: 2015, month: 1, day: 1 } })
    == [:danger_on_overview, :danger, :danger, :danger_resurveyed]
}

test "where the small-scale chart is the only one, it gets the warning" {
  expect rules(Report { ..in_the_channel, position: Position { north: 1, west: 10 } }) == [:danger]
}

test "off the charts there's nothing to decide" {
  position = Position { north: 30, west: 10 }
  decisions = decide(Report { ..in_the_channel, position }, [])
  expect decisions == [] and outcomes.of(position, decisions) == :off_the_charts
}

test "any report can be decided" (report: Report) {
  expect decide(report, []).size == charts.covering(report.position).size
}

// Chart 724's depth in the channel, and the Notice that gave it.
fn shown(issued: [Amendment]) -> (depth.Depth, Int?) {
  found = decide_for(:channel, in_the_channel, issued).charted
  (found.depth, found.notice?.serial)
}

test "a chart's depth is its least, and a tie goes to the printed one and then to the earliest" {
  expect shown([amendment_on_724(1, 19), amendment_on_724(2, 18.8)]) == (18.8, none)
  expect shown([amendment_on_724(1, 9), amendment_on_724(2, 7), amendment_on_724(3, 7)]) == (7, 2)
}

test "a figure counts only on its own chart, and within 100 m" {
  amendment = amendment_on_724(1, 7)
  expect shown([Amendment { ..amendment, chart: :approaches }]) == (18.8, none)
  expect shown([Amendment { ..amendment, position: Position { north: 7.72, west: 17.3 } }])
    == (7, 1)
  expect shown([Amendment { ..amendment, position: Position { north: 7.73, west: 17.29 } }])
    == (18.8, none)
}

test "a Notice that has told nobody saves a second correction, but not a warning" {
  untold = Amendment { ..amendment_on_724(2, 7), is_told: false }
  expect shown([untold]) == (18.8, none) and shown([amendment_on_724(1, 9), untold]) == (9, 1)
  expect decide_for(:channel, in_the_channel, [untold]).rule == :danger
  expect decide_for(:channel, Report { ..in_the_channel, ships: :small_craft }, [untold]).rule
    == :already_shown
}
