// Each chart's decision at every reading, as a bar that runs from shallow to deep.
import ../rules/amendments { Amendment }
import ../rules/charts { Chart }
import ../rules/decisions
import ../rules/depth { Hundredths, Reading }
import ../rules/policy { Action }
import ../rules/report { Report }
import ../rules/thresholds

// The readings that get one action. Both ends are included.
pub data Band { action: Action, from: Reading, to: Reading }
pub data Bar { chart: Chart, bands: List<Band> }

// `end` is a round reading that's past every threshold, and past the report's own reading.
pub data Ladder { bars: List<Bar>, end: Reading }

const deepest_reading: Reading = 9999.99

// Every reading up to the end is in a band, and gets the action of any band that it's in.
spec fn are_true(
  bands: [Band],
  chart: Chart,
  report: Report,
  end: Reading,
  issued: [Amendment],
) -> Bool {
  every reading: Reading {
    action = decisions.decide_for(chart, Report { ..report, reading }, issued).action()
    (reading > end or any band in bands { band.from <= reading <= band.to })
      and every band in bands {
        if band.from <= reading <= band.to { band.action == action }
      }
  }
}

pub fn of(report: Report, issued: [Amendment]) -> Ladder {
  claim never panics
  claim terminates
  claim result.bars.map(bar => bar.chart) == charts.covering(report.position)
  claim result.end >= report.reading
  claim every bar in result.bars { are_true(bar.bands, bar.chart, report, result.end, issued) }

  covering = charts.covering(report.position)
  limits =
    covering.filter_map(chart => thresholds.deepest_reading_for(:correction, chart, report, issued))
  furthest = max(limits.max() else 0, report.reading)
  step = if report.unit == :fathoms { 200 } else { 500 }
  end = Reading.of(Hundredths.units((furthest.units * 11 / 10 / step + 1) * step))
    else deepest_reading
  Ladder {
    bars: covering.map(chart => Bar { chart, bands: bands(chart, report, end, issued) }),
    end,
  }
}

fn bands(chart: Chart, report: Report, end: Reading, issued: [Amendment]) -> List<Band> {
  claim are_true(result, chart, report, end, issued)

  var found = List<Band>(), from: Reading = 0
  for action in [Action.warning, :correction] {
    to = thresholds.deepest_reading_for(action, chart, report, issued) else continue
    if to < from { continue }
    found.push(Band { action, from, to })
    from = to + 0.01
  }

  found.push(Band { action: :next_edition, from, to: end })
  found
}

// How far along a bar a reading is, in percent.
pub fn Ladder.share(self, reading: Reading) -> F64 { F64(reading) / F64(@end) * 100.0 }
