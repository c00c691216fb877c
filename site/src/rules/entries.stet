// What a Notice does to one chart. Its text is written from this, and the register keeps it.
import json { Json }
import ./amendments { Amendment, Replaced }
import ./charts { Chart }
import ./decisions { Decision }
import ./depth { Depth }
import ./replacing
import ./report { Report, exact_depth }
import ./rounding

// The depth has already been rounded in the chart's style.
pub data Entry { chart: Chart, depth: Depth, replaces: Replaced? }
Entry is Json

// There's one for each chart that can't wait, even one that's also warned by radio.
pub fn of(report: Report, decided: [Decision], issued: [Amendment]) -> List<Entry> {
  claim never panics
  claim terminates
  spec corrected = decided.filter(it => it.action() != :next_edition)
  claim result.size == corrected.size
  claim every i, decision in corrected { is_entry_for(decision, report, issued, result[i]) }

  decided.filter(it => it.action() != :next_edition).map(decision => Entry {
    chart: decision.chart,
    depth: rounding.round_down(report.depth(), decision.chart.style),
    replaces: replacing.target(decision, report, issued),
  })
}

spec fn is_entry_for(
  decision: Decision,
  report: Report,
  issued: [Amendment],
  entry: Entry,
) -> Bool {
  printed = rounding.figure(entry.depth, entry.chart.style)

  // It never takes the place of less water.
  replaces_more_water = match entry.replaces {
    none => true
    some(:sounding(sounding)) =>
      sounding == decision.charted.sounding and sounding.depth.units > exact_depth(report)
    some(:figure(_, depth)) => depth > entry.depth
  }

  entry.chart == decision.chart
    and entry.depth.units == rounding.meaning(printed)
    and rounding.is_rounded_from(exact_depth(report), entry.chart.style, printed)
    and entry.replaces == replacing.target(decision, report, issued)
    and replaces_more_water
}
