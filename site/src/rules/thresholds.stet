// Finds the readings at which a chart's decision would change, if every other answer stayed.
import ./amendments { Amendment }
import ./charts { Chart }
import ./decisions { Basis }
import ./depth { Hundredths, Reading }
import ./policy { Action }
import ./report { Report }

fn reaches(action: Action, basis: Basis, report: Report, reading: Reading) -> Bool {
  basis.decide(Report { ..report, reading }.depth()).action().urgency() >= action.urgency()
}

// The deepest reading that earns this action or a more urgent one. It's none if no reading does.
pub fn deepest_reading_for(
  action: Action,
  chart: Chart,
  report: Report,
  issued: [Amendment],
) -> Reading? {
  claim never panics
  claim terminates
  claim every reading: Reading {
    decision = decisions.decide_for(chart, Report { ..report, reading }, issued)
    (decision.action().urgency() >= action.urgency())
      == (result is some(limit) and reading <= limit)
  }

  basis = decisions.basis(chart, report, issued)

  // Halving works because a shallower reading is never less urgent.
  var reached = -1, missed = 1_000_000
  while missed - reached > 1 {
    invariant -1 <= reached < missed <= 1_000_000
    invariant reached == -1 or reaches(action, basis, report, Hundredths.units(reached))
    invariant missed == 1_000_000 or not reaches(action, basis, report, Hundredths.units(missed))

    middle = (reached + missed) / 2
    if reaches(action, basis, report, Hundredths.units(middle)) {
      reached = middle
    } else {
      missed = middle
    }
  }

  Reading.of(Hundredths.units(reached))
}
