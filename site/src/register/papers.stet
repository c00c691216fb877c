// What the register keeps: Notices, with their warnings, and bulletins. All of these are saved.
import json { Json }
import time { Date }
import ../rules/amendments { Amendment, Number }
import ../rules/entries { Entry }
import ../rules/position { Position }
import ../rules/report { Feature, Report, exact_depth }

// A Notice, a warning or a bulletin, as it went out. The day is in UTC.
pub data Paper { number: Number, day: Date, text: Text }

pub type State = waiting | published(bulletin: Number) | withdrawn

// A warning has no state of its own, since it's in force just while its Notice waits.
pub data Notice {
  paper: Paper,
  warning: Paper?,
  position: Position,
  // It's none if the Notice was saved before this was recorded.
  feature: Feature?,
  entries: List<Entry>,
  state: State,
}

// `notices_before` is how many Notices had ever been issued by then, which places it in the list.
pub data Bulletin { paper: Paper, notices_before: Int }

Notice is Json
Bulletin is Json
Paper is Json
State is Json

// What the Notice's entries mark. An older one has that only in its text, at the start of the
// second line.
fn Notice.known_feature(self) -> Feature? {
  if @feature is not none { return @feature }
  body = try @paper.text.cut('\n').1
  Feature.all.first_where(feature => body.starts_with(feature.label))
}

pub fn Notice.amendments(self) -> List<Amendment> {
  claim result.size == if @state == :withdrawn { 0 } else { @entries.size }
  claim every amendment in result {
    amendment.is_told == (@state is :published(_) or @warning is not none)
  }

  if @state == :withdrawn { return [] }
  feature = @known_feature()
  @entries.map(entry => Amendment {
    chart: entry.chart,
    position: @position,
    depth: entry.depth,
    feature,
    notice: @paper.number,
    is_told: @state != :waiting or @warning is not none,
    replaces: entry.replaces,
  })
}

// Whether the headline may say that this Notice "already covers" the report.
pub fn Notice.accounts_for(self, report: Report) -> Bool {
  // What it put on the charts tells mariners of this spot, of no more water, and of any wreck or
  // obstruction by name.
  claim if result {
    @state != :withdrawn and every amendment in @amendments() {
      amendments.are_within_100_m(report.position, amendment.position)
        and amendment.depth.units <= exact_depth(report)
        and if report.feature is :shoal | :rock {
          amendment.feature is some(:shoal | :rock)
        } else {
          amendment.feature == report.feature
        }
    }
  }

  @state != :withdrawn
    and amendments.is_in_reach(report.position, @position)
    and @known_feature() is some(feature)
    and feature.is_same_kind(report.feature)
    and @entries.all(entry => entry.depth <= report.depth())
}
