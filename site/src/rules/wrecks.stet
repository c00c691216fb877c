// Finds whether a Notice has already marked a wreck or an obstruction, which rule 1 needs to know.
import ./amendments { Amendment }
import ./charts { Chart }
import ./depth { Depth }
import ./position { Position }
import ./report { Feature }

// Whether the amendment has put this feature on the chart, within 100 m of the position.
pub spec fn is_mark_of(
  amendment: Amendment,
  feature: Feature,
  chart: Chart,
  position: Position,
) -> Bool {
  amendment.is_near(chart, position) and amendment.feature == feature
}

// The least depth at which the chart marks this wreck or obstruction.
pub fn marked_depth(
  feature: Feature,
  chart: Chart,
  position: Position,
  issued: [Amendment],
) -> Depth? {
  claim (result is none)
    == not (feature is :wreck | :obstruction
      and any it in issued { is_mark_of(it, feature, chart, position) })
  claim result is none or any found in issued {
    result == found.depth
      and is_mark_of(found, feature, chart, position)
      and every other in issued {
        if is_mark_of(other, feature, chart, position) { found.depth <= other.depth }
      }
  }

  // A depth says all that a mariner needs about a shoal or a rock, so no rule looks for their
  // marks.
  if not feature.fouls_gear() { return none }
  marking = issued.filter(it => it.feature == feature and it.is_near(chart, position))
  marking.min_by(it => it.depth)?.depth
}
