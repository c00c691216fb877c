// The made-up tide table, which adds a tide from the moon to a smaller one from the sun.
import math
import ../rules/depth { Hundredths, Tide }

const mean_level = 2.2

// In metres above chart datum.
pub fn height_at(moment: Moment) -> F64 {
  hours = F64(moment.ms()) / 3_600_000.0
  mean_level + 1.45 * wave(hours, 12.4206) + 0.5 * wave(hours, 12.0)
}

fn wave(hours: F64, period: F64) -> F64 { (math.tau * (hours / period).floor_mod(1.0)).cos() }

// This is rounded up, because a higher tide makes the depth that's left shallower.
pub fn predicted(moment: Moment) -> Tide {
  Hundredths.units((height_at(moment) * 100.0).ceil().to_int_clamped(0, 500))
}

// Weather can move the sea by this much. A larger gap is more likely to be a slip.
const usual_gap: Hundredths = 0.5

pub fn disagrees_with(tide: Tide, moment: Moment) -> Bool {
  expected = predicted(moment)
  not (expected - usual_gap <= tide <= expected + usual_gap)
}
