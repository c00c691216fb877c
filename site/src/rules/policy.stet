// The sample office policy, which decides what to do about one depth on one chart.
must not panic

import ./depth { Depth, Metres }

// These go from the least urgent to the most.
pub table Action | label: Str {
  next_edition   | "Next edition"
  correction     | "Correction"
  warning        | "Urgent warning"
}

pub fn Action.urgency(self) -> Int {
  claim result == if self == :warning { 2 } else if self == :correction { 1 } else { 0 }

  Int(self)
}

// The first rule that applies decides, in the order of this table.
pub table Rule       | action: Action {
  unmarked_wreck     | :correction
  already_shown      | :next_edition
  danger_resurveyed  | :correction
  danger_on_overview | :correction
  danger             | :warning
  resurveyed         | :next_edition
  deep_water         | :next_edition
  significant        | :correction
  slight             | :next_edition
}

pub fn Rule.number(self) -> Int { Int(self) + 1 }

// All that the policy needs to know, apart from the new depth.
pub data Setting {
  // The depth that the chart leads a mariner to expect.
  charted: Depth,
  // The chart draws land at the position, and so promises no water at all.
  is_land: Bool,
  // How much shallower the spot could be than it was measured.
  doubt: Depth,
  // The water that the deepest ships there need, with their clearance.
  needed: Depth,
  // The chart's own survey is later than the reading.
  is_resurveyed: Bool,
  // The chart is only for planning here, since there's one at a larger scale.
  is_overview: Bool,
  // No chart at a larger scale covers the position.
  is_best_chart: Bool,
  // The report is of a wreck or an obstruction.
  fouls_gear: Bool,
  // The chart's contour on the deep side of the position.
  deep_contour: Depth?,
  // The least depth at which a Notice has marked that same feature there.
  marked_depth: Depth?,
}

pub const deep_water: Metres = 30

// How much shallower than charted a harmless depth has to be to earn a correction.
pub fn significant_change(charted: Depth) -> Metres {
  if charted <= 10 { 0.5 } else if charted <= 30 { 1 } else { 2 }
}

// The same margins, as the page's handbook gives them.
pub spec fn is_enough_shallower(depth: Depth, charted: Depth) -> Bool {
  gain = charted - depth
  gain >= 2 or (gain >= 1 and charted <= 30) or (gain >= 0.5 and charted <= 10)
}

// Whether the ships could touch bottom, if the spot is as much shallower as it might be.
fn Setting.endangers_ships(self, depth: Depth) -> Bool { depth - @doubt < @needed }

// All the terms of rule 1. The chart has to mark this wreck or obstruction, though its depth is no
// news.
fn is_unmarked_wreck(depth: Depth, setting: Setting) -> Bool {
  setting.fouls_gear
    and setting.endangers_ships(depth)
    and depth >= setting.charted
    and setting.is_best_chart
    and not setting.is_land
    and not setting.is_resurveyed
    and not (setting.deep_contour is some(contour) and depth >= contour)
    // Without this, a wreck that had just been issued would need the same Notice again.
    and not (setting.marked_depth is some(marked) and marked <= depth)
}

pub fn rule_for(depth: Depth, setting: Setting) -> Rule {
  spec is_news = depth < setting.charted and not setting.is_land
  spec could_touch = depth - setting.doubt < setting.needed
  claim (result.action == :warning)
    == (is_news and could_touch and not setting.is_resurveyed and not setting.is_overview)

  // A danger that a chart hides is never left for years, whatever else is true.
  claim if is_news and could_touch { result.action != :next_edition }

  // Only a wreck or an obstruction gets a notice for a depth that's no less than mariners thought.
  claim if not is_news { result == :unmarked_wreck or result.action == :next_edition }
  claim if result == :unmarked_wreck { setting.fouls_gear and could_touch and not is_news }

  // The office is only told to keep a chart's depth if that's no deeper than the new one.
  claim (result == :already_shown) == (not is_news and result != :unmarked_wreck)

  // A harmless depth earns a correction on the terms that the page's handbook gives.
  spec is_enough = is_enough_shallower(depth, setting.charted)
  claim if not could_touch {
    (result.action == :correction)
      == (is_news and is_enough and depth < 30 and not setting.is_resurveyed)
  }

  if is_unmarked_wreck(depth, setting) { return :unmarked_wreck }
  if setting.is_land or depth >= setting.charted { return :already_shown }
  if setting.endangers_ships(depth) {
    if setting.is_resurveyed { return :danger_resurveyed }
    return if setting.is_overview { :danger_on_overview } else { :danger }
  }

  if setting.is_resurveyed { return :resurveyed }
  if depth >= deep_water { return :deep_water }
  if setting.charted - depth >= significant_change(setting.charted) {
    :significant
  } else {
    :slight
  }
}

// A shallower depth, more doubt or deeper ships can only make a matter more urgent.
pub proof fn worse_is_never_less_urgent(
  depth: Depth,
  setting: Setting,
  shallower: Depth,
  doubt: Depth,
  needed: Depth,
) {
  require shallower <= depth and doubt >= setting.doubt and needed >= setting.needed
  claim rule_for(shallower, Setting { ..setting, doubt, needed }).action.urgency()
    >= rule_for(depth, setting).action.urgency()
}
