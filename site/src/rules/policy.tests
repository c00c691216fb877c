fn charted_at(charted: Depth) -> Setting {
  Setting {
    charted,
    is_land: false,
    doubt: 0.5,
    needed: 7.5,
    is_resurveyed: false,
    is_overview: false,
    is_best_chart: true,
    fouls_gear: false,
    deep_contour: none,
    marked_depth: none,
  }
}

expect Action.warning.urgency() > Action.correction.urgency() > Action.next_edition.urgency()

test "a depth that the chart already shows waits, even if ships could touch it" {
  expect rule_for(6, charted_at(6)) == :already_shown
  expect rule_for(5.99, charted_at(6)) == :danger
}

test "ships are in danger once the depth, less its doubt, is under what they need" {
  expect rule_for(8, charted_at(12)) == :significant
  expect rule_for(7.99, charted_at(12)) == :danger
}

test "a later survey lowers a warning to a correction, and a correction to the next edition" {
  resurveyed = Setting { ..charted_at(12), is_resurveyed: true }
  expect rule_for(7, resurveyed) == :danger_resurveyed
  expect rule_for(9, resurveyed) == :resurveyed
}

test "an overview chart is corrected for a danger, but isn't named in the warning" {
  overview = Setting { ..charted_at(12), is_overview: true }
  expect rule_for(7, overview) == :danger_on_overview
  expect rule_for(9, overview) == :significant
}

test "a harmless change has to be larger in deeper water" {
  expect rule_for(9.5, charted_at(10)) == :significant
  expect rule_for(9.51, charted_at(10)) == :slight
  expect rule_for(9.11, charted_at(10.1)) == :slight
  expect rule_for(29, charted_at(30)) == :significant
  expect rule_for(29.01, charted_at(30)) == :slight
  expect rule_for(29, charted_at(31)) == :significant
  expect rule_for(29.01, charted_at(31)) == :slight
}

test "nothing at 30 m or deeper needs a notice" {
  expect rule_for(30, charted_at(60)) == :deep_water
  expect rule_for(29.99, charted_at(60)) == :significant
}

test "a wreck is marked though its depth is no news, but only on all of the rule's terms" {
  wreck = Setting { ..charted_at(5), fouls_gear: true }
  expect rule_for(4.99, wreck) == :danger
  expect rule_for(5, wreck) == :unmarked_wreck and rule_for(7.99, wreck) == :unmarked_wreck
  expect rule_for(8, wreck) == :already_shown
  expect rule_for(6, Setting { ..wreck, is_best_chart: false }) == :already_shown
  expect rule_for(6, Setting { ..wreck, is_resurveyed: true }) == :already_shown
  expect rule_for(5.99, Setting { ..wreck, deep_contour: 6 }) == :unmarked_wreck
  expect rule_for(6, Setting { ..wreck, deep_contour: 6 }) == :already_shown
  expect rule_for(5.99, Setting { ..wreck, marked_depth: 6 }) == :unmarked_wreck
  expect rule_for(6, Setting { ..wreck, marked_depth: 6 }) == :already_shown
}

test "land waits by rule 2, whatever else is true" (depth: Depth, setting: Setting) {
  expect rule_for(depth, Setting { ..setting, is_land: true }) == :already_shown
}
