import ./fixtures { amendment_on_724, in_the_channel }

test "a warning begins where the ships' needs, the doubt and the tide add up" {
  expect deepest_reading_for(:warning, :channel, in_the_channel, []) == 10.34
}

test "a correction begins a metre above the charted depth" {
  expect deepest_reading_for(:correction, :channel, in_the_channel, []) == 20.15
}

test "a threshold is in the unit of the reading" {
  // 10.35 m is 33.957 feet.
  expect deepest_reading_for(:warning, :channel, Report { ..in_the_channel, unit: :feet }, [])
    == 33.95
}

test "no reading gets a warning for an overview chart" {
  expect deepest_reading_for(:warning, :sea, in_the_channel, []) is none
}

test "an issued figure moves the thresholds, but not a warning's until mariners are told" {
  told = amendment_on_724(1, 7)
  untold = Amendment { ..told, is_told: false }
  expect deepest_reading_for(:warning, :channel, in_the_channel, [told]) == 9.34
  expect deepest_reading_for(:warning, :channel, in_the_channel, [untold]) == 10.34
  expect deepest_reading_for(:correction, :channel, in_the_channel, [untold]) == 10.34
}
