import ./fixtures { in_the_channel }

test "a warning begins where the ships' needs, the doubt and the tide add up" {
  expect deepest_reading_for(:warning, :channel, in_the_channel) == 10.34
}

test "a correction begins a metre above the charted depth" {
  expect deepest_reading_for(:correction, :channel, in_the_channel) == 20.15
}

test "a threshold is in the unit of the reading" {
  // 10.35 m is 33.957 feet.
  expect deepest_reading_for(:warning, :channel, Report { ..in_the_channel, unit: :feet }) == 33.95
}

test "no reading gets a warning for an overview chart" {
  expect deepest_reading_for(:warning, :sea, in_the_channel) is none
}
