import ./fixtures { in_the_channel }

test "a report's depth is its reading, in its own unit, less the tide in metres" {
  expect in_the_channel.depth() == 7.45
  expect Report { ..in_the_channel, reading: 30, unit: :feet }.depth() == 6.794
  expect Report { ..in_the_channel, reading: 5, unit: :fathoms }.depth() == 6.794
}

test "a tide below the datum is added, and one above the reading leaves ground that dries" {
  expect Report { ..in_the_channel, tide: -0.4 }.depth() == 10.2
  expect Report { ..in_the_channel, reading: 0, tide: -5 }.depth() == 5
  expect Report { ..in_the_channel, reading: 0, tide: 20 }.depth() == -20
}
