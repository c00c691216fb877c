import time { Date }

// Both tides were high at this moment.
const start = Date { year: 1970, month: 1, day: 1 }.start_of_day()

test "low water follows high water by about six hours" {
  expect height_at(start).is_near(4.15, 0.001)
  expect predicted(start + 6h) == 0.26
}

test "a prediction is the next centimetre up" (day: Date, minutes: u8) {
  moment = day.start_of_day() + 1m * Int(minutes)
  expect -1.0e-9 <= F64(predicted(moment)) - height_at(moment) <= 0.01 + 1.0e-9
}

test "a tide may be half a metre either side of the table" {
  tides: List<Tide> = [-0.25, -0.24, 0.76, 0.77]
  expect tides.map(tide => disagrees_with(tide, start + 6h)) == [true, false, false, true]
}
