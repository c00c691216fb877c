import ./fixtures { in_the_channel }

const now = Date { year: 2027, month: 1, day: 8 }.start_of_day()

const complete = Answers {
  north: "07.70",
  west: "17,2",
  day: "2026-09-14",
  time: "10:40",
  reading: " 9.8 ",
  feature: :rock,
  tide: "2.35",
  method: :single_beam,
  reporter: " Petrel ",
  ships: :ferries,
}

test "complete answers make a report" {
  expect complete.report(now) == in_the_channel
  expect complete.open_questions(now) == []
}

test "a blank interview has every question open" {
  expect Answers {}.open_questions(now) == Question.all[..]
}

test "numbers are read as people type them" {
  expect number(".5") == 0.5 and number("5.") == 5 and number("+1,25") == 1.25
  expect number("-.5") == -0.5 and number("−0.05") == -0.05
}

test "what could be misread is refused" {
  for typed in [
    "1,000", "7.456", "7 m", "1e2", "-", ".", "--1", "1.-2", "1.2.3", "1 2", "99999999999999999999",
  ] {
    expect number(typed) fails Problem.not_a_number
  }
}

test "any number reads back from its own text" (reading: Reading, tide: Tide) {
  expect number("{reading}") == reading and number("{tide}") == tide
}

test "a number means what its digits say, however it's typed" (whole: u16, cents: u8) {
  (tenth, hundredth) = (Int(cents) / 10 % 10, Int(cents) % 10)
  for (sign, factor) in [("", 1), ("+", 1), ("-", -1), ("−", -1)] {
    for mark in [".", ","] {
      expect number("{sign}{whole}").units == factor * Int(whole) * 100
      expect number("{sign}0{whole}{mark}{tenth}").units == factor * (Int(whole) * 100 + tenth * 10)
      expect number(" {sign}{whole}{mark}{tenth}{hundredth} ").units
        == factor * (Int(whole) * 100 + tenth * 10 + hundredth)
      expect number("{sign}{whole}{mark}{tenth}{hundredth}0") fails Problem.not_a_number
    }
  }
}

test "a position that's clicked is read back as it was" (place: Position) {
  var answers = complete
  answers.move_to(place)
  expect answers.report(now)?.position == place
}

test "each answer has to be in its range" {
  expect Answers { ..complete, north: "60" }.problem_with(:position, now) == Problem.bad_minutes
  expect Answers { west: "-1" }.problem_with(:position, now) == Problem.bad_minutes
  expect Answers { west: "1" }.problem_with(:position, now) == Problem.blank
  expect Answers { reading: "-0.01" }.problem_with(:reading, now) == Problem.bad_reading
  expect Answers { tide: "20.01" }.problem_with(:tide, now) == Problem.bad_tide
  expect Answers { day: "2026-02-30", time: "10:00" }.problem_with(:moment, now)
    == Problem.bad_moment
}

test "a year that was typed as two digits is refused" {
  expect Answers { day: "0026-09-14", time: "10:40" }.problem_with(:moment, now)
    == Problem.short_year
}

test "a reading can't come from the future" {
  expect Answers { day: "2027-01-08", time: "00:00" }.problem_with(:moment, now) is none
  expect Answers { day: "2027-01-08", time: "00:01" }.problem_with(:moment, now)
    == Problem.in_the_future
}

test "no answers can make the reading panic" (answers: Answers) {
  expect (answers.report(now) is none) == not answers.open_questions(now).is_empty()
}
