// The interview's answers as they were typed, and how they're read into a report.
import time { Date, TimeOfDay }
import ./depth { Hundredths, Reading, Tide, Unit }
import ./position { Minutes, Position }
import ./report { Feature, Method, Report, Ships }

// Nothing that affects a decision has a default, apart from the unit.
pub data Answers {
  north: Text = "",
  west: Text = "",
  day: Text = "",
  time: Text = "",
  reading: Text = "",
  unit: Unit = :metres,
  feature: Feature = :shoal,
  tide: Text = "",
  method: Method? = none,
  reporter: Text = "",
  ships: Ships? = none,
}

pub table Question | words: Str {
  position         | "Where was it?"
  moment           | "When was it measured?"
  reading          | "How deep was it?"
  tide             | "How high was the tide?"
  reliability      | "How reliable is it?"
  traffic          | "What ships pass there?"
}

pub table Problem | advice: Str {
  blank           | "This needs an answer before the office can decide."
  not_a_number    | "Write a number with at most two decimals, such as 7.45."
  bad_minutes     | "Minutes run from 0 to 59.99."
  bad_moment      | "That isn't a date and a time."
  short_year      | "Give the year in full, such as 2026."
  in_the_future   | "That time hasn't come yet. Check the date, and that the time is in UTC."
  bad_reading     | "A reading is measured down from the surface, so it runs from 0 to 9999.99."
  bad_tide        | "No tide is that far from the datum. Give one from −5 to 20 m."
}

// A comma can be the decimal mark. Three decimals are refused, so "1,000" is never taken for 1.
fn number(typed: Str) -> Hundredths {
  if typed.is_blank() { fail Problem.blank }
  plain = typed.trim().replace(",", ".").replace("−", "-")
  unsigned = plain.strip_prefix("-") else plain.strip_prefix("+") else plain[..]
  (whole, after_mark) = unsigned.cut('.')
  decimals = after_mark else ""
  if decimals.size > 2 or whole.size + decimals.size == 0 { fail Problem.not_a_number }

  units = "{whole}{decimals.pad_end(2, fill: '0')}".parse_digits(10) else fail Problem.not_a_number
  Hundredths.units(if plain.starts_with("-") { -units } else { units })
}

fn minutes(typed: Str) -> Minutes { Minutes.of(number(typed)) else fail Problem.bad_minutes }

fn Answers.read_position(self) -> Position {
  // A mistake in either field is worth saying while the other is still blank.
  if @north.is_blank() { _ = minutes(@west) }
  Position { north: minutes(@north), west: minutes(@west) }
}

fn Answers.read_moment(self, now: Moment) -> Moment {
  if @day.is_blank() or @time.is_blank() { fail Problem.blank }
  day = Date.parse(@day) else fail Problem.bad_moment

  // A date field takes "26" for the year 26, and so old a reading would never get a warning.
  if day.year < 1000 { fail Problem.short_year }
  moment = day.at(TimeOfDay.parse(@time) else fail Problem.bad_moment)
  if moment > now { fail Problem.in_the_future }
  moment
}

fn Answers.read_reading(self) -> Reading {
  Reading.of(number(@reading)) else fail Problem.bad_reading
}

fn Answers.read_tide(self) -> Tide { Tide.of(number(@tide)) else fail Problem.bad_tide }

// Each of these is none until its own question has a good answer.
pub fn Answers.given_position(self) -> Position? {
  claim if result is some(given) {
    number(@north) == given.north and number(@west) == given.west
  }

  @read_position() catch _ { return none }
}

pub fn Answers.given_moment(self, now: Moment) -> Moment? {
  // The year decides whether a survey overrules the reading, so it's never guessed or in the
  // future.
  claim if result is some(given) {
    Date.parse(@day) is some(day)
      and TimeOfDay.parse(@time) is some(clock)
      and given == day.at(clock)
      and day.year >= 1000
      and given <= now
  }

  @read_moment(now) catch _ { return none }
}

pub fn Answers.given_reading(self) -> Reading? {
  claim result == if number(@reading) returns typed { Reading.of(typed) } else { none }

  @read_reading() catch _ { return none }
}

pub fn Answers.given_tide(self) -> Tide? {
  claim result == if number(@tide) returns typed { Tide.of(typed) } else { none }

  @read_tide() catch _ { return none }
}

pub fn Answers.problem_with(self, question: Question, now: Moment) -> Problem? {
  @check(question, now) catch problem { return problem }
  none
}

fn Answers.check(self, question: Question, now: Moment) {
  match question {
    :position => _ = @read_position()
    :moment => _ = @read_moment(now)
    :reading => _ = @read_reading()
    :tide => _ = @read_tide()
    :reliability => if @method is none { fail Problem.blank }
    :traffic => if @ships is none { fail Problem.blank }
  }
}

pub fn Answers.open_questions(self, now: Moment) -> List<Question> {
  claim never panics
  claim terminates

  Question.all.filter(question => @problem_with(question, now) is not none)
}

// The reporter goes into the notices, where an unsafe character could add a line or turn one round.
pub fn printable(name: Str) -> Text {
  name.char_list().map(it => if it.is_unsafe_to_print() { " " } else { "{it}" }).join("")
}

pub fn Answers.report(self, now: Moment) -> Report? {
  claim never panics
  claim terminates

  // The office decides as soon as every question has a good answer, and never before.
  claim (result is not none) == every question: Question { @problem_with(question, now) is none }

  // What's decided on is what the interview shows beside each question.
  claim if result is some(made) {
    made.position == @given_position()
      and made.reading == @given_reading()
      and made.unit == @unit
      and made.feature == @feature
      and made.tide == @given_tide()
      and made.method == @method
      and made.ships == @ships
  }

  claim if result is some(made) {
    @given_moment(now) is some(given)
      and made.day == time.date(given)
      and made.time == time.time_of_day(given)
  }

  moment = try @given_moment(now)
  Report {
    position: try @given_position(),
    day: time.date(moment),
    time: time.time_of_day(moment),
    reading: try @given_reading(),
    unit: @unit,
    feature: @feature,
    tide: try @given_tide(),
    method: try @method,
    reporter: printable(@reporter).trim(),
    ships: try @ships,
  }
}

pub fn Answers.move_to(edit self, place: Position) {
  @north = position.padded(place.north)
  @west = position.padded(place.west)
}
