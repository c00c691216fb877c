// How Notices, warnings and bulletins are numbered. Each kind has its own count in each year.
import time { Date }
import ../rules/amendments { Number }
import ./papers { Bulletin, Notice, Paper }

pub fn notice_numbers(listed: [Notice]) -> List<Number> {
  listed.map(notice => notice.paper.number)
}

pub fn warning_numbers(listed: [Notice]) -> List<Number> {
  listed.filter_map(notice => notice.warning?.number)
}

pub fn bulletin_numbers(listed: [Bulletin]) -> List<Number> {
  listed.map(bulletin => bulletin.paper.number)
}

// Each year's numbers count up from 1, so none is skipped or used twice.
pub fn is_in_sequence(numbers: [Number]) -> Bool {
  every i, number in numbers {
    number.serial == numbers[..i].count(earlier => earlier.year == number.year) + 1
  }
}

// This counts the whole year, and doesn't go by the last number, since a clock can be set back.
pub fn next_number(numbers: [Number], day: Date) -> Number {
  Number { serial: numbers.count(earlier => earlier.year == day.year) + 1, year: day.year }
}

pub proof fn next_number_is_in_sequence(before: [Number], after: [Number], day: Date) {
  require is_in_sequence(before) and after == before + [next_number(before, day)]
  claim is_in_sequence(after)
}

pub spec fn is_issued_as(paper: Paper, draft: Str, title: Str, day: Date) -> Bool {
  opaque

  paper.day == day
    and paper.number.year == day.year
    and draft.cut('\n').1 is some(body)
    and paper.text == "{title} {paper.number.serial}/{day.year}\n{body}"
}

// A draft with a new first line.
pub fn numbered(draft: Str, title: Str, number: Number, day: Date) -> Paper {
  claim result.number == number
  claim if number.year == day.year { is_issued_as(result, draft, title, day) }

  body = draft.cut('\n').1 else panic("a draft has several lines")
  Paper { number, day, text: "{title} {number.text()}\n{body}" }
}
