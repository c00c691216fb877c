// How figures, dates and lists are written throughout the page.
import time { Date, TimeOfDay }
import ../rules/depth { Depth, Hundredths, Metres }
import ../rules/rounding

pub fn signed(number: Hundredths) -> Text { "{number}".replace("-", "−") }

// As in "7.45 m". Anything finer than a centimetre is rounded toward the shallower value.
pub fn metres(length: Metres) -> Text { "{signed(rounding.to_centimetres(length))} m" }

// A round figure from the policy, as in "6.5 m" or "2 m".
pub fn short_metres(length: Metres) -> Text {
  full = signed(rounding.to_centimetres(length))
  "{full.strip_suffix(".00") else full.strip_suffix("0") else full[..]} m"
}

pub fn date(day: Date) -> Text { "{day.day} {time.month_names[day.month - 1]} {day.year}" }

pub fn clock(time: TimeOfDay) -> Text { "{time.hour.zero_pad(2)}:{time.minute.zero_pad(2)}" }

// As in "701, 712 and 724".
pub fn listed(items: [Text]) -> Text {
  last = items.last() else return ""
  if items.size == 1 { last } else { "{items[..items.size - 1].join(", ")} and {last}" }
}

expect metres(2.051048) == "2.05 m" and metres(-0.001) == "−0.01 m"

test "a depth in metres reads back as the last centimetre that isn't deeper" (depth: Depth) {
  written = Metres.read(metres(depth).replace("−", "-").replace(" m", "")) else panic("not metres")
  expect written <= depth < written + 0.01
}

expect metres(7.459999) == "7.45 m"

expect short_metres(10) == "10 m"
  and short_metres(6.5) == "6.5 m"
  and short_metres(0.25) == "0.25 m"

expect date(Date { year: 2026, month: 1, day: 4 }) == "4 January 2026"
expect listed(["a"]) == "a" and listed(["a", "b", "c"]) == "a, b and c"
