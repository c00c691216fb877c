// Keeps the answers in the page's address, so a report outlasts a reload and can be sent to
// someone.
import router
import ../rules/answers { Answers, printable }
import ../rules/depth { Unit }
import ../rules/report { Feature, Method, Ships }

pub fn to(given: Answers) -> Href {
  Answers { north, west, day, time, reading, unit, feature, tide, method, reporter, ships } = given
  (how, who) = (method?.name else "", ships?.name else "")
  "?north={north}&west={west}&day={day}&time={time}&reading={reading}&unit={unit.name}&feature={feature.name}&tide={tide}&method={how}&reporter={reporter}&ships={who}"
}

// A link begins with `north` and ends with `ships`, so one that has both has lost no digits.
pub fn is_cut_short() -> Bool {
  router.query("north") is not none and router.query("ships") is none
}

// The answers in the page's address, if it has any. They're all blank if it was cut short.
pub fn read() -> Answers? {
  north = try router.query("north")
  if is_cut_short() { return Answers {} }
  unit = Unit.from_name(part("unit"))
  feature = Feature.from_name(part("feature"))
  Answers {
    north,
    west: part("west"),
    day: part("day"),
    time: part("time"),
    // A reading whose unit or feature was lost is asked for again, since feet could pass for
    // metres, or a rock for a shoal.
    reading: if unit is none or feature is none { "" } else { part("reading") },
    unit: unit else :metres,
    feature: feature else :shoal,
    tide: part("tide"),
    method: Method.from_name(part("method")),
    reporter: printable(part("reporter")),
    ships: Ships.from_name(part("ships")),
  }
}

// No field can hold a line break.
fn part(name: Str) -> Text {
  (router.query(name) else "").replace("\n", " ").replace("\r", " ")
}
