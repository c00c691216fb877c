fn printed(depth: Depth, style: Style) -> Text { figure(depth, style).text() }

test "a metric chart prints tenths to 21 m, halves to 31 m, and then whole metres" {
  expect printed(0, :decimetres) == "0.0 m"
  expect printed(7.499999, :decimetres) == "7.4 m"
  expect printed(20.99, :decimetres) == "20.9 m"
  expect printed(21.49, :decimetres) == "21 m"
  expect printed(30.99, :decimetres) == "30.5 m"
  expect printed(31.99, :decimetres) == "31 m"
  expect printed(7.99, :whole_metres) == "7 m"
}

test "a fathom chart prints feet to 11 fathoms" {
  expect printed(1.8288, :fathoms) == "1 fm"
  expect printed(1.828799, :fathoms) == "5 ft"
  expect printed(7.45, :fathoms) == "4 fm"
  expect printed(20.1, :fathoms) == "10 fm 5 ft"
  expect printed(21.9, :fathoms) == "11 fm"
}

test "ground that dries is rounded higher, and not toward zero" {
  expect printed(-0.01, :decimetres) == "dries 0.1 m"
  expect printed(-1.21, :decimetres) == "dries 1.3 m"
  expect printed(-1.21, :whole_metres) == "dries 2 m"
  expect printed(-1.9, :fathoms) == "dries 1 fm 1 ft"
  expect to_centimetres(-0.000001) == -0.01
}

// Reads words such as "dries 1 fm 2 ft" as a mariner would.
fn read_back(text: Str) -> Metres {
  words = text.replace("dries ", "").split(' ').list().map(word => Text(word))
  var total: Metres = 0
  for pair in words.chunks(2) {
    total += match pair[1] {
      "fm" => fathom * (pair[0].to_int() else panic("not whole fathoms"))
      "ft" => foot * (pair[0].to_int() else panic("not whole feet"))
      else => Metres.read(pair[0]) else panic("not metres")
    }
  }

  if text.starts_with("dries") { -total } else { total }
}

test "the words of a figure say just the rounded depth" (depth: Depth, style: Style) {
  expect read_back(printed(depth, style)) == round_down(depth, style)
}

test "a depth that's read aloud has its units in full, and in the singular for one" {
  depths: List<Depth> = [0, 0.31, 0.61, 1.83, 2.14, 4.27, 21.99]
  expect depths.map(depth => figure(depth, :fathoms).spoken_size()) == [
    "0 feet", "1 foot", "2 feet", "1 fathom", "1 fathom 1 foot", "2 fathoms 2 feet", "12 fathoms",
  ]
  expect figure(7, :decimetres).spoken_size() == "7.0 metres"
  expect figure(21.2, :decimetres).spoken_size() == "21 metres"
  expect figure(21.7, :decimetres).spoken_size() == "21.5 metres"
}
