test "the tide is taken off the reading" {
  expect below_datum(9.8, :metres, 2.35) == 7.45
  expect below_datum(1.2, :metres, 3) == -1.8
}

test "a tide below the datum makes the depth greater" {
  expect below_datum(5, :metres, -0.4) == 5.4
}

test "feet and fathoms convert exactly, and the tide stays in metres" {
  expect below_datum(10.01, :feet, 1) == 2.051048
  expect below_datum(2.5, :fathoms, 1) == 3.572
}
