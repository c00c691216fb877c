fn numbers_at(north: Minutes, west: Minutes) -> List<Int> {
  covering(Position { north, west }).map(chart => chart.number)
}

test "the charts overlap" {
  expect numbers_at(7.5, 18) == [701, 712, 713, 724]
  expect numbers_at(10, 10) == [701, 712, 724, 735]
  expect numbers_at(1, 1) == [701]
}

test "a chart covers its own edges, and nothing beyond them" {
  expect numbers_at(11.75, 7) == [701, 712, 735]
  expect numbers_at(11.76, 7) == [701, 712]
  expect numbers_at(11.75, 6.99) == [701, 712]
  expect numbers_at(15, 40) == [701]
  expect numbers_at(15, 40.01) == []
}

test "the small-scale chart is an overview only where there's a better one" {
  expect Chart.sea.is_overview_at(Position { north: 7.5, west: 18 })
  expect not Chart.sea.is_overview_at(Position { north: 1, west: 1 })
  expect not Chart.approaches.is_overview_at(Position { north: 7.5, west: 18 })
}

test "a reading from the year of a survey isn't overruled by it" {
  expect Chart.harbour.was_surveyed_after(Date { year: 2023, month: 12, day: 31 })
  expect not Chart.harbour.was_surveyed_after(Date { year: 2024, month: 1, day: 1 })
}

test "every sheet is the same size on paper" {
  for chart in Chart.all {
    edges = limits(chart)
    expect (edges.west - edges.east).units * 50 == chart.scale
    expect (edges.north - edges.south).units * 400 == chart.scale * 3
  }
}
