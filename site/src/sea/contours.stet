// Traces depth contours through a grid of samples, by the method called marching squares.
import ./plane { Point, at }

// Depths in rows, from the top left.
pub data Grid { columns: Int, rows: Int, depths: List<F64> }

// The line between two neighboring samples, the first of which is shallow and the second deep.
data Crossing { shallow: (Int, Int), deep: (Int, Int) }

// Everything beyond the grid is very deep, which closes each contour along the grid's edge.
fn Grid.depth(self, sample: (Int, Int)) -> F64 {
  (column, row) = sample
  if 0 <= column < @columns and 0 <= row < @rows { @depths[row * @columns + column] } else { 1.0e9 }
}

// The outlines of all that's shallower than `level`, measured in columns and rows.
pub fn Grid.outlines(self, level: F64) -> List<List<Point>> {
  var links = Map<Crossing, Crossing>()
  for row in -1..@rows {
    for column in -1..@columns { @link_square(column, row, level, edit links) }
  }

  var outlines = List<List<Point>>()
  for start in links.keys() {
    var outline = List<Point>(), crossing = start
    while links.swap_remove(crossing) is some(next) {
      outline.push(@point_on(crossing, level))
      crossing = next
    }

    if not outline.is_empty() { outlines.push(outline) }
  }

  outlines
}

// Going round a square, each side that enters shallow water is linked to the next that leaves it.
fn Grid.link_square(self, column: Int, row: Int, level: F64, edit links: Map<Crossing, Crossing>) {
  corners = [(column, row), (column + 1, row), (column + 1, row + 1), (column, row + 1)]
  for side in 0..4 {
    (outside, inside) = (corners[side], corners[(side + 1) % 4])
    if @depth(outside) < level or @depth(inside) >= level { continue }

    var last = side + 1
    while @depth(corners[(last + 1) % 4]) < level { last += 1 }
    links[Crossing { shallow: inside, deep: outside }] = Crossing {
      shallow: corners[last % 4],
      deep: corners[(last + 1) % 4],
    }
  }
}

fn Grid.point_on(self, crossing: Crossing, level: F64) -> Point {
  Crossing { shallow, deep } = crossing
  share = (level - @depth(shallow)) / (@depth(deep) - @depth(shallow))
  at(F64(shallow.0), F64(shallow.1)).toward(at(F64(deep.0), F64(deep.1)), share)
}

const one_shoal = Grid {
  columns: 3,
  rows: 3,
  depths: [8.0, 8.0, 8.0, 8.0, 0.0, 8.0, 8.0, 8.0, 8.0],
}

test "a contour rings a shoal, where the depth between two samples reaches its level" {
  expect one_shoal.outlines(2.0) == [[at(1.0, 0.75), at(0.75, 1.0), at(1.0, 1.25), at(1.25, 1.0)]]
  expect one_shoal.outlines(-1.0) == []
}

test "two shoals get an outline each, though both touch the edge" {
  expect Grid { columns: 3, rows: 1, depths: [0.0, 8.0, 0.0] }.outlines(4.0).size == 2
}
