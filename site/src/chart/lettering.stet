// Finds room on a sheet for its issued figures. Each is written beside its spot, since what it
// replaces is on or close to that, and has to stay legible.
import ../rules/amendments { Amendment, Number }
import ../rules/charts { Chart }
import ../rules/rounding { Figure }
import ../sea/plane { Point, at, point_of, sheet_height, sheet_width }
import ../sea/soundings

// The figure was found at `spot`, and is written at `place`.
pub data Label { notice: Number, figure: Figure, spot: Point, place: Point, is_struck: Bool }
pub data Lettering { labels: List<Label>, struck_soundings: List<Point> }

// The room that a figure takes.
const width = 22.0
const height = 16.0

// Three rings round a spot. Each begins on a diagonal, between the arms of the pin.
const offsets: List<Point> = List.filled_by(48, i => {
  (radius, angle) = (25.0 + 10.0 * F64(i / 16), (22.5 * F64(i) - 45.0).to_radians())
  at((radius * angle.cos()).round(), (radius * angle.sin()).round())
})

// The places that are taken, in cells of a figure's size so that only a few have to be compared.
type Taken { cells: Map<Int, List<Point>> = Map() }

const columns = 100

fn cell_of(place: Point) -> Int {
  (place.y / height).to_int_clamped(0, columns) * columns
    + (place.x / width).to_int_clamped(0, columns)
}

fn Taken.add(edit self, place: Point) { @cells.get_or_insert(cell_of(place), []).push(place) }

fn Taken.has_room_at(self, place: Point) -> Bool {
  for down in -1..=1 {
    for across in -1..=1 {
      others = @cells.get(cell_of(place) + down * columns + across) else continue
      if others.any(it => (it.x - place.x).abs() < width and (it.y - place.y).abs() < height) {
        return false
      }
    }
  }

  true
}

fn is_on_sheet(place: Point) -> Bool {
  width / 2.0 <= place.x <= sheet_width - width / 2.0
    and height / 2.0 <= place.y <= sheet_height - height / 2.0
}

// The newest figures choose first, and are drawn last. One that finds no room is written on its
// spot.
pub fn of(chart: Chart, issued: [Amendment]) -> Lettering {
  struck = amendments.struck_on(chart, issued)
  var taken = Taken {}, struck_soundings = List<Point>(), labels = List<Label>()
  for sounding in soundings.printed_on(chart) {
    spot = point_of(sounding.position).on_sheet(chart)
    taken.add(spot)
    if struck.has(:sounding(sounding)) { struck_soundings.push(spot) }
  }

  for amendment in reverse issued {
    if amendment.chart != chart { continue }
    spot = point_of(amendment.position).on_sheet(chart)
    places = offsets.map(offset => at(spot.x + offset.x, spot.y + offset.y))
    place = places.first_where(it => is_on_sheet(it) and taken.has_room_at(it)) else spot
    taken.add(place)
    labels.push(Label {
      notice: amendment.notice,
      figure: rounding.figure(amendment.depth, chart.style),
      spot,
      place,
      is_struck: struck.has(amendment.as_replaced()),
    })
  }

  Lettering { labels: labels.reversed(), struck_soundings }
}
