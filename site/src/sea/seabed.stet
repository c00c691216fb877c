// The made-up seabed as the old surveys knew it. All the charts are drawn from it, so they agree
// as far as their scales allow.
import ./plane { Point, at }

// Ground that's higher than this is never covered.
pub const shoreline = -3.0

const corners: List<List<(F64, F64)>> = [
  [
    (4.6, -2.0), (5.3, 0.6), (7.0, 1.5), (8.2, 1.3), (8.9, 2.6), (10.3, 2.7), (11.0, 3.9),
    (12.1, 4.3), (12.7, 5.2), (13.4, 4.8), (13.9, 4.3), (14.4, 4.05), (14.55, 3.6), (15.2, 3.4),
    (15.9, 3.5), (16.2, 4.0), (15.9, 4.5), (15.4, 4.8), (15.75, 5.2), (15.7, 5.9), (14.9, 6.9),
    (15.6, 7.6), (16.8, 7.6), (17.4, 8.8), (18.6, 9.2), (19.0, 10.8), (22.0, 11.8), (22.0, -2.0),
  ],
  [(3.7, 8.9), (4.5, 7.7), (5.9, 7.3), (7.0, 8.0), (6.0, 8.7), (6.3, 9.6), (4.9, 10.0)],
  [(7.3, 11.3), (8.3, 10.8), (9.1, 11.3), (8.5, 12.0), (7.6, 12.0)],
  [(9.8, 6.1), (10.4, 5.6), (10.9, 5.9), (10.4, 6.5)],
  [(4.6, 11.6), (5.1, 11.4), (5.0, 11.9)],
]

const coasts: List<List<Point>> = corners.map(coast => coast.map(((x, y)) => at(x, y)))

// A bank or a channel, which draws the seabed near a line toward a depth of its own.
data Feature { from: Point, to: Point, width: F64, depth: F64 }

const features = [
  Feature { from: at(11.9, 8.4), to: at(13.3, 7.7), width: 0.55, depth: -0.5 },
  Feature { from: at(7.7, 6.2), to: at(8.6, 6.9), width: 0.7, depth: 4.0 },
  Feature { from: at(12.0, 12.6), to: at(14.6, 11.9), width: 0.9, depth: 13.0 },
  Feature { from: at(2.0, 3.6), to: at(3.2, 4.4), width: 0.8, depth: 16.0 },
  Feature { from: at(11.0, 7.6), to: at(14.2, 5.5), width: 0.4, depth: 17.0 },
  Feature { from: at(14.2, 5.5), to: at(15.3, 4.05), width: 0.22, depth: 11.5 },
]

// In metres below chart datum.
pub fn depth_at(point: Point) -> F64 {
  // Bending the plane turns the straight lines above into a ragged coast.
  bent = at(point.x + roughness(point, 1) * 0.3, point.y + roughness(point, 2) * 0.3)
  offshore = miles_offshore(bent)
  steepness = 1.0 + roughness(point, 3) * 0.55
  var depth = shoreline + 64.0 * steepness * (1.0 - (-offshore / 2.6).exp())
  for feature in features {
    distance = bent.distance_to_segment(feature.from, feature.to) / feature.width
    depth += (feature.depth * steepness - depth) * (-distance * distance).exp()
  }

  depth
}

// This is negative on land.
fn miles_offshore(point: Point) -> F64 {
  var nearest = 99.0
  for coast in coasts {
    for i, corner in coast {
      nearest = min(nearest, point.distance_to_segment(corner, coast[(i + 1) % coast.size]))
    }
  }

  if coasts.any(coast => point.is_inside(coast)) { -nearest } else { nearest }
}

// Smooth noise from about -1 to 1, with detail at several sizes. Each seed has its own pattern.
fn roughness(point: Point, seed: Int) -> F64 {
  var total = 0.0, frequency = 0.8, strength = 0.55
  for _ in 0..5 {
    total += strength * smooth_noise(point.x * frequency, point.y * frequency, seed)
    frequency *= 2.1
    strength *= 0.55
  }

  total
}

fn smooth_noise(x: F64, y: F64, seed: Int) -> F64 {
  column = x.floor().to_int_clamped(-9999, 9999)
  row = y.floor().to_int_clamped(-9999, 9999)
  (across, down) = (x - x.floor(), y - y.floor())
  top = blend(scatter(column, row, seed), scatter(column + 1, row, seed), across)
  bottom = blend(scatter(column, row + 1, seed), scatter(column + 1, row + 1, seed), across)
  blend(top, bottom, down)
}

fn blend(from: F64, to: F64, share: F64) -> F64 {
  from + (to - from) * share * share * (3.0 - 2.0 * share)
}

// A number from -1 to 1 that looks random, but is always the same for the same arguments.
pub fn scatter(column: Int, row: Int, seed: Int) -> F64 {
  mixed = u32.wrap(column * 374_761_393 + row * 668_265_263 + seed * 974_711)
  stirred = (mixed ^ (mixed >> 13)) *% 1_274_126_177
  F64((stirred ^ (stirred >> 16)) & 0xffff) / 32_767.5 - 1.0
}

test "there's land in the north-east, and deep water in the south-west" {
  expect depth_at(at(19.0, 1.0)) < shoreline and depth_at(at(5.0, 8.6)) < shoreline
  expect depth_at(at(15.3, 4.05)) >= shoreline
  expect depth_at(at(0.5, 14.5)) > 30.0
}
