import ../sea/plane { point_of }
import ./depth { Metres }
import ./fixtures { is_inside, sides_of, spot_on }

test "each chart's depth is what a mariner reads from its own drawn sheet" {
  for chart in Chart.all {
    levels: List<Metres> = if chart == :isles {
      [36.576, 18.288, 10.9728, 5.4864, 0]
    } else {
      [30, 20, 10, 5, 0]
    }

    contours = layers.of(chart)[..5].map(layer => sides_of(layer.path()))
    var from_outside = 0, from_inside = 0, from_soundings = 0
    for north in 0..=255 by 5 {
      for west in 0..=255 by 5 {
        place = spot_on(chart, u8(north), u8(west))
        spot = point_of(place).on_sheet(chart)
        shown = on(chart, place)
        gap = spot.distance_to(point_of(shown.sounding.position).on_sheet(chart))
        expect soundings.printed_on(chart).has(shown.sounding)
        expect soundings.printed_on(chart).all(other => {
          spot.distance_to(point_of(other.position).on_sheet(chart)) > gap - 1.0e-6
        })

        outside = contours.find_where(sides => not is_inside(sides, spot))
        inside = contours.find_last_where(sides => is_inside(sides, spot))
        if outside is some(i) and levels[i] > shown.sounding.depth {
          expect shown.depth == levels[i] and shown.is_from_contour()
          from_outside += 1
        } else if inside is some(i) and levels[i] < shown.sounding.depth {
          expect shown.depth == levels[i] and shown.is_from_contour()
          from_inside += 1
        } else {
          expect shown.depth == shown.sounding.depth and not shown.is_from_contour()
          from_soundings += 1
        }
      }
    }

    expect from_outside > 0 and from_inside > 0 and from_soundings > 0
  }
}

test "no contour hides the water that a sounding promises at its own spot" {
  for chart in Chart.all {
    for printed in soundings.printed_on(chart) {
      expect on(chart, printed.position).depth >= printed.depth
    }
  }
}
