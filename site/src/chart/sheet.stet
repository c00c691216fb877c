// What's printed on a chart. These views draw in the sheet's units, inside an <svg>.
import ../rules/charts { Chart }
import ../rules/rounding { Figure }
import ../sea/layers
import ../sea/places
import ../sea/plane { Point, point_of }
import ../sea/soundings

pub view Ground(chart: Chart) {
  <rect class="open-sea" width={plane.sheet_width} height={plane.sheet_height}/>
  for i, layer in layers.of(chart) key i {
    <path class="layer" data-tint={layer.tint} d={layer.path()}/>
  }
}

pub view Soundings(chart: Chart) {
  for i, sounding in soundings.printed_on(chart) key i {
    <Numerals
      figure={rounding.figure(sounding.depth, chart.style)}
      spot={point_of(sounding.position).on_sheet(chart)}
    />
  }
}

// Tenths or feet are set small and low, and the height of ground that dries is underlined.
pub view Numerals(figure: Figure, spot: Point, ...text) {
  <text class="sounding" x={spot.x.round()} y={spot.y.round() + 4.0} ...>
    <tspan class.dries={figure.dries}>"{figure.whole}"</tspan>
    if figure.part > 0 { <tspan class="part" dy="3">"{figure.part}"</tspan> }
  </text>
}

pub view Names(chart: Chart) {
  for place in places.named_on(chart) {
    spot = place.point().on_sheet(chart)
    <text class="name" data-kind={place.kind} x={spot.x} y={spot.y + 4.0}>{place.title}</text>
  }
}
