// What the register's Notices have drawn on a chart. It's in the sheet's units, inside an <svg>.
import ../register/keeping
import ../rules/charts { Chart }
import ../sea/plane { Point }
import ./lettering { Label, Lettering }
import ./sheet

// This changes with the register, and not as anyone types.
live by_chart = Chart.all.map(chart => lettering.of(chart, keeping.issued))

pub fn on(chart: Chart) -> Lettering { @by_chart[Int(chart)] }

pub fn has_figures(chart: Chart) -> Bool { not @by_chart[Int(chart)].labels.is_empty() }

pub view Overprint(labels: [Label], struck_soundings: [Point]) {
  for i, spot in struck_soundings key i { <Strike place={spot}/> }
  for label in labels key label.notice.text() {
    <g class="issued">
      <path d="M{label.spot.x} {label.spot.y}L{label.place.x} {label.place.y}"/>
      <circle cx={label.spot.x} cy={label.spot.y} r="1.5"/>
      <rect
        x={label.place.x.round() - 11.0}
        y={label.place.y.round() - 7.5}
        width="22"
        height="16"
        rx="2"
      />
      <sheet.Numerals figure={label.figure} spot={label.place}/>
      if label.is_struck { <Strike place={label.place}/> }
    </g>
  }
}

view Strike(place: Point) {
  <path class="struck" d="M{place.x.round()} {place.y.round()}m-9 4l18 -7"/>
}
