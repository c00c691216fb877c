// The sum that takes a reading to the water that ships have to spare.
import ../rules/depth { Metres }
import ../rules/report { Report }
import ../words/phrases

pub view Working(report: Report) {
  live as_given = if report.unit == :metres {
    ""
  } else {
    " of {report.reading} {report.unit.symbol}"
  }

  <dl class="working">
    <Line
      label="Reading{@as_given} from the surface"
      length={depth.in_metres(report.reading, report.unit)}
    />
    <Line label="Less the tide" length={depth.tide_in_metres(report.tide)}/>
    <Line label="Depth below chart datum" length={report.depth()} class="total"/>
    <Line label="Less the allowance for doubt" length={report.method.doubt}/>
    <Line label="Less what {report.ships.label.lower_ascii()} need" length={report.ships.needed()}/>
    <Line
      label={
        if report.endangers_ships() { "Margin: they could touch" } else { "Margin: they clear it" }
      }
      length={report.least_depth() - report.ships.needed()}
      class={if report.endangers_ships() { "total danger" } else { "total success" }}
    />
  </dl>
}

view Line(label: Str, length: Metres, ...div) {
  <div ...><dt>{label}</dt><dd>{phrases.metres(length)}</dd></div>
}
