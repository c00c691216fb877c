// The charts, one at a time, as they'd be spread on a chart table.
import extra/gestures
import extra/zoomable { Zoomable }
import widgets/tabs
import ../results/action_marks { ActionIcon }
import ../rules/charts { Chart }
import ../rules/decisions { Decision }
import ../rules/position { Position }
import ../sea/plane { at, point_of, sheet_height, sheet_width }
import ./frame { margin }
import ./overprint { Overprint }
import ./sheet

const paper_width = sheet_width + margin * 2.0
const paper_height = sheet_height + margin * 2.0
const double_click_time = 500ms

pub view ChartTable(
  edit viewed: Chart,
  position: Position?,
  decided: [Decision],
  on.place: Position,
) {
  // The pin moves at once. The report waits, since a second click would mean to zoom instead.
  var clicked: Position? = none
  var taps = gestures.Taps.new()

  // A finger's clicks aren't counted by the browser.
  fn hear(click: PointerEvent) {
    is_double = @taps.is_double(click) or click.click_count > 1
    @clicked = if is_double { none } else { position_under(click, @viewed) }
  }

  task settle_click {
    restart on @clicked

    spot = @clicked else return
    await sleep(double_click_time)
    await on.place(spot)
    @clicked = none
  }

  // A position that's typed may be off this sheet, so turn to the best one that has it.
  task follow_position {
    restart on position

    @clicked = none
    place = position else return
    if not @viewed.covers(place) { @viewed = charts.best_at(place) else @viewed }
  }

  <section class="chart-table" aria-label="Charts">
    <tabs.Tabs
      id="charts"
      aria-label="Charts"
      items={Chart.all}
      selected={@viewed}
      on.select={@viewed = value}
    >
      view label(chart) {
        <span><span class="word">"Chart "</span>"{chart.number}"</span>
        for decision in decided if decision.chart == chart key decision.chart {
          <ActionIcon action={decision.action()}/>
        }
      }
    </tabs.Tabs>
    <tabs.Panel id="charts">
      <Zoomable label="Chart {@viewed.number}" most={5.0} key={@viewed}>
        // With a keyboard, the position is typed in the interview instead.
        <div role="presentation" on.click={hear(event)}>
          <Paper chart={@viewed} position={if @clicked is none { position } else { @clicked }}/>
        </div>
      </Zoomable>
    </tabs.Panel>
    <p class="caption">
      if position is some(place) and not @viewed.covers(place) {
        "The reported position is off this sheet. Click to move it here."
      } else {
        "Click to set the position. "
        if @viewed.style == :fathoms { "Depths are in fathoms, and 4₂ is 4 fathoms 2 feet." }
        if @viewed.style == :decimetres { "Depths are in metres, and 7₄ is 7.4 m." }
        if @viewed.style == :whole_metres { "Depths are in whole metres." }
        " Underlined figures dry at low water."
        if overprint.has_figures(@viewed) { " Boxed ones are from Notices." }
      }
    </p>
  </section>
}

// The position under a click on the paper. It's none in the margin.
fn position_under(click: PointerEvent, chart: Chart) -> Position? {
  x = click.x / click.width * paper_width - margin
  y = click.y / click.height * paper_height - margin
  if not (0.0 <= x <= sheet_width and 0.0 <= y <= sheet_height) { return none }
  at(x, y).off_sheet(chart).position()
}

view Paper(chart: Chart, position: Position?) {
  live lettered = overprint.on(chart)

  // The width is only an upper limit, without which the zooming frame would shrink the chart.
  <svg
    class="chart"
    width={paper_width * 2.0}
    viewBox="{-margin} {-margin} {paper_width} {paper_height}"
    role="img"
    aria-label="Chart {chart.number}, {chart.title}"
  >
    <sheet.Ground chart={chart}/>
    <frame.Rose chart={chart}/>
    <frame.LargerCharts chart={chart}/>
    <sheet.Soundings chart={chart}/>
    <sheet.Names chart={chart}/>
    <Overprint labels={@lettered.labels} struck_soundings={@lettered.struck_soundings}/>
    <frame.Border chart={chart}/>
    if position is some(place) and chart.covers(place) {
      spot = point_of(place).on_sheet(chart)
      <g class="pin" transform="translate({spot.x.to_fixed(1)} {spot.y.to_fixed(1)})">
        <circle class="halo" r="19"/>
        <circle r="9"/>
        <path d="M0 -19v14M0 19v-14M-19 0h14M19 0h-14"/>
      </g>
    }
  </svg>
}
