// The charts, one at a time, as they'd be spread on a chart table.
import widgets/tabs
import ../rules/charts { Chart }
import ../sea/plane { sheet_height, sheet_width }
import ./frame { margin }
import ./sheet

const paper_width = sheet_width + margin * 2.0
const paper_height = sheet_height + margin * 2.0

var viewed = Chart.sea

pub view ChartTable() {
  <section class="chart-table" aria-label="Charts">
    <tabs.Tabs
      id="charts"
      aria-label="Charts"
      items={Chart.all}
      selected={@viewed}
      on.select={@viewed = value}
    >
      view label(chart) { "Chart {chart.number}" }
    </tabs.Tabs>
    <tabs.Panel id="charts"><Paper chart={@viewed} key={@viewed}/></tabs.Panel>
  </section>
}

view Paper(chart: Chart) {
  <svg
    class="chart"
    viewBox="{-margin} {-margin} {paper_width} {paper_height}"
    role="img"
    aria-label="Chart {chart.number}, {chart.title}"
  >
    <sheet.Ground chart={chart}/>
    <frame.Rose chart={chart}/>
    <frame.LargerCharts chart={chart}/>
    <sheet.Soundings chart={chart}/>
    <sheet.Names chart={chart}/>
    <frame.Border chart={chart}/>
  </svg>
}
