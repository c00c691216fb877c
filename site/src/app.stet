import ./chart/chart_table { ChartTable }

view Page() {
  <main>
    <h1>"Does this need a chart notice?"</h1>
    <ChartTable/>
  </main>
}
