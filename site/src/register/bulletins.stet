// The layout of a weekly bulletin: a heading, an index by chart, and then each Notice whole.
import time { Date }
import ../rules/amendments { Number }
import ../rules/charts { Chart }
import ../words/phrases
import ./papers { Notice }

pub fn bulletin_text(number: Number, day: Date, held: [Notice]) -> Text {
  heading = "Weekly Notices {number.text()}\n{phrases.date(day)}"
  index = Chart.all.filter_map(chart => index_line(chart, held)).join("\n")
  "{heading}\n\n{index}\n\n{held.map(notice => notice.paper.text).join("\n\n")}"
}

// As in "Chart 701: 1/2027, 2/2027". It's none if the chart isn't affected.
fn index_line(chart: Chart, held: [Notice]) -> Text? {
  affecting = held.filter(notice => notice.entries.any(entry => entry.chart == chart))
  if affecting.is_empty() { return none }
  "Chart {chart.number}: {affecting.map(notice => notice.paper.number.text()).join(", ")}"
}
