// Answers that are allowed but look like slips. They're pointed out, and change no decision.
import ../rules/charts { Chart }
import ../rules/report { Report }
import ../sea/tide_table
import ./phrases

pub fn about(report: Report) -> List<Text> {
  claim never panics
  claim terminates

  // A mistyped year could take a warning away, so that's pointed out on whichever chart it happens.
  claim every chart: Chart {
    if chart.covers(report.position) and chart.survey_year > report.day.year {
      result.has(old_reading(report))
    }
  }

  var cautions = List<Text>()
  if charts.covering(report.position).any(chart => chart.was_surveyed_after(report.day)) {
    cautions.push(old_reading(report))
  }

  moment = report.day.at(report.time)
  if tide_table.disagrees_with(report.tide, moment) {
    cautions.push(
      "The tide table gives {tide_table.predicted(moment)} m and not {phrases.signed(report.tide)} m, so check the tide and the time."
    )
  }

  cautions
}

// A position on land is the one slip that takes the place of the verdict and the drafts.
pub fn on_land(chart: Chart) -> Text {
  "Check the position. Chart {chart.number} shows land there."
}

fn old_reading(report: Report) -> Text {
  "A reading from {report.day.year} counts for less against a later survey, so check the date."
}
