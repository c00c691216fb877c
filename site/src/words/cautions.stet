// What's pointed out beside a verdict: answers that are allowed but look like slips, and Notices
// that it leaves out.
import ../rules/amendments { Amendment, Number }
import ../rules/charts { Chart }
import ../rules/decisions
import ../rules/report { Report }
import ../sea/tide_table
import ./phrases

pub fn about(report: Report, issued: [Amendment]) -> List<Text> {
  claim never panics
  claim terminates

  // A mistyped year could take a warning away, so that's pointed out on whichever chart it happens.
  claim every chart: Chart {
    if chart.covers(report.position) and chart.survey_year > report.day.year {
      result.has(old_reading(report))
    }
  }

  claim every number in left_out(report, issued) { result.has(unpublished(number)) }

  var cautions = left_out(report, issued).map(number => unpublished(number))
  if charts.covering(report.position).any(chart => chart.was_surveyed_after(report.day)) {
    cautions.push(old_reading(report))
  }

  moment = report.day.at(report.time)
  if tide_table.disagrees_with(report.tide, moment) {
    cautions.push(
      "The tide table gives {tide_table.predicted(moment)} m and not {phrases.signed(report.tide)} m, so check the tide and the time."
    )
  }

  cautions
}

// The Notices that a chart was decided without, from the earliest.
fn left_out(report: Report, issued: [Amendment]) -> List<Number> {
  claim never panics
  claim terminates
  claim every number: Number {
    result.has(number) == any amendment in issued {
      amendment.notice == number
        and not amendment.is_told
        and any decision in decisions.decide(report, issued) {
          decision.action() == :warning and amendment.is_near(decision.chart, report.position)
        }
    }
  }

  decided = decisions.decide(report, issued)
  var numbers = List<Number>()
  for amendment in issued {
    if amendment.is_told { continue }
    is_left_out =
      decided.any(it => it.action() == :warning and amendment.is_near(it.chart, report.position))
    if is_left_out and not numbers.has(amendment.notice) { numbers.push(amendment.notice) }
  }

  numbers
}

fn unpublished(number: Number) -> Text {
  "Notice {number.text()} is close by, but isn't published yet."
}

// A position on land is the one slip that takes the place of the verdict and the drafts.
pub fn on_land(chart: Chart) -> Text {
  "Check the position. Chart {chart.number} shows land there."
}

fn old_reading(report: Report) -> Text {
  "A reading from {report.day.year} counts for less against a later survey, so check the date."
}
