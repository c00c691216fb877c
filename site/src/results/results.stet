// Everything that follows from a complete report.
import ../rules/decisions { Decision }
import ../rules/report { Report }
import ./cards { Cards }

pub view Results(report: Report, decided: [Decision]) {
  <section class="part" id="decisions" tabindex="-1">
    <h2>"Chart by chart"</h2>
    <Cards report={report} decided={decided}/>
  </section>
}
