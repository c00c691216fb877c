// Everything that follows from a complete report.
import ../rules/decisions { Decision }
import ../rules/report { Report }
import ./cards { Cards }
import ./profile { Profile }
import ./working { Working }

pub view Results(report: Report, decided: [Decision]) {
  <section class="part" id="decisions" tabindex="-1">
    <h2>"Chart by chart"</h2>
    <Cards report={report} decided={decided}/>
  </section>
  <section class="part">
    <h2>"How close a call is it?"</h2>
    <div class="panel">
      <Profile report={report} deepest={report.depth() + 2}/>
      <Working report={report}/>
    </div>
  </section>
}
