// Everything that follows from a complete report.
import ../rules/amendments { Amendment }
import ../rules/decisions { Decision }
import ../rules/report { Report }
import ./cards { Cards }
import ./drafts { Drafts }
import ./what_if { WhatIf }

pub view Results(report: Report, decided: [Decision], issued: [Amendment]) {
  <section class="part" id="decisions" tabindex="-1">
    <h2>"Chart by chart"</h2>
    <Cards report={report} decided={decided}/>
  </section>
  <section class="part">
    <h2>"The drafts"</h2>
    <Drafts report={report} issued={issued}/>
  </section>
  <section class="part">
    <h2>"How close a call is it?"</h2>
    <p>
      "Slide the reading to see where each decision would change. The report and its notices stay as they are."
    </p>
    <WhatIf report={report} issued={issued}/>
  </section>
}
