// A card for each chart that covers the position, with its decision and the reason for it.
import ../chart/extract { Extract }
import ../chart/overprint
import ../rules/charts { Chart }
import ../rules/decisions { Decision }
import ../rules/report { Report }
import ../words/phrases
import ../words/reasons
import ./action_marks { ActionBadge }

pub view Cards(report: Report, decided: [Decision]) {
  live others =
    Chart.all.filter(chart => not chart.covers(report.position)).map(chart => "{chart.number}")

  <ul class="cards">
    for decision in decided key decision.chart { <Card decision={decision} report={report}/> }
  </ul>
  <p class="key muted">
    "The new depth is in magenta, and the sounding that it's compared with is ringed. "
    if decided.any(it => overprint.has_figures(it.chart)) {
      "Issued figures are boxed in green, and what they replace is struck through. "
    }
    if @others.size == 1 { "Chart {@others[0]} doesn't cover the position." }
    if @others.size > 1 { "Charts {phrases.listed(@others)} don't cover the position." }
  </p>
}

view Card(decision: Decision, report: Report) {
  live chart = decision.chart

  <li class="decision" data-action={decision.action()}>
    <header>
      <h3>"Chart {@chart.number}"</h3>
      <ActionBadge action={decision.action()}/>
      <p class="muted">"{@chart.title} · {@chart.scale_text()}"</p>
    </header>
    <Extract decision={decision} position={report.position}/>
    <dl>
      <div>
        <dt>"Shows now"</dt>
        if decision.charted.is_land {
          <dd class="charted">"Land"</dd>
          <dd class="note">"inside the coastline"</dd>
        } else {
          <dd class="charted">{reasons.printed(decision.charted.depth, @chart)}</dd>
          if @chart.style == :fathoms {
            <dd class="note">"which is {phrases.metres(decision.charted.depth)}"</dd>
          }
          <dd class="note">{reasons.source(decision, report)}</dd>
        }
      </div>
      <div>
        <dt>"New depth"</dt>
        <dd class="found">{decision.figure.text()}</dd>
        <dd class="note">"from {phrases.metres(report.depth())}"</dd>
      </div>
    </dl>
    <p class="reason"><b>"Rule {decision.rule.number()}. "</b>{reasons.reason(decision, report)}</p>
  </li>
}
