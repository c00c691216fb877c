// The drafted notices, ready to copy or download.
import ../copying { TakeAway }
import ../register/issue_bar { IssueBar }
import ../rules/amendments { Amendment }
import ../rules/outcomes
import ../rules/report { Report }
import ../words/cautions
import ../words/notices { Draft }
import ./action_marks { ActionIcon }

pub view Drafts(report: Report, issued: [Amendment]) {
  live drafts = notices.draft(report, issued)

  if outcomes.chart_showing_land(report.position) is some(chart) {
    <p class="alert">{cautions.on_land(chart)}</p>
  }
  for caution in cautions.about(report, issued) { <p class="alert warning">{caution}</p> }
  <IssueBar report={report} drafts={@drafts}/>
  <div class="drafts">
    for draft in @drafts { <Slip draft={draft}/> }
  </div>
}

view Slip(draft: Draft) {
  live title = notices.title(draft.action)

  <article class="panel slip" data-action={draft.action}>
    <header>
      <ActionIcon action={draft.action}/>
      <h3>{@title}</h3>
      <TakeAway title={@title} text={draft.text} file_name="{draft.action.name}.txt"/>
    </header>
    <pre>{draft.text}</pre>
  </article>
}
