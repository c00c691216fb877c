// The drafted notices, ready to copy or download.
import browser
import icons { Icon }
import ../copying { copy_text }
import ../register/issue_bar { IssueBar }
import ../rules/amendments { Amendment }
import ../rules/decisions
import ../rules/report { Report }
import ../words/cautions
import ../words/notices { Draft }
import ./action_marks { ActionIcon }

pub view Drafts(report: Report, issued: [Amendment]) {
  live drafts = notices.draft(report, issued)

  if decisions.chart_showing_land(report.position) is some(chart) {
    <p class="alert">{cautions.on_land(chart)}</p>
  }
  for caution in cautions.about(report, issued) { <p class="alert warning">{caution}</p> }
  <IssueBar report={report} drafts={@drafts}/>
  <div class="drafts">
    for draft in @drafts { <Slip draft={draft}/> }
  </div>
}

view Slip(draft: Draft) {
  live title = notices.title(draft.action)

  <article class="panel slip" data-action={draft.action}>
    <header>
      <ActionIcon action={draft.action}/>
      <h3>{@title}</h3>
      <button
        class="small ghost"
        aria-label="Copy {@title}"
        on.click={await copy_text(draft.text, @title)}
      >
        <Icon name={icons.clipboard}/>"Copy"
      </button>
      <button
        class="small ghost icon"
        aria-label="Download {@title}"
        title="Download"
        on.click={Files.download(File([draft.text, "\n"], "{draft.action.name}.txt"))}
      >
        <Icon name={icons.download}/>
      </button>
    </header>
    <pre>{draft.text}</pre>
  </article>
}
