// The button that issues the drafts, and what came of it.
import icons { Icon }
import widgets/toasts
import ../rules/report { Report }
import ../words/notices { Draft }
import ./keeping
import ./register { Refusal }

pub view IssueBar(report: Report, drafts: [Draft]) {
  var refusal: Refusal? = none
  live obstacle: Refusal? = if keeping.is_unreadable {
    Refusal.unreadable
  } else if not drafts.any(draft => draft.action == :correction) {
    Refusal.nothing_to_issue
  } else {
    none
  }

  task forget_refusal {
    restart on report

    @refusal = none
  }

  fn issue() {
    @refusal = none
    notice = keeping.issue(report) catch reason {
      // An unread register is pointed out anyway, for just as long as that lasts.
      if reason != :unreadable { @refusal = reason }
      return
    }

    also = if notice.warning is some(warning) {
      ", with warning {warning.number.text()}"
    } else {
      ""
    }

    toasts.show("Issued Notice {notice.paper.number.text()}{also}.", kind: :success)

    // The button has just been disabled, and so can't keep the focus.
    Window.focus("issuing")
  }

  <div class="issuing" id="issuing" tabindex="-1">
    <button class="primary" disabled={@obstacle is not none} on.click={issue()}>
      <Icon name={icons.stamp}/>"Issue"
    </button>
    <p class="muted">
      if @obstacle is some(reason) {
        {reason.advice}
      } else if drafts.any(draft => draft.action == :warning) {
        "The warning will be in force at once, and the Notice will wait for publication."
      } else {
        "The Notice will wait in the register for publication."
      }
    </p>
  </div>
  if @refusal is some(reason) { <p class="alert danger" role="alert">{reason.advice}</p> }
}
