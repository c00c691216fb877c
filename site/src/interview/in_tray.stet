// The buttons that start a report, from nothing or from a sample.
import icons { Icon }
import ../rules/answers { Answers }
import ./samples { Sample }

pub view InTray(current: Answers, on.open: Answers) {
  <div class="in-tray" role="group" aria-label="Start a report">
    <button class="small" on.click={on.open(Answers {})}>
      <Icon name={icons.plus}/>"New report"
    </button>
    <span class="muted">"or try"</span>
    for sample in Sample.all {
      <button
        class="small sample"
        aria-pressed={samples.answers_of(sample) == current}
        on.click={on.open(samples.answers_of(sample))}
      >
        {sample.title}
      </button>
    }
  </div>
}
