// The buttons that start a report, from nothing or from a sample, and the one that shares it.
import icons { Icon }
import ../rules/answers { Answers }
import ./samples { Sample }

pub view InTray(current: Answers, on.open: Answers, on.share) {
  <div class="in-tray" role="group" aria-label="Reports">
    <button class="small" on.click={on.open(Answers {})}>
      <Icon name={icons.plus}/>"New report"
    </button>
    <span class="muted">"or try"</span>
    for sample in Sample.all {
      <button
        class="small sample"
        aria-pressed={samples.answers_of(sample) == current}
        on.click={on.open(samples.answers_of(sample))}
      >
        {sample.title}
      </button>
    }
    <button class="small ghost end" on.click={on.share()}>
      <Icon name={icons.link}/>"Copy link"
    </button>
  </div>
}
