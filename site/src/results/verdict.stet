// The office's answer in a line, which stays in sight while the questions are answered.
import icons { Icon }
import ../rules/amendments { Amendment, Number }
import ../rules/answers { Question }
import ../rules/decisions { Decision }
import ../rules/outcomes
import ../rules/policy { Action }
import ../rules/report { Report }
import ../words/cautions
import ../words/phrases
import ./action_marks { ActionIcon }

table headline(action: Action) -> Str {
  :warning      => "Yes. Warn ships by radio now."
  :correction   => "Yes. Publish a correction this week."
  :next_edition => "No. It can wait for the next edition."
}

// As in "Urgent warning for 712 and 724. Correction for 701."
fn breakdown(decided: [Decision]) -> Text {
  var sentences = List<Text>()
  for action in reverse Action.all {
    numbers = decided.filter(it => it.action() == action).map(it => "{it.chart.number}")
    if not numbers.is_empty() {
      sentences.push("{action.label} for {phrases.listed(numbers)}.")
    }
  }

  sentences.join(" ")
}

pub view Verdict(
  report: Report,
  decided: [Decision],
  issued: [Amendment],
  earlier_notice: Number?,
  is_register_unreadable: Bool,
  on.explain,
) {
  live outcome = outcomes.of(report.position, decided)
  live overall: Action? = if @outcome is :decided(action) { action } else { none }

  <div class="verdict" data-action={@overall}>
    if @overall is some(action) { <ActionIcon action={action}/> }
    <div role="status">
      match @outcome {
        :decided(action) => {
          if action == :next_edition and earlier_notice is some(number) {
            <strong>"No. Notice {number.text()} already covers it."</strong>
          } else {
            <strong>{headline(action)}</strong>
          }
          <p>{breakdown(decided)}</p>
        }
        :on_land(chart) => <strong>{cautions.on_land(chart)}</strong>
        :off_the_charts => {
          <strong>"None of our charts covers that position."</strong>
          <p>"Check it, or pass the report at once to the office that charts those waters."</p>
        }
      }
      if is_register_unreadable {
        <Caution text="The register couldn't be read, so this goes by the printed charts."/>
      }
      for caution in cautions.about(report, issued) { <Caution text={caution}/> }
    </div>
    if @outcome != :off_the_charts {
      <button on.click={on.explain()}>"See why"<Icon name={icons.arrow_down}/></button>
    }
  </div>
}

view Caution(text: Str) {
  <p class="caution"><Icon name={icons.triangle_alert}/>{text}</p>
}

pub view NoVerdict(open: [Question], on.ask: Question) {
  <div class="verdict">
    <div role="status">
      <strong>"No decision yet."</strong>
      <p>"{open.size.with_noun("question", "questions")} to go."</p>
    </div>
    if open.first() is some(question) {
      <button on.click={on.ask(question)}>"Go to question {Int(question) + 1}"</button>
    }
  </div>
}
