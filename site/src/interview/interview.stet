// The six questions. One is open at a time, and the others show their answers.
import icons { Icon }
import time
import ../rules/answers { Answers, Question }
import ../words/phrases
import ./fields

pub view Interview(edit answers: Answers, edit asking: Question?, now: Moment, on.finish) {
  fn go_on(from: Question) {
    @asking = Question.all.get(Int(from) + 1) else @answers.open_questions(now).first()
    if @asking is none { on.finish() } else { Window.focus(fields.first_id) }
  }

  <ol class="interview" aria-label="Interview">
    for question in Question.all {
      is_open = @asking == question
      <li class.open={is_open}>
        <Heading
          question={question}
          answers={@answers}
          now={now}
          is_open={is_open}
          on.toggle={@asking = if is_open { none } else { question }}
        />
        if is_open {
          <Form question={question} answers={edit @answers} now={now} on.next={go_on(question)}/>
        }
      </li>
    }
  </ol>
}

view Heading(question: Question, answers: Answers, now: Moment, is_open: Bool, on.toggle) {
  live problem = answers.problem_with(question, now)

  <h2>
    <button class="plain" id="ask-{question.name}" aria-expanded={is_open} on.click={on.toggle()}>
      <span class="step" class.done={@problem is none} aria-hidden="true">
        "{Int(question) + 1}"
      </span>
      <span class="words">{question.words}</span>
      match @problem {
        none => <span class="answer">{summary(question, answers, now) else ""}</span>
        some(:blank) => <span class="answer muted">"Not answered"</span>
        some(_) => <span class="answer danger">"Needs another look"</span>
      }
    </button>
  </h2>
}

fn summary(question: Question, answers: Answers, now: Moment) -> Text? {
  match question {
    :position => (try answers.given_position()).text()
    :moment => {
      moment = try answers.given_moment(now)
      "{phrases.date(time.date(moment))}, {phrases.clock(time.time_of_day(moment))} UTC"
    }
    :reading => "{answers.feature.label}, {try answers.given_reading()} {answers.unit.symbol}"
    :tide => "{phrases.signed(try answers.given_tide())} m"
    :reliability => Text((try answers.method).label)
    :traffic => Text((try answers.ships).label)
  }
}

view Form(question: Question, edit answers: Answers, now: Moment, on.next) {
  var has_tried = false
  live problem = @answers.problem_with(question, now)

  <form novalidate on.submit={if @problem is none { on.next() } else { @has_tried = true }}>
    <fields.Fields question={question} answers={edit @answers} now={now}/>
    // Nobody is told off for a blank until they try to go past it.
    if @problem is some(problem) and (@has_tried or problem != :blank) {
      <p class="problem danger" role="alert">{problem.advice}</p>
    }
    <button class="primary next">
      if question == :traffic { "See the decisions" } else { "Next" }
      <Icon name={icons.arrow_down}/>
    </button>
  </form>
}
