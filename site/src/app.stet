// The page's state, and the order of its parts.
import browser
import router
import widgets/dialog
import widgets/toasts
import ./chart/chart_table { ChartTable }
import ./copying { copy_text }
import ./handbook/handbook { Handbook }
import ./interview/fields
import ./interview/in_tray { InTray }
import ./interview/interview { Interview }
import ./interview/link
import ./interview/samples
import ./register/keeping
import ./register/ledger { Ledger }
import ./results/results { Results }
import ./results/verdict { NoVerdict, Verdict }
import ./rules/answers { Answers, Question }
import ./rules/charts { Chart }
import ./rules/decisions
import ./rules/position { Position }

// Nothing that was issued is taken back without asking.
claim before keeping.withdraw(_) { dialog.confirm returned true }
claim before keeping.empty() { dialog.confirm returned true }

var answers = answers_in_address()
var is_link_refused = link.is_cut_short()
var asking: Question? = Question.position
var viewed = opening_chart(@answers)
var now = Clock.now()

live report = @answers.report(@now)

live decided = if @report is some(complete) {
  decisions.decide(complete, keeping.issued)
} else {
  []
}

// The time is kept fresh so that a reading taken this minute isn't refused as being in the future.
task keep_time {
  restart on @answers

  loop {
    @now = Clock.now()
    await sleep(1m)
  }
}

// Browsers limit how often the address can change, so this waits for a pause in the typing.
task keep_address {
  restart on @answers

  await sleep(300ms)
  if @answers != answers_in_address() { router.replace(link.to(@answers)) }
}

task follow_history {
  restart on router.url

  if router.arrival == :back_forward and @answers != answers_in_address() {
    show(answers_in_address())
    @is_link_refused = link.is_cut_short()
  }
}

// The link leaves the address along with the message, so that a reload can't bring that back.
task forget_refused_link {
  restart on @answers

  if not @is_link_refused or @answers == (Answers {}) { return }
  @is_link_refused = false
  router.replace(link.to(@answers))
}

// Call this before replacing any answer, so that Back returns to what was typed.
fn keep_in_history(replacement: Answers) {
  if not samples.is_own_work(@answers) { return }
  router.replace(link.to(@answers))
  router.step(link.to(replacement))
}

fn answers_in_address() -> Answers { link.read() else samples.answers_of(:rock) }

action copy_link() {
  skip if running

  router.replace(link.to(@answers))
  await copy_text(window.location.href, "Link")
}

fn opening_chart(given: Answers) -> Chart {
  position = given.given_position() else return :sea
  charts.best_at(position) else :sea
}

fn show(given: Answers) {
  @answers = given
  @asking = Question.position
  @viewed = opening_chart(given)
}

// Replaces the answers, and offers to bring back any that someone had typed.
action open_report(given: Answers) {
  overlap if running

  before = copy @answers
  keep_in_history(given)
  show(given)
  if not samples.is_own_work(before) { return }
  notice = "Your answers were replaced. The browser's Back button returns to them."
  if await toasts.show_with_button(notice, "Undo") { open_report(before) }
}

fn place_at(position: Position) {
  var moved = copy @answers
  moved.move_to(position)
  keep_in_history(moved)
  @answers = moved
}

fn ask(question: Question) {
  @asking = question
  Window.focus(fields.first_id)
}

fn show_decisions() {
  Window.focus("decisions")
  Window.scroll_to("decisions")
}

view Page() {
  <main>
    <header class="masthead">
      <p class="office">"Merrow Hydrographic Office"</p>
      <h1>"Does this need a chart notice?"</h1>
      <p class="lede">
        "A boat has found a shallow spot. Answer six questions to see, chart by chart, how quickly mariners must be told."
      </p>
    </header>
    <InTray current={@answers} on.open={open_report(value)} on.share={copy_link()}/>
    if @is_link_refused {
      <p class="alert warning" role="alert">"That link was cut short. Ask for it again."</p>
    }
    <Desk/>
    if @report is some(complete) and not @decided.is_empty() {
      <Results report={complete} decided={@decided} issued={keeping.issued}/>
    }
    <Ledger/>
    <Handbook decided={@decided}/>
    <footer>
      "The sea, its charts, its tides and the policy are all made up. Never use this page for navigation."
    </footer>
    <dialog.ConfirmDialog/>
    <toasts.ToastList/>
  </main>
}

view Desk() {
  <div>
    <div class="desk">
      <Interview
        answers={edit @answers}
        asking={edit @asking}
        now={@now}
        on.finish={show_decisions()}
      />
      <ChartTable
        viewed={edit @viewed}
        position={@answers.given_position()}
        decided={@decided}
        on.place={place_at(value)}
      />
    </div>
    if @report is some(complete) {
      <Verdict
        report={complete}
        decided={@decided}
        issued={keeping.issued}
        earlier_notice={keeping.current.notice_for(complete)}
        is_register_unreadable={keeping.is_unreadable}
        on.explain={show_decisions()}
      />
    } else {
      <NoVerdict open={@answers.open_questions(@now)} on.ask={ask(value)}/>
    }
  </div>
}
