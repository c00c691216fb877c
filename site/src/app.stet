// The page's state, and the order of its parts.
import ./chart/chart_table { ChartTable }
import ./interview/interview { Interview }
import ./rules/answers { Answers, Question }
import ./rules/charts { Chart }

var answers = Answers {}
var asking: Question? = Question.position
var viewed = Chart.sea
var now = Clock.now()

// The time is kept fresh so that a reading taken this minute isn't refused as being in the future.
task keep_time {
  restart on @answers

  loop {
    @now = Clock.now()
    await sleep(1m)
  }
}

view Page() {
  <main>
    <header class="masthead">
      <p class="office">"Merrow Hydrographic Office"</p>
      <h1>"Does this need a chart notice?"</h1>
      <p class="lede">
        "A boat has found a shallow spot. Answer six questions to see, chart by chart, how quickly mariners must be told."
      </p>
    </header>
    <div class="desk">
      <Interview answers={edit @answers} asking={edit @asking} now={@now} on.finish={}/>
      <ChartTable
        viewed={edit @viewed}
        position={@answers.given_position()}
        on.place={@answers.move_to(value)}
      />
    </div>
  </main>
}
