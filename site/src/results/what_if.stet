// Lets someone try other readings, without changing the report or its notices.
import ../rules/amendments { Amendment }
import ../rules/decisions
import ../rules/depth { Hundredths, Reading }
import ../rules/policy { Action }
import ../rules/report { Report }
import ./action_marks { ActionBadge }
import ./ladder { Bar, Ladder }
import ./profile { Profile }
import ./working { Working }

pub view WhatIf(report: Report, issued: [Amendment]) {
  var tried: Reading? = none
  live ladder = ladder.of(report, issued)
  live trial = Report { ..report, reading: @tried else report.reading }
  live unit = report.unit.symbol

  task forget_trial {
    restart on report

    @tried = none
  }

  <div class="what-if">
    <div class="panel">
      <Profile report={@trial} deepest={Report { ..report, reading: @ladder.end }.depth()}/>
      <Working report={@trial}/>
    </div>
    <div class="panel trial">
      <header>
        <h3>
          if @trial == report { "The reading was " } else { "If the reading were " }
          <b>"{@trial.reading} {@unit}"</b>
        </h3>
        if @trial != report {
          <button
            class="small"
            on.click={
              @tried = none
              Window.focus("trial")
            }
          >
            "Back to {report.reading} {@unit}"
          </button>
        }
      </header>
      <div>
        <input
          id="trial"
          type="range"
          aria-label="Try another reading"
          aria-valuetext="{@trial.reading} {@unit}"
          min="0"
          max={@ladder.end.units}
          value={@trial.reading.units}
          on.input={@tried = Reading.of(Hundredths.units(value))}
        />
        <p class="ends">
          <span>"0 {@unit}, shallower"</span><span>"deeper, {@ladder.end} {@unit}"</span>
        </p>
      </div>
      for bar in @ladder.bars key bar.chart {
        <Rung bar={bar} whole={@ladder} trial={@trial} issued={issued}/>
      }
    </div>
  </div>
}

view Rung(bar: Bar, whole: Ladder, trial: Report, issued: [Amendment]) {
  <div class="rung">
    <h4>"Chart {bar.chart.number}"</h4>
    <ActionBadge action={decisions.decide_for(bar.chart, trial, issued).action()}/>
    <div class="bar" aria-hidden="true">
      for band in bar.bands key band.action {
        <span class="band" data-action={band.action} style.left="{whole.share(band.from)}%"></span>
      }
      <span class="needle" style.left="{whole.share(trial.reading)}%"></span>
    </div>
    <p class="limits">{limits_text(bar, trial.unit.symbol)}</p>
  </div>
}

// As in "Urgent warning up to 10.34 m. Correction up to 20.15 m."
fn limits_text(bar: Bar, unit: Str) -> Text {
  notices = bar.bands.filter(band => band.action != Action.next_edition)
  if notices.is_empty() { return "No reading here would need a notice." }
  notices.map(band => "{band.action.label} up to {band.to} {unit}.").join(" ")
}
