// The fields of each question.
import time
import ../rules/answers { Answers, Question }
import ../rules/depth { Unit }
import ../rules/report { Feature, Method, Ships }
import ../sea/tide_table
import ../words/phrases { short_metres }
import ./tide_curve { TideCurve }

// The field that takes the focus when the interview moves on.
pub const first_id: Literal = "first-field"

pub view Fields(question: Question, edit answers: Answers, now: Moment) {
  match question {
    :position => <Where answers={edit @answers}/>
    :moment => <When answers={edit @answers} now={now}/>
    :reading => <HowDeep answers={edit @answers}/>
    :tide => <HowHigh answers={edit @answers} moment={@answers.given_moment(now)}/>
    :reliability => <HowReliable answers={edit @answers}/>
    :traffic => <WhatShips answers={edit @answers}/>
  }
}

view Where(edit answers: Answers) {
  <p class="hint">"Click the spot on any chart, or type its minutes."</p>
  <div class="pair">
    <label>
      "Latitude"
      <span class="input">
        <span>"60°"</span>
        <input
          id={first_id}
          aria-label="Latitude"
          inputmode="decimal"
          autocomplete="off"
          value={edit @answers.north}
        />
        <span>"′N"</span>
      </span>
    </label>
    <label>
      "Longitude"
      <span class="input">
        <span>"021°"</span>
        <input
          aria-label="Longitude"
          inputmode="decimal"
          autocomplete="off"
          value={edit @answers.west}
        />
        <span>"′W"</span>
      </span>
    </label>
  </div>
}

view When(edit answers: Answers, now: Moment) {
  <p class="hint">"A chart that has been surveyed since then gives the reading less weight."</p>
  <div class="pair">
    <label>
      "Date"
      <input id={first_id} type="date" max="{time.date(now)}" value={edit @answers.day}/>
    </label>
    <label>"Time in UTC" <input type="time" value={edit @answers.time}/></label>
  </div>
}

view HowDeep(edit answers: Answers) {
  <p class="hint">"Give the least depth found, from the surface, before allowing for the tide."</p>
  <div class="pair">
    <label>
      "Reading"
      <input id={first_id} inputmode="decimal" autocomplete="off" value={edit @answers.reading}/>
    </label>
    <label>
      "Unit"
      <select value={edit @answers.unit}>
        for unit in Unit.all { <option value={unit.name}>{unit.name}</option> }
      </select>
    </label>
  </div>
  <label>
    "What's down there"
    <select value={edit @answers.feature}>
      for feature in Feature.all { <option value={feature.name}>{feature.label}</option> }
    </select>
  </label>
}

view HowHigh(edit answers: Answers, moment: Moment?) {
  <p class="hint">"Charts measure from chart datum, a level that the tide seldom falls below."</p>
  <label>
    "Height above chart datum"
    // A phone's decimal keypad has no minus sign, and a tide can be below the datum.
    <span class="input">
      <input
        id={first_id}
        aria-label="Height above chart datum"
        autocomplete="off"
        value={edit @answers.tide}
      />
      <span>"m"</span>
    </span>
  </label>
  if moment is some(measured) {
    predicted = tide_table.predicted(measured)
    <TideCurve moment={measured} given={@answers.given_tide()}/>
    <p class="hint">
      "No tide gauge? "
      <button type="button" class="link" on.click={@answers.tide = "{predicted}"}>
        "Use the tide table's {predicted} m"
      </button>
    </p>
  } else {
    <p class="hint">"Say when it was measured to see the tide table for that day."</p>
  }
}

view HowReliable(edit answers: Answers) {
  <p class="hint">"The office allows for the spot being shallower than it was measured."</p>
  <fieldset class="choices" aria-label="How it was measured">
    for i, method in Method.all key i {
      <Choice
        label={method.label}
        detail={method.detail}
        figure="allow {short_metres(method.doubt)}"
        is_first={i == 0}
        is_chosen={@answers.method == method}
        on.choose={@answers.method = method}
      />
    }
  </fieldset>
  <label>
    "Reported by (optional)"
    <input maxlength="60" autocomplete="off" value={edit @answers.reporter}/>
  </label>
}

view WhatShips(edit answers: Answers) {
  <p class="hint">"Choose the deepest that use this water."</p>
  <fieldset class="choices" aria-label="The deepest ships">
    for i, ships in Ships.all key i {
      <Choice
        label={ships.label}
        detail="Draught {short_metres(ships.draught)}, and {short_metres(ships.clearance)} to spare"
        figure="need {short_metres(ships.needed())}"
        is_first={i == 0}
        is_chosen={@answers.ships == ships}
        on.choose={@answers.ships = ships}
      />
    }
  </fieldset>
}

view Choice(label: Str, detail: Str, figure: Str, is_first: Bool, is_chosen: Bool, on.choose) {
  <label class="choice">
    <input
      type="radio"
      name="choice"
      id={if is_first { first_id }}
      aria-label={label}
      aria-description="{detail}; {figure}"
      checked={is_chosen}
      on.change={on.choose()}
    />
    <span>{label} <small>{detail}</small></span>
    <span class="figure">{figure}</span>
  </label>
}
