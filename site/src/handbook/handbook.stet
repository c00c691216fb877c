// The office's policy and its list of charts, for anyone who wants to check a decision.
import fields
import extra/data_table
import ../results/action_marks { ActionBadge }
import ../rules/charts { Chart }
import ../rules/decisions { Decision }
import ../rules/policy { Rule }
import ../words/phrases { listed, short_metres }

table condition(rule: Rule) -> Text {
  :unmarked_wreck     => "Ships could touch a wreck or an obstruction, and the chart already shows that little water, or less. It's the largest-scale chart there, it doesn't draw land there, it wasn't surveyed in a later year than the reading, and the new depth is less than any contour on the deep side of the spot. No Notice has yet marked that wreck or obstruction on it, within 100 m and no deeper."
  :already_shown      => "The chart already shows that little water, or less, or it draws land there."
  :danger_resurveyed  => "Ships could touch, but the chart was surveyed in a later year than the reading."
  :danger_on_overview => "Ships could touch, but the chart is at 1:{charts.overview_scale.with_commas()} or smaller, and a larger-scale one covers the spot."
  :danger             => "Ships could touch."
  :resurveyed         => "The chart was surveyed in a later year than the reading."
  :deep_water         => "The new depth is {short_metres(policy.deep_water)} or more."
  :significant        => "It's shallower than charted by at least 0.5 m where the chart shows up to 10 m, by 1 m where it shows up to 30 m, or by 2 m beyond that."
  :slight             => "Anything else."
}

pub view Handbook(decided: [Decision]) {
  <div class="handbook">
    <section class="part">
      <h2>"The sample policy"</h2>
      <p>
        "For each chart, the first rule that applies decides. Ships could touch if the new depth, less the allowance for doubt, is under their draught and clearance."
      </p>
      <ol class="panel rules">
        for rule in Rule.all { <RuleRow rule={rule} decided={decided}/> }
      </ol>
    </section>
    <section class="part">
      <h2>"The charts"</h2>
      <p>
        "A chart's depth at a spot is its nearest sounding, kept between the contours on either side of the spot. "
        "If a Notice has put a shallower figure within 100 m, it's the least of those. "
        "But a waiting Notice with no radio warning has told nobody, so it never stops a chart from getting a warning."
      </p>
      <div class="panel"><Catalogue/></div>
      <h3>"Depths are rounded toward the shallower value"</h3>
      <p>
        "So 7.49 m is printed as 7.4 m, and a rock that dries 1.21 m as drying 1.3 m. Tenths give way to half metres at 21 m and to whole metres at 31 m, and feet to whole fathoms at 11 fathoms. Decisions use the depth before it's rounded."
      </p>
    </section>
  </div>
}

view RuleRow(rule: Rule, decided: [Decision]) {
  live numbers = decided.filter(it => it.rule == rule).map(it => "{it.chart.number}")

  <li class.applied={not @numbers.is_empty()} data-action={rule.action}>
    <b>"{rule.number()}"</b>
    <span>
      {condition(rule)}
      if not @numbers.is_empty() { <small>"This decided {listed(@numbers)}."</small> }
    </span>
    <ActionBadge action={rule.action}/>
  </li>
}

pub data Listing { number: Int, title: Text, scale: Int, depths: Text, surveyed: Int }
pub Listing is fields.Fields

const listings: List<Listing> = Chart.all.map(chart => Listing {
  number: chart.number,
  title: chart.title,
  scale: chart.scale,
  depths: chart.style.label,
  surveyed: chart.survey_year,
})

view Catalogue() {
  live columns = [
    data_table.column("number", "No."),
    data_table.column("title", "Title"),
    data_table.column("scale", "Scale", numeric: true),
    data_table.column("depths", "Depths"),
    data_table.column("surveyed", "Surveyed"),
  ]
  live table = data_table.table(listings, listing => "{listing.number}", @columns)

  <data_table.Table table={@table} label="The office's charts" cards={false}>
    view cell(listing, field) {
      match field {
        "number" => "{listing.number}"
        "scale" => "1:{listing.scale.with_commas()}"
        "surveyed" => "{listing.surveyed}"
        else => "{@table.cell_text(listing, field)}"
      }
    }
  </data_table.Table>
}
