// The instruments beside the tank.
import ../readings { Advice, Limits, Sample, goal_nanometers, microns }
import ../rules/gauge { Spot, Survey, Tally }
import ./stage { LoupeCanvas }

pub view Loupes(survey: Survey?) {
  <div class="loupes">
    <Loupe title="Thinnest" spot={survey?.thinnest} end={:thinnest}/>
    <Loupe title="Thickest" spot={survey?.thickest} end={:thickest}/>
  </div>
}

view Loupe(title: Str, spot: Spot?, end: stage.End) {
  <figure class={end.class}>
    <LoupeCanvas end={end} label="{title} spot, magnified"/>
    <figcaption>
      {title}
      <b class="number">
        if spot is some(found) { {microns(found.nanometers)} } else { "–" }
      </b>
    </figcaption>
  </figure>
}

const chart_width = 320.0
const chart_height = 72.0

// The outline, cut at its top and laid out flat.
pub view Profile(samples: List<Sample>, evenness: Int?) {
  live depths = samples.map(sample => F64(sample.nanometers))
  live rates = samples.map(sample => sample.rate)
  live ceiling = max(@depths.max() else 0.0, goal_nanometers * 1.25)

  <section class="profile">
    <h2>
      "Round the outline"
      <b id="evenness" data-tip="The thinnest spot, as a share of the thickest">
        if evenness is some(percent) { "{percent}% even" } else { "no coat yet" }
      </b>
    </h2>
    <svg
      viewBox="0 0 {chart_width} {chart_height}"
      preserveAspectRatio="none"
      role="img"
      aria-label="The coat's thickness round the outline"
    >
      <polygon
        class="coat"
        points="0,{chart_height} {chart_line(@depths, @ceiling)} {chart_width},{chart_height}"
      />
      <polyline class="goal" points={chart_line([goal_nanometers, goal_nanometers], @ceiling)}/>
      <polyline class="arriving" points={chart_line(@rates, max(@rates.max() else 0.0, 50))}/>
    </svg>
    <ul class="key">
      <li class="coat">"Coat"</li>
      <li class="arriving">"Arriving now"</li>
      <li class="goal">"Goal, {goal_nanometers / 1000} µm"</li>
    </ul>
  </section>
}

// The points of a line across the chart, on which `ceiling` is just under the top.
fn chart_line(values: [F64], ceiling: F64) -> Text {
  spacing = chart_width / F64(max(values.size - 1, 1))
  points = List.filled_by(values.size, k => {
    y = chart_height - values[k] / ceiling * (chart_height - 2)
    "{(F64(k) * spacing).to_fixed(1)},{y.to_fixed(1)}"
  })

  points.join(" ")
}

expect chart_line([0, 5, 10], 10) == "0.0,72.0 160.0,37.0 320.0,2.0"

// New advice has to hold for a moment before it's shown, so that the line doesn't flicker. But
// an obstacle is dropped as soon as it's gone, and the words follow the knobs at once.
pub view AdviceLine(advice: Advice, limits: Limits) {
  var shown: Advice? = none

  task settle {
    restart on advice

    if @shown?.is_obstacle() != true { await sleep(600ms) }
    @shown = advice
  }

  <p class="advice">{@shown?.words(limits) else ""}</p>
}

pub view Ledger(tally: Tally) {
  <section class="ledger">
    <h2>"All the copper" <b>"{(tally.bars + tally.solution + tally.coat).with_commas()} mg"</b></h2>
    <div class="shares">
      <span class="bars" style.flex-grow="{tally.bars}"></span>
      <span class="solution" style.flex-grow="{tally.solution}"></span>
      <span class="coat" style.flex-grow="{tally.coat}"></span>
    </div>
    <ul class="key">
      <li class="bars">"Bars {tally.bars.with_commas()}"</li>
      <li class="solution">"Bath {tally.solution.with_commas()}"</li>
      <li class="coat">"Coat {tally.coat.with_commas()}"</li>
    </ul>
  </section>
}
