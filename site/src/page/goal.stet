// The goal, and the best that the visitor has done with each pendant.
import widgets/toasts
import ../readings { goal_nanometers }
import ../rig/designs { Design }
import ../rules/bath { Bath }
import ../verdict { Judge, rank_for }
import ./controls

var judge = Judge()
var best = Map<Design, Int>()

pub fn consider(bath: Bath) {
  evenness = @judge.inspect(bath) else return
  toasts.show(
    "Covered all over, and {evenness}% even: {rank_for(evenness)}.",
    kind: :success,
    duration: 12s,
  )
  @best[controls.design] = max(@best.get(controls.design) else 0, evenness)
}

pub view Goal(nanometers: Int) {
  <section class="target">
    <h2>
      "Get {goal_nanometers / 1000} µm on the thinnest spot"
      <b>"{nanometers * 100 / goal_nanometers}%"</b>
    </h2>
    <progress
      aria-label="Progress to the goal"
      max="{goal_nanometers}"
      value="{nanometers}"
    ></progress>
    <p id="best" class="muted">
      if @best.get(controls.design) is some(evenness) {
        "Your best is {evenness}% even: {rank_for(evenness)}."
      } else {
        "The more even it is by then, the better."
      }
    </p>
  </section>
}
