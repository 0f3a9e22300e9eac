// The goal, and the best that the visitor has done with the silver that's in the tank.
import widgets/toasts
import ../readings { goal_nanometers }
import ../rules/bath { Bath }
import ../verdict { Judge, rank_for }

var judge = Judge()
var best: Int? = none

pub fn consider(bath: Bath) {
  evenness = @judge.inspect(bath) else return
  toasts.show(
    "Covered all over, and {evenness}% even: {rank_for(evenness)}.",
    kind: :success,
    duration: 12s,
  )
}

pub fn show_best(bath: Bath) { @best = @judge.best_for(bath) }

pub view Goal(nanometers: Int) {
  <section class="target">
    <h2>
      "Get {goal_nanometers / 1000} µm all over"
      <b>"{nanometers * 100 / goal_nanometers}%"</b>
    </h2>
    <progress
      aria-label="Progress to the goal"
      max="{goal_nanometers}"
      value="{nanometers}"
    ></progress>
    <p id="best" class="muted">
      if @best is some(evenness) {
        "Your best is {evenness}% even: {rank_for(evenness)}."
      } else {
        "The more even it is by then, the better."
      }
    </p>
  </section>
}
