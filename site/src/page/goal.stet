// The goal, the verdict on reaching it, and the best that's been done with the silver in the tank.
import widgets/toasts
import ../notebook/entry { Silver }
import ../notebook/notebook
import ../readings { goal_nanometers, goal_percent }
import ../verdict { rank_for }
import ../world { World }
import ./book

pub view Goal(nanometers: Int, silver: Silver) {
  live best = notebook.best_for(book.entries, silver)

  <section class="target">
    <h2>
      "Get {goal_nanometers / 1000} µm all over"
      <b>"{goal_percent(nanometers)}%"</b>
    </h2>
    <progress
      aria-label="Progress to the goal"
      max="{goal_nanometers}"
      value="{nanometers}"
    ></progress>
    <p id="best" class="muted">
      if @best is some(evenness) {
        "Your best is {evenness}% even: {rank_for(evenness)}."
      } else {
        "The more even it is by then, the better."
      }
    </p>
  </section>
}

// Writes a verdict in the notebook, and tells the visitor.
pub fn announce(world: World, evenness: Int) {
  book.write(world, evenness)
  toasts.show(
    "Covered all over, and {evenness}% even: {rank_for(evenness)}.",
    kind: :success,
    duration: 12s,
  )
}
