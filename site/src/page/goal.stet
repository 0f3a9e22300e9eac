// The goal, and the best that the visitor has done with the silver that's in the tank.
import ../notebook/entry { Silver }
import ../notebook/notebook
import ../readings { goal_nanometers, goal_percent }
import ../verdict { rank_for }
import ./book

pub view Goal(nanometers: Int, silver: Silver) {
  live best = notebook.best_for(book.entries, silver)

  <section class="target">
    <h2>
      "Get {goal_nanometers / 1000} µm all over"
      <b>"{goal_percent(nanometers)}%"</b>
    </h2>
    <progress
      aria-label="Progress to the goal"
      max="{goal_nanometers}"
      value="{nanometers}"
    ></progress>
    <p id="best" class="muted">
      if @best is some(evenness) {
        "Your best is {evenness}% even: {rank_for(evenness)}."
      } else {
        "The more even it is by then, the better."
      }
    </p>
  </section>
}
