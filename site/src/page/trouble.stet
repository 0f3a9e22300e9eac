// What the page says and does while something can't be saved.
import router
import widgets/toasts
import ./bench
import ./book

live has_failed = bench.has_failed or book.has_failed

task guard_work {
  run while @has_failed

  // On a phone, the alert may be scrolled out of sight.
  toasts.show("That couldn't be saved.", kind: :warning)
  await router.ask_before_leaving("Leave, and lose what couldn't be saved?")
}

pub view SaveAlert() {
  if @has_failed {
    <p class="alert warning unsaved" role="alert">
      "The page couldn't save. It works on, but your latest changes will go when it's closed."
    </p>
  }
}
