// What the notebook marks "Hands-on", and what it doesn't.
import test_tabs { wait }
import ../visitor { listed, lit_pendant, open_slowly, tap_where_nothing_fits, write_down }

with test_tabs

test "taps that draw nothing aren't hands-on, and leave nothing to ask about" {
  set_time_limit(2m)
  tab = open_slowly()
  wait(2s)
  tap_where_nothing_fits(tab)
  write_down(tab)
  expect listed(tab, "h3") == ["Star"]
  tab.click("Heart")
  expect lit_pendant(tab) == "Heart"
}
