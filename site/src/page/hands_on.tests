// What the notebook marks "Hands-on", and what it doesn't.
import shading { vec2 }
import test_tabs { BrowserTab, becomes_true, css, wait }
import ../visitor {
  drag, listed, lit_pendant, lone_dot, open_without_gpu, point_to, reload, strip,
  tap_where_nothing_fits, use_tool, verdict_of, wait_for_panel, write_down,
}

with test_tabs

test "taps that draw nothing and drags that stir nothing aren't hands-on, or asked about" {
  set_time_limit(2m)
  tab = open_without_gpu()
  wait(2s)
  tap_where_nothing_fits(tab)
  use_tool(tab, "Move", [vec2(72, 37), vec2(73, 37)])
  drag(tab, [vec2(60, -8), vec2(70, -8)])
  write_down(tab)
  drag(tab, [vec2(100, 15), vec2(100, 25)])
  write_down(tab)
  expect listed(tab, "h3") == ["Star Hands-on", "Star"]
  tab.click("Heart")
  expect lit_pendant(tab) == "Heart"
}

test "a bar that's dragged away and home again can't be undone, but is hands-on and asked about" {
  set_time_limit(2m)
  tab = open_without_gpu()
  wait(2s)
  drag(tab, [vec2(10.5, 27), vec2(10.5, 20), vec2(10.5, 27)])
  expect tab.is_disabled("Undo")
  write_down(tab)
  expect listed(tab, "h3") == ["Star Hands-on"]
  tab.click("Heart")
  expect tab.is_visible("Keep mine")
}

test "resting the supply is hands-on once it's back on, but no other use of the switches is" {
  set_time_limit(5m)
  tab = lone_dot()
  expect becomes_true(4s, () => tab.texts(css("#clock")) == ["0:03"])
  tab.click("Supply")
  write_down(tab)
  wait(6s)
  tab.click("Supply")
  expect 65 <= verdict_of(tab) <= 69
  expect listed(tab, "h3") == ["Blank Best Hands-on", "Blank"]

  tab.click("Supply")
  strip(tab)
  tab.click("Supply")
  for _ in 0..2 {
    tab.click("Fast forward")
    wait_for_panel()
  }

  _ = verdict_of(tab)
  expect listed(tab, "h3") == ["Blank", "Blank Best Hands-on", "Blank"]
}

test "the supply's key counts as its switch does, though no step comes between off and on" {
  set_time_limit(2m)
  tab = open_without_gpu()
  wait(1s)
  for _ in 0..2 { tab.press("p") }
  write_down(tab)
  expect tab.is_checked("Supply") and listed(tab, "h3") == ["Star Hands-on"]
}

test "a rod that's held still leaves the lone dot with the entry that it gets alone" {
  set_time_limit(5m)
  tab = lone_dot()
  expect verdict_of(tab) == 50
  for at in [vec2(72, 44), vec2(72, 33)] {
    reload(tab)
    point_to(tab, at)
    tab.pointer_down()
    expect verdict_of(tab) == 50
    tab.pointer_up()
    wait_for_panel()
  }

  expect listed(tab, "h3") == ["Blank", "Blank", "Blank Best"]
  for part in [".range", ".figures"] { expect Set.of(listed(tab, part)).size == 1 }
}
