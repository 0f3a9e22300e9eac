import shading { vec2 }
import test_tabs { BrowserTab, css, wait }
import ../rig/rig { Rig }
import ../visitor {
  drag, lit_pendant, open_without_gpu, point_to, saved_in, start_over, wait_for_panel, write_down,
}

with test_tabs

test "a drawing outlasts a stray click on Blank" {
  set_time_limit(2m)
  tab = open_without_gpu()
  tab.click("Blank")
  drag(tab, [vec2(50, 30), vec2(70, 30)])
  tab.click("Blank")
  wait(300ms)
  expect tab.has_text(css(".thickest b"), "µm")
}

test "whichever tool made it, work is only thrown away after a question" {
  set_time_limit(5m)
  tab = open_without_gpu()
  (label, place) = each(
    ("Move", vec2(10.5, 27)),
    ("Draw", vec2(110, 30)),
    ("Shield", vec2(110, 30)),
    ("Erase", vec2(72, 37)),
    ("Wire", vec2(72, 37)),
  )
  tab.click(label)
  drag(tab, [place])
  tab.click("Heart")
  expect tab.count(css("dialog")) == 1
  tab.click("Keep mine")
  wait(300ms)
  expect tab.attribute("Star", "aria-pressed") == "true"

  tab.reload()
  wait(300ms)
  tab.click("Heart")
  expect tab.browser_messages() == [] and tab.is_visible("Keep mine")
}

test "once the work has been given up, there's nothing to ask about" {
  set_time_limit(2m)
  tab = open_without_gpu()
  drag(tab, [vec2(10.5, 27)])
  tab.click("Blank")
  tab.click("Start over")
  wait(300ms)
  expect tab.texts(css(".thickest b")) == ["–"]

  tab.click("Move")
  drag(tab, [vec2(60, 30), vec2(70, 30)])
  tab.click("Heart")
  expect tab.attribute("Heart", "aria-pressed") == "true"
  tab.reload()
  expect tab.browser_messages() == []
}

// Draws a closed line on Blank, and keeps the button down.
fn begin_closed_line(tab: BrowserTab) {
  start_over(tab, "Blank")
  for k, at in [vec2(60, 20), vec2(90, 20), vec2(90, 50), vec2(60, 50), vec2(60, 21)] {
    point_to(tab, at)
    if k == 0 { tab.pointer_down() }
  }

  wait(140ms)
}

// With a line under way, picks Heart and answers from the keyboard.
fn pick_heart_while_drawing(answer: Str) -> BrowserTab {
  tab = open_without_gpu()
  begin_closed_line(tab)
  tab.press_in("Heart", "enter")
  tab.press_in(answer, "enter")
  wait_for_panel()
  tab
}

test "a line that's under way goes with the old pendant, and the next press works as usual" {
  set_time_limit(4m)
  tab = pick_heart_while_drawing("Start over")
  if each(none, some(vec2(40, 60)), some(vec2(140, 30))) is some(at) { point_to(tab, at) }
  tab.pointer_up()
  wait_for_panel()
  expect saved_in(tab).setup.rig.metal.cells().size == 998
  expect saved_in(tab).setup.rig == Rig(:heart) and tab.is_disabled("Undo")
  tab.click("Key")
  expect lit_pendant(tab) == "Key"

  wait_for_panel()
  drag(tab, [vec2(10.5, 27)])
  expect not saved_in(tab).setup.rig.bars[1].is_upright and tab.is_enabled("Undo")
}

test "a line that's under way outlasts Keep mine, and is filled in when it's lifted" {
  set_time_limit(2m)
  tab = pick_heart_while_drawing("Keep mine")
  tab.pointer_up()
  wait_for_panel()
  expect lit_pendant(tab) == "Blank" and tab.is_enabled("Undo")
  expect saved_in(tab).setup.rig.metal.cells().size > 30 * 30
}

test "a line that's under way goes when an entry is set up, which then counts as unchanged" {
  set_time_limit(2m)
  tab = open_without_gpu()
  write_down(tab)
  begin_closed_line(tab)
  for button in ["Notebook", "Set up", "Replace mine"] { tab.press_in(button, "enter") }
  wait_for_panel()
  point_to(tab, vec2(61, 22))
  tab.pointer_up()
  wait_for_panel()
  expect saved_in(tab).setup.rig.metal.cells().size == 748
  expect saved_in(tab).setup.rig == Rig(:star) and tab.is_disabled("Undo")
  tab.click("Key")
  expect lit_pendant(tab) == "Key"
}

test "the clock runs with the supply, faster with fast forward, and starts again with a strip" {
  set_time_limit(2m)
  tab = open_without_gpu()
  wait(2.5s)
  expect tab.texts(css("#clock")) == ["0:02"]
  tab.click("Supply")
  wait(2s)
  expect tab.texts(css("#clock")) == ["0:02"]

  tab.click("Strip the coat and try again")
  wait_for_panel()
  expect tab.texts(css("#clock")) == ["0:00"]
  tab.click("Fast forward")
  tab.click("Supply")
  wait(1.6s)
  expect tab.texts(css("#clock")) == ["0:04"]
}
