import shading { vec2 }
import test_tabs { BrowserTab, css, wait }
import ../visitor { drag, open_without_gpu, point_to }

with test_tabs

// Hangs a pendant, and tabs on to the tank.
fn at_the_tank(design: Str) -> BrowserTab {
  tab = open_without_gpu()
  tab.click(design)
  tab.focus("How it works")
  tab.press("tab")
  expect tab.is_focused(css("#tank"))
  tab
}

fn advises(tab: BrowserTab, words: Str) -> Bool {
  wait(1s)
  tab.has_text(css(".advice"), words)
}

test "a pendant can be drawn with the keyboard alone" {
  set_time_limit(2m)
  tab = at_the_tank("Blank")
  expect advises(tab, "Nothing is exposed")
  tab.press("space")
  wait(300ms)
  expect tab.has_text(css(".thickest b"), "µm")
}

fn stroke(tab: BrowserTab, keys: [Str]) {
  tab.key_down("space")
  for key in keys { tab.press(key) }
  tab.key_up("space")
}

test "each tool can be worked from the keyboard" {
  set_time_limit(2m)
  tab = at_the_tank("Blank")
  stroke(tab, ["shift+down"; 4])

  // The line is cut in two, and its lower half is wired and then masked.
  for key in ["4", "shift+up", "shift+up", "space"] { tab.press(key) }
  expect advises(tab, "has no wire")
  for key in ["5", "shift+down", "space"] { tab.press(key) }
  expect not advises(tab, "has no wire")
  for key in ["3", "right", "right", "space"] { tab.press(key) }
  expect advises(tab, "Plastic is hiding")
}

test "a bar can be moved from the keyboard" {
  set_time_limit(2m)
  tab = at_the_tank("Star")
  for key in ["shift+left"; 8].list() + ["left", "left"] + ["shift+down"; 4] { tab.press(key) }
  stroke(tab, ["shift+right"])
  wait(200ms)
  tab.click("Heart")
  expect tab.is_visible("Keep mine")
}

test "the keyboard's pen is lifted when the focus leaves, which wires the drawing" {
  set_time_limit(2m)
  tab = at_the_tank("Blank")
  tab.key_down("space")
  expect advises(tab, "has no wire")
  tab.focus("Voltage")
  wait(1s)
  expect tab.texts(css(".thinnest b")) != ["0.00 µm"]
}

test "a shield comes off the star without harm, by the keyboard or the pointer" {
  set_time_limit(4m)
  tab = at_the_tank("Star")
  tab.press("3")
  drag(tab, [vec2(60, 24), vec2(85, 24)])
  wait(10s)
  expect advises(tab, "Erase the plastic there")
  tab.press("p")
  tab.press("4")
  expect advises(tab, "The supply is off")
  expect tab.has_text(css(".hint"), "A stroke that reaches plastic first takes only plastic.")
  ledger = tab.texts(css(".ledger li"))

  if each(true, false) {
    point_to(tab, vec2(55, 24))
    stroke(tab, ["right"; 35])
  } else {
    drag(tab, [vec2(55, 24), vec2(90, 24)])
  }

  wait(300ms)
  expect tab.texts(css(".ledger li")) == ledger
  tab.press("p")
  expect advises(tab, "Part of the outline is getting almost nothing")
}
