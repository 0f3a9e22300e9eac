// The Undo button and its keys.
import shading { vec2 }
import test_tabs { BrowserTab, becomes_true, css, wait }
import ../jeweler { five_shields }
import ../rig/rig { Rig }
import ../visitor {
  drag, knobs_in, listed, lit_pendant, open_without_gpu, point_to, press_for_entry, reload,
  saved_in, set_up_carefully, shown_best, start_over, strip, undo, use_tool, verdict_of,
  wait_for_panel, write_down,
}

with test_tabs

fn press_keys(tab: BrowserTab, keys: Str) {
  tab.press(keys)
  wait_for_panel()
}

fn draw_shield(tab: BrowserTab, k: Int) {
  use_tool(tab, "Shield", [five_shields[k].0, five_shields[k].1])
}

fn saved_rig(tab: BrowserTab) -> Rig { saved_in(tab).setup.rig }

// The coat's weight, and its thinnest and thickest spots.
fn coat_in(tab: BrowserTab) -> List<Text> {
  [".ledger li.coat", ".thinnest b", ".thickest b"].flat_map(part => tab.texts(css(part)))
}

test "a slip of the eraser is undone, and the try ends as the Star's best, though hands-on" {
  set_time_limit(10m)
  tab = open_without_gpu()
  set_up_carefully(tab)
  star = saved_rig(tab)
  expect becomes_true(1m, () => tab.texts(css("#clock")) == ["0:40"])
  use_tool(tab, "Erase", [vec2(86, 32), vec2(97, 30)])
  expect saved_rig(tab).metal.cells().size == 704
  wait(2s)
  undo(tab)
  expect saved_rig(tab) == star and tab.texts(css("#clock")) == ["0:42"]
  expect tab.attribute("Erase", "aria-pressed") == "true"
  expect verdict_of(tab) == 38 and shown_best(tab) == 38
  expect listed(tab, "h3") == ["Star Best Hands-on"]
}

test "the keys bring back a wire and its coat, and leave the switches alone" {
  set_time_limit(3m)
  tab = open_without_gpu()
  wait(3s)
  tab.click("Supply")
  wait_for_panel()
  (coat, clock) = (coat_in(tab), tab.texts(css("#clock")))
  use_tool(tab, "Erase", [vec2(72.5, 14), vec2(72.5, 24)])
  expect saved_rig(tab).clips.is_empty() and coat_in(tab) != coat
  tab.click("Fast forward")
  for keys in ["z", "ctrl+shift+z"] { press_keys(tab, keys) }
  expect not tab.is_disabled("Undo")

  press_keys(tab, each("ctrl+z", "meta+z"))
  expect saved_rig(tab) == Rig(:star) and coat_in(tab) == coat and tab.texts(css("#clock")) == clock
  expect tab.is_checked("Fast forward") and not tab.is_checked("Supply")
}

test "a stir, a miss and a knob don't use it up, and the keys work from the knob" {
  set_time_limit(3m)
  tab = open_without_gpu()
  set_up_carefully(tab)
  before = saved_rig(tab)
  drag(tab, List.filled_by(21, k => vec2(104, 16).mix(vec2(110, 30), F32(k) / 20)))
  expect saved_rig(tab) != before
  drag(tab, [vec2(15, 20), vec2(15, 40)])
  use_tool(tab, "Erase", [vec2(20, 37)])
  tab.type("Voltage", "10")
  tab.press_in("Voltage", "ctrl+z")
  wait_for_panel()
  expect saved_rig(tab) == before and saved_in(tab).setup.knobs.tenths_of_a_volt == 10
  expect knobs_in(tab) == ["1.0 V", "100%"] and tab.is_disabled("Undo")
}

test "there's one step, which is saved, and a reload leaves nothing to undo" {
  set_time_limit(3m)
  tab = open_without_gpu()
  expect tab.is_disabled("Undo")
  for k in 0..2 { draw_shield(tab, k) }
  expect saved_rig(tab).plastic.cells().size > 22
  undo(tab)
  press_keys(tab, "ctrl+z")
  expect saved_rig(tab).plastic.cells().size == 22 and tab.is_disabled("Undo")

  // The focus was on the button when it was disabled, and the page still hears keys.
  tab.press("4")
  expect tab.attribute("Erase", "aria-pressed") == "true"

  if each(false, true) { use_tool(tab, "Move", [vec2(10.5, 27)]) }
  reload(tab)
  expect saved_rig(tab).plastic.cells().size == 22 and tab.is_disabled("Undo")
  tab.click("Heart")
  expect tab.is_visible("Keep mine")
}

test "undoing the only stroke leaves no silver, wire or coat, and nothing to ask about" {
  set_time_limit(3m)
  tab = open_without_gpu()
  start_over(tab, "Blank")
  drag(tab, [vec2(72, 37)])
  wait(3s)
  expect saved_rig(tab).clips.size == 1 and coat_in(tab)[0] != "Coat 0"
  undo(tab)
  expect saved_rig(tab) == Rig(:blank) and coat_in(tab) == ["Coat 0", "–", "–"]
  if each(false, true) { reload(tab) }
  tab.click("Heart")
  expect lit_pendant(tab) == "Heart"
}

test "a strip, a new pendant and an entry each leave nothing to undo, but Keep mine keeps it" {
  set_time_limit(4m)
  tab = open_without_gpu()
  write_down(tab)
  draw_shield(tab, 0)
  expect not tab.is_disabled("Undo")
  strip(tab)
  expect tab.is_disabled("Undo")

  draw_shield(tab, 1)
  start_over(tab, "Key")
  expect tab.is_disabled("Undo")

  draw_shield(tab, 0)
  press_for_entry(tab, "Star", "Set up")
  tab.click("Replace mine")
  wait_for_panel()
  expect lit_pendant(tab) == "Star" and tab.is_disabled("Undo")

  draw_shield(tab, 0)
  tab.click("Key")
  press_keys(tab, "ctrl+z")
  tab.click("Keep mine")
  expect saved_rig(tab).plastic.cells().size == 22
  undo(tab)
  expect saved_rig(tab) == Rig(:star)
}

test "during any gesture, the button is disabled and the keys neither undo nor save" {
  set_time_limit(3m)
  tab = open_without_gpu()
  draw_shield(tab, 0)
  shielded = saved_rig(tab)
  tool = each("Move", "Draw", "Wire")
  tab.click(tool)
  point_to(tab, vec2(110, 30))
  tab.pointer_down()
  press_keys(tab, "ctrl+z")
  expect tab.is_disabled("Undo") and saved_rig(tab) == shielded

  // The keys count as soon as it's lifted, before a frame has enabled the button.
  tab.pointer_up()
  press_keys(tab, "ctrl+z")
  expect saved_rig(tab) == if tool == "Draw" { shielded } else { Rig(:star) }
}

test "an undo in one tab takes back that tab's stroke, and is the tank that was saved last" {
  set_time_limit(3m)
  (first, second) = (open_without_gpu(), open_without_gpu())
  draw_shield(first, 0)
  use_tool(second, "Move", [vec2(10.5, 27)])
  undo(first)
  expect saved_rig(first) == Rig(:star) and not second.is_disabled("Undo")
}
