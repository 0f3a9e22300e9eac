import shading { vec2 }
import test_tabs { BrowserTab, css, wait }
import ../jeweler { five_shields }
import ../visitor {
  drag, knobs_in, listed, lit_pendant, open_without_gpu, press_for_entry, reload, saved_in,
  set_up_carefully, shown_best, start_over, strip, use_tool, verdict_of, wait_for_panel, write_down,
}

with test_tabs

test "an empty notebook says how to fill it, and the bath runs on behind it" {
  set_time_limit(2m)
  tab = open_without_gpu()
  tab.click("Notebook")
  wait(2.5s)
  expect tab.has_text(css("dialog"), "Cover a pendant all over, or press “Write it down”")
  expect tab.texts(css("#clock")) == ["0:02"]
}

test "what's written by hand has the whole outline's figures, and says if I stepped in" {
  set_time_limit(5m)
  tab = open_without_gpu(frames_a_second: 20)
  tab.click("Supply")
  use_tool(tab, "Shield", [vec2(60, 24), vec2(85, 24)])
  strip(tab)
  tab.click("Supply")
  wait(10.2s)
  tab.click("Supply")
  wait_for_panel()
  write_down(tab)
  (thinnest, thickest) = (tab.texts(css(".thinnest b"))[0], tab.texts(css(".thickest b"))[0])
  coat = tab.texts(css(".ledger li.coat"))[0].replace("Coat ", "")
  expect "0.05 µm" < thinnest < "0.15 µm" and shown_best(tab) is none
  expect listed(tab, ".facts")
    == ["Star 0% of the goal 0.00 µm to {thickest} 0:10 · {coat} mg · 2.0 V · 0% air"]

  tab.click("Supply")
  use_tool(tab, "Move", [vec2(10.5, 27), vec2(110, 27)])
  write_down(tab)
  strip(tab)
  drag(tab, [vec2(100, 50), vec2(100, 60)])
  write_down(tab)
  strip(tab)
  tab.type("Air", "50")
  tab.type("Air", "0")
  write_down(tab)
  strip(tab)
  write_down(tab)
  expect listed(tab, "h3") == ["Star", "Star Hands-on", "Star Hands-on", "Star Hands-on", "Star"]
}

test "the switch narrows the notebook to the silver in the tank, and Blank can't be written down" {
  set_time_limit(2m)
  tab = open_without_gpu()
  for design in ["Star", "Heart", "Star"] {
    start_over(tab, design)
    write_down(tab)
  }

  tab.click("Notebook")
  tab.click("Only the silver that's in the tank")
  expect tab.texts(css(".entry .pendant")) == ["Star", "Star"]
  tab.click("Close")
  start_over(tab, "Blank")
  expect tab.is_disabled("Write it down")

  drag(tab, [vec2(98, 16), vec2(110, 16)])
  expect tab.is_enabled("Write it down")
  tab.click("Notebook")
  expect tab.count(css(".entry")) == 0 and tab.has_text(css("dialog"), "No entry has just")
  tab.click("Only the silver that's in the tank")
  expect tab.texts(css(".entry .pendant")) == ["Star", "Heart", "Star"]
}

test "two tabs keep each other's entries, newest first, and their own pendants" {
  set_time_limit(3m)
  (first, second) = (open_without_gpu(), open_without_gpu())
  start_over(second, "Heart")
  write_down(first)
  write_down(second)
  first.type("Voltage", "30")
  write_down(first)
  expect (lit_pendant(first), lit_pendant(second)) == ("Star", "Heart")
  for tab in [first, second] {
    reload(tab)
    expect listed(tab, ".pendant") == ["Star", "Heart", "Star"]
    expect listed(tab, ".figures").map(text => text.contains("3.0 V")) == [true, false, false]
  }
}

test "two tabs that write in the same frame lose nothing" {
  set_time_limit(3m)
  (first, second) = (open_without_gpu(), open_without_gpu())
  start_over(second, "Heart")
  for _ in 0..2 {
    for tab in [first, second] { tab.click("Write it down") }
  }

  wait(300ms)
  reload(first)
  expect listed(first, ".pendant").sorted() == ["Heart", "Heart", "Star", "Star"]
  expect listed(second, ".pendant") == listed(first, ".pendant")
}

fn draw_five_shields(tab: BrowserTab) {
  for (from, to) in five_shields { use_tool(tab, "Shield", [from, to]) }
}

// Each of the numbers in one part of the top entry, where a clock has two.
fn numbers_on_top(tab: BrowserTab, part: Str) -> List<F64> {
  listed(tab, part)[0].replace(":", " ").split(' ').list().filter_map(word => word.to_float())
}

fn expect_careful_star_on_top(tab: BrowserTab) {
  [thinnest, thickest] = numbers_on_top(tab, ".range") else panic("no range")
  [minutes, seconds, milligrams, _] = numbers_on_top(tab, ".figures") else panic("no figures")
  expect 10 <= thinnest <= 10.01 and 25.6 <= thickest <= 26.2
  expect minutes == 1 and 6 <= seconds <= 8 and 147 <= milligrams <= 149
  expect listed(tab, ".outcome")[0] == "38% even: journeyman work"
  expect listed(tab, ".figures")[0].ends_with("0.7 V · 100% air")
}

test "the star's tries are written, marked, set up again and removed" {
  set_time_limit(30m)
  tab = open_without_gpu()
  set_up_carefully(tab)
  tab.click("Fast forward")
  expect verdict_of(tab) == 38
  wait(1s)
  expect listed(tab, "h3") == ["Star Best"]
  expect_careful_star_on_top(tab)
  tab.click("Dismiss")

  draw_five_shields(tab)
  strip(tab)
  expect verdict_of(tab) == 41 and listed(tab, "h3") == ["Star Best", "Star"]
  expect 13 <= numbers_on_top(tab, ".figures")[1] <= 15

  // Both switches stay as they are, and switching on at 0:00 isn't hands-on.
  tab.click("Supply")
  press_for_entry(tab, "38% even: journeyman work", "Set up")
  tab.click("Replace mine")
  wait(1s)
  expect tab.count(css("dialog")) == 0 and saved_in(tab).setup.rig.plastic.is_empty()
  expect tab.texts(css("#clock")) == ["0:00"] and tab.has_text(css(".ledger"), "Coat 0")
  expect not tab.is_checked("Supply") and tab.is_checked("Fast forward")
  expect tab.attribute("Shield", "aria-pressed") == "true"
  tab.click("Supply")
  expect verdict_of(tab) == 38 and shown_best(tab) == 41
  expect listed(tab, "h3") == ["Star", "Star Best", "Star"]
  expect_careful_star_on_top(tab)

  press_for_entry(tab, "41% even: journeyman work", "Remove")
  tab.click("Keep it")
  expect tab.count(css(".entry")) == 3 and shown_best(tab) == 41
  press_for_entry(tab, "41% even: journeyman work", "Remove")
  tab.click("Remove it")
  expect tab.texts(css(".entry h3")) == ["Star", "Star Best"] and shown_best(tab) == 38
  for _ in 0..2 {
    press_for_entry(tab, "Best", "Remove")
    tab.click("Remove it")
  }

  expect shown_best(tab) is none
  wait_for_panel()
  reload(tab)
  expect shown_best(tab) is none and listed(tab, "h3") == []
}

test "an entry is set up exactly, whatever is in its way, and then counts as unchanged" {
  set_time_limit(5m)
  tab = open_without_gpu()
  set_up_carefully(tab)
  draw_five_shields(tab)
  write_down(tab)
  written = saved_in(tab).setup
  expect written.rig.metal.cells().size == 748 and written.rig.plastic.cells().size == 100

  start_over(tab, "Blank")
  drag(tab, [vec2(98, 16), vec2(110, 16)])
  use_tool(tab, "Move", [vec2(25.5, 15), vec2(72, 37)])
  drag(tab, [vec2(72, 37)])
  tab.type("Voltage", "40")
  tab.type("Air", "0")
  wait(140ms)
  if each(false, true) { reload(tab) }
  mine = saved_in(tab)
  press_for_entry(tab, "Star", "Set up")
  tab.click("Keep mine")

  // The picture is still of the entry's rig, with its top shield, its upright bars and its wire.
  expect tab.attribute(css(".sketch .plastic"), "d")?.starts_with("M78 10v1h-11v-1z") == true
  expect tab.count(css(`.sketch rect[height="18"]`)) == 4 and tab.count(css(".sketch circle")) == 1
  wait(140ms)
  expect saved_in(tab) == mine and lit_pendant(tab) == "Blank"

  press_for_entry(tab, "Star", "Set up")
  tab.click("Replace mine")
  wait_for_panel()
  expect saved_in(tab).setup == written and knobs_in(tab) == ["0.7 V", "100%"]
  expect tab.value("Voltage") == "7" and tab.value("Air") == "100"
  expect lit_pendant(tab) == "Star" and tab.texts(css(".ledger b")) == ["2,760 mg"]
  tab.click("Heart")
  expect lit_pendant(tab) == "Heart"
}

test "an entry can be written, set up and removed from the keyboard" {
  set_time_limit(2m)
  tab = open_without_gpu()
  wait(140ms)
  tab.focus("Strip the coat and try again")
  for key in ["tab", "enter"] { tab.press(key) }
  start_over(tab, "Key")

  tab.press_in("Notebook", "enter")
  for key in ["tab", "tab", "enter"] { tab.press(key) }
  expect lit_pendant(tab) == "Star" and tab.is_focused("Notebook")
  for key in ["enter", "tab", "tab", "tab", "enter"] { tab.press(key) }
  tab.press_in("Remove it", "enter")
  expect tab.count(css(".entry")) == 0 and tab.is_focused(css(".entries"))
  tab.press("escape")
  expect tab.is_focused("Notebook")
}
