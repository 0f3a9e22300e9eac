import shading { Vec2, vec2 }
import test_tabs { BrowserTab, becomes_true, css, open_tab, wait }
import ../visitor { drag }

with test_tabs

const dot = vec2(72, 37)

fn open_slowly() -> BrowserTab {
  tab = open_tab("/")
  tab.set_frame_rate(15)
  tab
}

fn shown_best(tab: BrowserTab) -> Int? {
  text = tab.texts(css("#best"))[0]
  if text == "The more even it is by then, the better." { return none }
  text.strip_prefix("Your best is ")?.cut('%').0.to_int() else panic("no best in {text}")
}

fn use_tool(tab: BrowserTab, tool: Str, path: [Vec2]) {
  tab.click(tool)
  drag(tab, path)
}

// Goes back and forth over all that a ready-made pendant covers.
fn erase_pendant(tab: BrowserTab) {
  use_tool(tab, "Erase", List.filled_by(28, k => {
    vec2(if k % 4 is 0 | 3 { 45 } else { 100 }, 10 + 4 * F32(k / 2))
  }))

  expect tab.texts(css(".loupes b")) == ["–", "–"]
}

fn start_over(tab: BrowserTab, design: Str) {
  tab.click(design)
  if tab.is_visible("Start over") { tab.click("Start over") }
  wait(210ms)
}

fn strip(tab: BrowserTab) {
  tab.click("Strip the coat and try again")
  wait(210ms)
}

// Plates until there's a verdict, and returns its evenness.
fn verdict_of(tab: BrowserTab) -> Int {
  expect becomes_true(3m, () => tab.texts(css(".target b")) == ["100%"])
  evenness = tab.texts(css("#evenness"))[0].cut('%').0.to_int() else panic("no evenness")
  expect tab.has_text(css("body"), "Covered all over, and {evenness}% even")
  evenness
}

test "a dot that's plated in the star's place earns the star no best" {
  set_time_limit(4m)
  tab = open_slowly()
  erase_pendant(tab)
  use_tool(tab, "Draw", [dot])
  expect verdict_of(tab) == shown_best(tab)
  start_over(tab, "Star")
  expect shown_best(tab) is none
}
