import test_tabs { BrowserTab, css, open_tab, wait }

with test_tabs

// Hangs a pendant, and tabs on to the tank.
fn at_the_tank(design: Str) -> BrowserTab {
  tab = open_tab("/")
  tab.set_frame_rate(15)
  tab.click(design)
  tab.focus("How it works")
  tab.press("tab")
  expect tab.is_focused(css("#tank"))
  tab
}

fn advises(tab: BrowserTab, words: Str) -> Bool {
  wait(1s)
  tab.has_text(css(".advice"), words)
}

test "a pendant can be drawn with the keyboard alone" {
  set_time_limit(2m)
  tab = at_the_tank("Blank")
  expect advises(tab, "Nothing is exposed")
  tab.press("space")
  expect not advises(tab, "Nothing is exposed")
}
