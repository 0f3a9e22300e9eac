// Which gestures get a verdict, and which don't.
import math { pi }
import shading { direction, vec2 }
import test_tabs { BrowserTab, becomes_true, css, wait }
import ../visitor {
  drag, is_covered, listed, lone_dot, open_without_gpu, press_for_entry, set_up_carefully,
  shown_best, start_over, strip, undo, use_tool, verdict_of, wait_for_panel,
}

with test_tabs

fn is_announced(tab: BrowserTab) -> Bool { tab.has_text(css("body"), "Covered all over") }

// Takes the outline from short back to covered, which mustn't be announced.
fn expect_no_verdict(tab: BrowserTab, gesture: fn()) {
  wait_for_panel()
  expect not is_covered(tab)
  gesture()
  wait_for_panel()
  expect is_covered(tab) and not is_announced(tab)
}

test "neither an undo nor the eraser gets the finished Star another verdict, but a strip does" {
  set_time_limit(15m)
  tab = open_without_gpu()
  set_up_carefully(tab)
  tab.click("Fast forward")
  expect verdict_of(tab) == 38 and is_announced(tab)
  tab.click("Dismiss")
  wait(3.4s)

  use_tool(tab, "Erase", [vec2(86, 32), vec2(97, 30)])
  expect_no_verdict(tab, () => undo(tab))
  use_tool(tab, "Draw", [vec2(15, 37)])
  expect_no_verdict(tab, () => use_tool(tab, "Erase", [vec2(15, 37)]))
  expect listed(tab, "h3") == ["Star Best"]

  strip(tab)
  expect verdict_of(tab) == 38 and listed(tab, "h3") == ["Star", "Star Best"]
}

test "a bar that's moved into a sealed hole and out gets the ring no more verdicts" {
  set_time_limit(10m)
  tab = open_without_gpu()
  start_over(tab, "Blank")
  set_up_carefully(tab)
  for half in [F32(0), 1] {
    arc = List.filled_by(17, k => vec2(72, 37) + direction((half + F32(k) / 16) * pi) * 15)
    use_tool(tab, "Draw", arc)
  }

  strip(tab)
  tab.click("Fast forward")
  expect 80 <= verdict_of(tab) <= 82
  tab.click("Dismiss")
  for _ in 0..3 {
    use_tool(tab, "Move", [vec2(104, 16), vec2(72, 37)])
    expect_no_verdict(tab, () => drag(tab, [vec2(72, 37), vec2(104, 16)]))
  }

  expect listed(tab, "h3") == ["Blank Best"]
}

test "erasing a loose dot gets the Star its first verdict" {
  set_time_limit(10m)
  tab = open_without_gpu()
  set_up_carefully(tab)
  use_tool(tab, "Draw", [vec2(15, 37)])
  strip(tab)
  tab.click("Fast forward")
  expect becomes_true(1m, () => tab.texts(css("#clock")) == ["1:20"])
  expect not is_announced(tab) and listed(tab, "h3") == []
  use_tool(tab, "Erase", [vec2(15, 37)])
  expect 37 <= verdict_of(tab) <= 39 and listed(tab, "h3") == ["Star Best Hands-on"]
}

test "removing a dot's entry gets it no verdict from an undo, but plating it afresh gets one" {
  set_time_limit(5m)
  tab = open_without_gpu()
  start_over(tab, "Blank")
  drag(tab, [vec2(72, 37)])
  _ = verdict_of(tab)
  tab.click("Dismiss")
  undo(tab)
  drag(tab, [vec2(72, 37)])
  _ = verdict_of(tab)
  tab.click("Dismiss")
  expect listed(tab, ".pendant") == ["Blank", "Blank"]

  for _ in 0..2 {
    press_for_entry(tab, "Best", "Remove")
    tab.click("Remove it")
  }

  tab.click("Close")
  drag(tab, [vec2(110, 37)])
  expect_no_verdict(tab, () => undo(tab))
  expect listed(tab, ".pendant") == []
}

test "an undo gets the lone dot no second verdict, though another shape has had one in between" {
  set_time_limit(5m)
  tab = lone_dot()
  expect verdict_of(tab) == 50
  tab.click("Dismiss")
  use_tool(tab, "Draw", [vec2(90, 37)])
  use_tool(tab, "Wire", [vec2(90, 37)])
  expect 21 <= verdict_of(tab) <= 23
  tab.click("Dismiss")

  use_tool(tab, "Erase", [vec2(90, 37)])
  use_tool(tab, "Draw", [vec2(110, 37)])
  wait_for_panel()
  expect tab.texts(css(".target b")) == ["0%"]
  expect_no_verdict(tab, () => undo(tab))
  expect listed(tab, ".pendant") == ["Blank", "Blank"] and shown_best(tab) == 50
}
