import shading { vec2 }
import test_tabs { css, wait }
import ../visitor {
  drag, listed, lit_pendant, open_slowly, reload, shown_best, start_over, strip, use_tool,
  write_down,
}

with test_tabs

test "an empty notebook says how to fill it, and the bath runs on behind it" {
  set_time_limit(2m)
  tab = open_slowly()
  tab.click("Notebook")
  wait(2.5s)
  expect tab.has_text(css("dialog"), "Cover a pendant all over, or press “Write it down”")
  expect tab.texts(css("#clock")) == ["0:02"]
}

test "what's written by hand has the whole outline's figures, and says if I stepped in" {
  set_time_limit(5m)
  tab = open_slowly()

  // At any slower rate, the bath falls a little behind the page's time.
  tab.set_frame_rate(20)
  tab.click("Supply")
  use_tool(tab, "Shield", [vec2(60, 24), vec2(85, 24)])
  strip(tab)
  tab.click("Supply")
  wait(10.2s)
  tab.click("Supply")
  wait(210ms)
  write_down(tab)
  (thinnest, thickest) = (tab.texts(css(".thinnest b"))[0], tab.texts(css(".thickest b"))[0])
  coat = tab.texts(css(".ledger li.coat"))[0].replace("Coat ", "")
  expect "0.05 µm" < thinnest < "0.15 µm" and shown_best(tab) is none
  expect listed(tab, ".facts")
    == ["Star 0% of the goal 0.00 µm to {thickest} 0:10 · {coat} mg · 2.0 V · 0% air"]

  tab.click("Supply")
  use_tool(tab, "Move", [vec2(10.5, 27), vec2(110, 27)])
  write_down(tab)
  strip(tab)
  drag(tab, [vec2(100, 50), vec2(100, 60)])
  write_down(tab)
  strip(tab)
  tab.type("Air", "50")
  tab.type("Air", "0")
  write_down(tab)
  strip(tab)
  write_down(tab)
  expect listed(tab, "h3") == ["Star", "Star Hands-on", "Star Hands-on", "Star Hands-on", "Star"]
}

test "the switch narrows the notebook to the silver in the tank, and Blank can't be written down" {
  set_time_limit(2m)
  tab = open_slowly()
  for design in ["Star", "Heart", "Star"] {
    start_over(tab, design)
    write_down(tab)
  }

  tab.click("Notebook")
  tab.click("Only the silver that's in the tank")
  expect tab.texts(css(".entry .pendant")) == ["Star", "Star"]
  tab.click("Close")
  start_over(tab, "Blank")
  expect tab.is_disabled("Write it down")

  drag(tab, [vec2(98, 16), vec2(110, 16)])
  expect tab.is_enabled("Write it down")
  tab.click("Notebook")
  expect tab.count(css(".entry")) == 0 and tab.has_text(css("dialog"), "No entry has just")
  tab.click("Only the silver that's in the tank")
  expect tab.texts(css(".entry .pendant")) == ["Star", "Heart", "Star"]
}

test "two tabs keep each other's entries, newest first, and their own pendants" {
  set_time_limit(3m)
  (first, second) = (open_slowly(), open_slowly())
  start_over(second, "Heart")
  write_down(first)
  write_down(second)
  first.type("Voltage", "30")
  write_down(first)
  expect (lit_pendant(first), lit_pendant(second)) == ("Star", "Heart")
  for tab in [first, second] {
    reload(tab)
    expect listed(tab, ".pendant") == ["Star", "Heart", "Star"]
    expect listed(tab, ".figures").map(text => text.contains("3.0 V")) == [true, false, false]
  }
}

test "two tabs that write in the same frame lose nothing" {
  set_time_limit(3m)
  (first, second) = (open_slowly(), open_slowly())
  start_over(second, "Heart")
  for _ in 0..2 {
    for tab in [first, second] { tab.click("Write it down") }
  }

  wait(300ms)
  reload(first)
  expect listed(first, ".pendant").sorted() == ["Heart", "Heart", "Star", "Star"]
  expect listed(second, ".pendant") == listed(first, ".pendant")
}
