import shading { vec2 }
import test_tabs { css, wait }
import ../visitor { drag, open_slowly }

with test_tabs

test "a drawing outlasts a stray click on Blank" {
  set_time_limit(2m)
  tab = open_slowly()
  tab.click("Blank")
  drag(tab, [vec2(50, 30), vec2(70, 30)])
  tab.click("Blank")
  wait(300ms)
  expect tab.has_text(css(".thickest b"), "µm")
}

test "whichever tool made it, work is only thrown away after a question" {
  set_time_limit(5m)
  tab = open_slowly()
  (label, place) = each(
    ("Move", vec2(10.5, 27)),
    ("Draw", vec2(110, 30)),
    ("Shield", vec2(110, 30)),
    ("Erase", vec2(72, 37)),
    ("Wire", vec2(72, 37)),
  )
  tab.click(label)
  drag(tab, [place])
  tab.click("Heart")
  expect tab.count(css("dialog")) == 1
  tab.click("Keep mine")
  wait(300ms)
  expect tab.attribute("Star", "aria-pressed") == "true"

  tab.reload()
  wait(300ms)
  tab.click("Heart")
  expect tab.browser_messages() == [] and tab.is_visible("Keep mine")
}

test "once the work has been given up, there's nothing to ask about" {
  set_time_limit(2m)
  tab = open_slowly()
  drag(tab, [vec2(10.5, 27)])
  tab.click("Blank")
  tab.click("Start over")
  wait(300ms)
  expect tab.texts(css(".thickest b")) == ["–"]

  tab.click("Move")
  drag(tab, [vec2(60, 30), vec2(70, 30)])
  tab.click("Heart")
  expect tab.attribute("Heart", "aria-pressed") == "true"
  tab.reload()
  expect tab.browser_messages() == []
}

test "the clock runs with the supply, faster with fast forward, and starts again with a strip" {
  set_time_limit(2m)
  tab = open_slowly()
  wait(2.5s)
  expect tab.texts(css("#clock")) == ["0:02"]
  tab.click("Supply")
  wait(2s)
  expect tab.texts(css("#clock")) == ["0:02"]

  tab.click("Strip the coat and try again")
  wait(210ms)
  expect tab.texts(css("#clock")) == ["0:00"]
  tab.click("Fast forward")
  tab.click("Supply")
  wait(1.6s)
  expect tab.texts(css("#clock")) == ["0:04"]
}
