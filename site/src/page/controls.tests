import shading { vec2 }
import test_tabs { BrowserTab, css, open_tab, wait }
import ../visitor { drag }

with test_tabs

fn open_slowly() -> BrowserTab {
  tab = open_tab("/")
  tab.set_frame_rate(15)
  tab
}

test "a drawing outlasts a stray click on Blank" {
  set_time_limit(2m)
  tab = open_slowly()
  tab.click("Blank")
  drag(tab, [vec2(50, 30), vec2(70, 30)])
  tab.click("Blank")
  wait(300ms)
  expect tab.has_text(css(".thickest b"), "µm")
}
