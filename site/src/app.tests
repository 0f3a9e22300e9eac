import shading { vec2 }
import test_tabs { BrowserTab, css }
import ./picture/coat
import ./rig/designs { middle }
import ./visitor {
  color_in_loupe, color_of, count_down, drag, is_blue, is_copper, is_mint, is_pink, is_plastic,
  is_silver, is_white, open_bath, pixel_of, point_to, watch,
}

with test_tabs

test "the first screen has a silver star in a blue bath, opposite copper bars" {
  set_time_limit(8m)
  tab = open_bath()
  expect is_silver(color_of(tab, middle + vec2(-14, -4)))
  expect is_blue(color_of(tab, middle + vec2(0, 18)))
  expect is_copper(color_of(tab, vec2(10.5, 27))) and is_copper(color_of(tab, vec2(30.5, 58)))
  expect color_of(tab, vec2(-3, 30)).b < 70
}

test "the near tip grows a coat and pales the solution, while the far hollow stays bare" {
  set_time_limit(8m)
  tab = open_bath()
  (off_the_tip, in_the_hollow) = (middle + vec2(-23.2, -6.3), middle + vec2(10.2, 4))
  under_the_arm = middle + vec2(-10.5, 3.8)
  fresh = color_of(tab, under_the_arm)
  expect is_blue(color_of(tab, off_the_tip))

  watch(tab, 6s)
  expect is_copper(color_of(tab, off_the_tip)) and is_blue(color_of(tab, in_the_hollow))
  expect Int(color_of(tab, under_the_arm).g) > Int(fresh.g) + 25
}

test "ions stream across the gap, but not behind the pendant" {
  set_time_limit(8m)
  tab = open_bath()
  expect count_down(tab, vec2(38, 45), 20, color => color.r > 110) >= 2
  expect count_down(tab, vec2(114, 45), 20, color => color.r > 110) == 0
}

// How many faint lines one row crosses, between the bars and the star. The solution has almost no
// red, and an ion has far more than a line.
fn lines_across(tab: BrowserTab, y: F32) -> Int {
  ((from, row), (to, _)) = (pixel_of(tab, vec2(33, y)), pixel_of(tab, vec2(46, y)))
  reds = List.filled_by(
    (to - from).to_int_clamped(0, 999),
    k => tab.color_at(css("#tank"), from + F64(k), row).r,
  )
  List
    .filled_by(reds.size - 2, k => (reds[k], reds[k + 1], reds[k + 2]))
    .count(((left, red, right)) => 28 < red < 60 and left < red and red >= right)
}

test "lines of equal voltage run down between the bars and the pendant, while the supply is on" {
  set_time_limit(8m)
  tab = open_bath()
  rows = [F32(26), 30, 34]
  watch(tab, 620ms)
  expect rows.all(y => lines_across(tab, y) >= 5)
  tab.click("Supply")
  watch(tab, 70ms)
  expect rows.all(y => lines_across(tab, y) == 0)
}

test "a bar that's dragged is drawn where it was put, on a red wire" {
  set_time_limit(8m)
  tab = open_bath()
  drag(tab, [vec2(10.5, 27), vec2(110.5, 50)])
  expect is_copper(color_of(tab, vec2(110.5, 56))) and is_blue(color_of(tab, vec2(10.5, 27)))
  wire = color_of(tab, vec2(110.5, 20))
  expect wire.r > wire.b
}

test "a pendant can be drawn, shielded and erased" {
  set_time_limit(8m)
  tab = open_bath()
  tab.click("Blank")
  drag(tab, [vec2(70, 20), vec2(95, 20), vec2(95, 45), vec2(70, 21)])
  expect is_silver(color_of(tab, vec2(87, 28))) and is_blue(color_of(tab, vec2(78, 40)))

  tab.press("3")
  drag(tab, [vec2(105, 20), vec2(105, 40)])
  expect is_plastic(color_of(tab, vec2(105, 30)))

  tab.click("Erase")
  drag(tab, [vec2(85, 28), vec2(112, 30)])
  expect is_blue(color_of(tab, vec2(105, 29.5))) and is_blue(color_of(tab, vec2(88, 28)))
}

test "the eraser's ring is drawn in the plastic's color over a shield, and white over silver" {
  set_time_limit(8m)
  tab = open_bath()
  tab.click("Supply")
  tab.click("Shield")
  drag(tab, [vec2(60, 24), vec2(85, 24)])
  tab.click("Erase")
  point_to(tab, vec2(67, 24))
  watch(tab, 70ms)
  expect count_down(tab, vec2(67, 20.9), 1, is_plastic) >= 1
  expect count_down(tab, vec2(67, 20.9), 1, is_white) == 0

  point_to(tab, vec2(72.5, 24))
  watch(tab, 70ms)
  expect count_down(tab, vec2(72.5, 20.9), 1, is_plastic) == 0
  expect count_down(tab, vec2(72.5, 20.9), 1, is_white) >= 1
}

test "a tip that's erased and then undone is drawn again, with its coat" {
  set_time_limit(8m)
  tab = open_bath()
  (in_the_arm, off_the_tip) = (middle + vec2(-14, -4), middle + vec2(-23.2, -6.3))
  watch(tab, 6s)
  tab.click("Supply")
  tab.click("Erase")
  drag(tab, [middle + vec2(-12, -4), middle + vec2(-24, -6)])
  expect is_blue(color_of(tab, in_the_arm)) and is_blue(color_of(tab, off_the_tip))
  tab.click("Undo")
  watch(tab, 70ms)
  expect is_silver(color_of(tab, in_the_arm)) and is_copper(color_of(tab, off_the_tip))
}

test "a speck that the eraser leaves can be seen, since it holds the goal at zero" {
  set_time_limit(8m)
  tab = open_bath()
  tab.click("Blank")
  tab.click("Supply")
  drag(tab, [vec2(60.5, 32.5)])
  tab.click("Erase")
  drag(tab, [vec2(59.5, 31.5)])
  tab.click("Move")
  tab.click("Supply")
  watch(tab, 1s)
  expect tab.has_text(css(".advice"), "Some of the silver has no wire")
  expect is_silver(color_of(tab, vec2(61.5, 33.5))) and is_blue(color_of(tab, vec2(59.5, 31.5)))
}

test "a hair's gap between two strokes can be seen, since it leaves one of them loose" {
  set_time_limit(8m)
  tab = open_bath()
  tab.click("Blank")
  drag(tab, [vec2(50, 25.75), vec2(70, 25.75)])
  drag(tab, [vec2(50, 29.25), vec2(70, 29.25)])
  watch(tab, 1s)
  expect tab.has_text(css(".advice"), "Some of the silver has no wire")
  expect count_down(tab, vec2(60, 26.5), 2, is_blue) >= 2
}

test "air sends bubbles up from the pipe" {
  set_time_limit(8m)
  tab = open_bath()
  tab.click("Blank")
  expect count_down(tab, vec2(103, 55), 13, color => color.r > 70) == 0
  tab.type("Air", "100")
  watch(tab, 2s)
  expect count_down(tab, vec2(103, 55), 13, color => color.r > 70) >= 2
}

test "rings and loupes pick out the far hollow as thinnest, and a near tip as thickest" {
  set_time_limit(8m)
  tab = open_bath()
  watch(tab, 4s)
  expect count_down(tab, middle + vec2(9.6, 0.5), 7, is_mint) >= 2
  expect count_down(tab, middle + vec2(-22, -9), 7, is_pink) >= 2

  // The hollow opens to the right, and the tip points to the left.
  expect is_silver(color_in_loupe(tab, "thinnest", vec2(-0.7, 0)))
    and is_blue(color_in_loupe(tab, "thinnest", vec2(0.7, 0.1)))
  expect [F32(-0.1), 0, 0.1].any(y => is_copper(color_in_loupe(tab, "thickest", vec2(0, y))))
}

test "the coat outlasts the loss of the GPU" {
  set_time_limit(8m)
  tab = open_bath()
  watch(tab, 3s)
  tab.click("Supply")
  tab.lose_gpu(missing_for: 1s)
  watch(tab, 2.5s)
  expect is_copper(color_of(tab, middle + vec2(-23.2, -6.3)))
}

test "a fierce voltage grows lumps, which stand out past the smooth coat" {
  set_time_limit(8m)
  tab = open_bath()
  tab.type("Voltage", "40")
  tab.click("Fast forward")
  watch(tab, 3s)
  microns = tab.texts(css(".thickest b"))[0].cut(' ').0.to_float() else panic("no figure")
  past_the_coat = middle + vec2(-22.8 - coat.depth_of(F32(microns)) - 0.5, -9)
  expect count_down(tab, past_the_coat, 6, color => color.r > color.b and color.g < 140) >= 8
}

test "the stirring rod shows while it's held" {
  set_time_limit(8m)
  tab = open_bath()
  (x, y) = pixel_of(tab, vec2(110, 40))
  tab.point_at(css("#tank"), x, y)
  tab.pointer_down()
  watch(tab, 70ms)
  expect color_of(tab, vec2(109.8, 20)).r > 100
  tab.pointer_up()
  watch(tab, 70ms)
  expect is_blue(color_of(tab, vec2(109.8, 20)))
}

test "the page fits a phone" {
  tab = visitor.open_without_gpu(frames_a_second: 60)
  tab.resize(360, 740)
  test_tabs.wait(100ms)
  expect not tab.overflows_horizontally(css("html")) and tab.bounding_box(css("#tank")).height > 240
}

test "Undo is beside the tools at any width, and no tool's hint moves the tank" {
  set_time_limit(2m)
  tab = visitor.open_without_gpu()
  for width in [360, 390, 521, 821, 901, 1100] {
    tab.resize(width, 800)
    test_tabs.wait(100ms)
    (tools, undo) = (tab.bounding_box(css("[aria-label=Tool]")), tab.bounding_box("Undo"))
    expect undo.x >= tools.x + tools.width and undo.x + undo.width <= F64(width)
    expect (undo.y - tools.y).abs() < 1
    for part in ["html", "[aria-label=Tool]"] { expect not tab.overflows_horizontally(css(part)) }
  }

  tank = tab.bounding_box(css("#tank"))
  for tool in ["Draw", "Shield", "Erase", "Wire"] {
    tab.click(tool)
    expect tab.bounding_box(css("#tank")) == tank
  }
}

test "the panel fits at 1100 by 680, and the notebook fits a phone" {
  set_time_limit(2m)
  tab = visitor.open_without_gpu()
  tab.resize(1100, 680)
  test_tabs.wait(1s)
  ledger = tab.bounding_box(css(".ledger"))
  expect ledger.y + ledger.height <= 680 - 12

  tab.resize(390, 800)
  visitor.write_down(tab)
  tab.click("Notebook")
  test_tabs.wait(500ms)
  box = tab.bounding_box(css("dialog"))
  expect box.x >= 0 and box.x + box.width <= 390 and tab.count(css(".entry .sketch")) == 1
  for part in ["html", "dialog", ".entries"] { expect not tab.overflows_horizontally(css(part)) }
}

test "the help opens at its top, though it's taller than the window" {
  tab = visitor.open_without_gpu()
  tab.resize(1100, 680)
  tab.click("How it works")
  test_tabs.wait(500ms)
  expect tab.bounding_box(css("dialog h2")).y > 0
}
