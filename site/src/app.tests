import shading { vec2 }
import test_tabs
import ./rig/designs { middle }
import ./visitor {
  color_of, count_down, drag, is_blue, is_copper, is_plastic, is_silver, open_bath, watch,
}

with test_tabs

test "the first screen has a silver star in a blue bath, opposite copper bars" {
  set_time_limit(2m)
  tab = open_bath()
  expect is_silver(color_of(tab, middle + vec2(-14, -4)))
  expect is_blue(color_of(tab, middle + vec2(0, 18)))
  expect is_copper(color_of(tab, vec2(10.5, 27))) and is_copper(color_of(tab, vec2(30.5, 58)))
  expect color_of(tab, vec2(-3, 30)).b < 70
}

test "the near tip grows a coat and pales the solution, while the far hollow stays bare" {
  set_time_limit(3m)
  tab = open_bath()
  (off_the_tip, in_the_hollow) = (middle + vec2(-23.7, -6.4), middle + vec2(10.2, 4))
  under_the_arm = middle + vec2(-10.5, 3.8)
  fresh = color_of(tab, under_the_arm)
  expect is_blue(color_of(tab, off_the_tip))

  watch(tab, 6s)
  expect is_copper(color_of(tab, off_the_tip)) and is_blue(color_of(tab, in_the_hollow))
  expect Int(color_of(tab, under_the_arm).g) > Int(fresh.g) + 25
}

test "ions stream across the gap, but not behind the pendant" {
  set_time_limit(2m)
  tab = open_bath()
  expect count_down(tab, vec2(38, 45), 20, color => color.r > 110) >= 2
  expect count_down(tab, vec2(114, 45), 20, color => color.r > 110) == 0
}

test "a bar that's dragged is drawn where it was put, on a red wire" {
  set_time_limit(2m)
  tab = open_bath()
  drag(tab, [vec2(10.5, 27), vec2(110.5, 50)])
  expect is_copper(color_of(tab, vec2(110.5, 56))) and is_blue(color_of(tab, vec2(10.5, 27)))
  wire = color_of(tab, vec2(110.5, 20))
  expect wire.r > wire.b
}

test "a pendant can be drawn, shielded and erased" {
  set_time_limit(2m)
  tab = open_bath()
  tab.click("Blank")
  drag(tab, [vec2(70, 20), vec2(95, 20), vec2(95, 45), vec2(70, 21)])
  expect is_silver(color_of(tab, vec2(87, 28))) and is_blue(color_of(tab, vec2(78, 40)))

  tab.press("3")
  drag(tab, [vec2(105, 20), vec2(105, 40)])
  expect is_plastic(color_of(tab, vec2(105, 30)))

  tab.click("Erase")
  drag(tab, [vec2(85, 28), vec2(112, 30)])
  expect is_blue(color_of(tab, vec2(105, 29.5))) and is_blue(color_of(tab, vec2(88, 28)))
}

test "air sends bubbles up from the pipe" {
  set_time_limit(2m)
  tab = open_bath()
  tab.click("Blank")
  expect count_down(tab, vec2(103, 55), 13, color => color.r > 70) == 0
  tab.type("Air", "100")
  watch(tab, 2s)
  expect count_down(tab, vec2(103, 55), 13, color => color.r > 70) >= 2
}
