import shading { vec2 }
import test_tabs
import ./rig/designs { middle }
import ./visitor { color_of, count_down, is_blue, is_copper, is_silver, open_bath, watch }

with test_tabs

test "the first screen has a silver star in a blue bath, opposite copper bars" {
  set_time_limit(2m)
  tab = open_bath()
  expect is_silver(color_of(tab, middle + vec2(-14, -4)))
  expect is_blue(color_of(tab, middle + vec2(0, 18)))
  expect is_copper(color_of(tab, vec2(10.5, 27))) and is_copper(color_of(tab, vec2(30.5, 58)))
  expect color_of(tab, vec2(-3, 30)).b < 70
}

test "the near tip grows a coat and pales the solution, while the far hollow stays bare" {
  set_time_limit(3m)
  tab = open_bath()
  (off_the_tip, in_the_hollow) = (middle + vec2(-23.7, -6.4), middle + vec2(10.2, 4))
  under_the_arm = middle + vec2(-10.5, 3.8)
  fresh = color_of(tab, under_the_arm)
  expect is_blue(color_of(tab, off_the_tip))

  watch(tab, 6s)
  expect is_copper(color_of(tab, off_the_tip)) and is_blue(color_of(tab, in_the_hollow))
  expect Int(color_of(tab, under_the_arm).g) > Int(fresh.g) + 25
}

test "ions stream across the gap, but not behind the pendant" {
  set_time_limit(2m)
  tab = open_bath()
  expect count_down(tab, vec2(38, 45), 20, color => color.r > 110) >= 2
  expect count_down(tab, vec2(114, 45), 20, color => color.r > 110) == 0
}
