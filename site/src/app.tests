import shading { vec2 }
import test_tabs
import ./rig/designs { middle }
import ./visitor { color_of, is_blue, is_copper, is_silver, open_bath, watch }

with test_tabs

test "the first screen has a silver star in a blue bath, opposite copper bars" {
  set_time_limit(2m)
  tab = open_bath()
  expect is_silver(color_of(tab, middle + vec2(-14, -4)))
  expect is_blue(color_of(tab, middle + vec2(0, 18)))
  expect is_copper(color_of(tab, vec2(10.5, 27))) and is_copper(color_of(tab, vec2(30.5, 58)))
  expect color_of(tab, vec2(-3, 30)).b < 70
}
