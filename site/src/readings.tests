import shading { vec2 }
import ./rig/designs { Design }

fn advice_after_a_moment(edit world: World) -> Advice {
  for _ in 0..60 { world.step() }
  read(world).advice
}

fn advice_for(design: Design, is_on: Bool = true) -> Advice {
  var world = World(design)
  world.set_supply(is_on, 2)
  advice_after_a_moment(edit world)
}

test "the advice names what's wrong" {
  expect advice_for(:blank) is :empty
  expect advice_for(:star, is_on: false) is :switched_off
  expect advice_for(:moon) is :loose
  expect advice_for(:star) is :lopsided
}

test "a pendant that's boxed in with no bar has nothing exposed, and gets no copper" {
  var world = World(:star), rig = copy world.rig
  corners = [vec2(42, 8), vec2(105, 8), vec2(105, 66), vec2(42, 66)]
  for k in 0..4 { rig.draw_plastic(corners[k], corners[(k + 1) % 4]) }
  world.rearrange(rig)
  expect advice_after_a_moment(edit world) is :hidden and read(world).survey is none
  expect advice_after_a_moment(edit world) is :hidden and world.grains_per_second == 0
}
