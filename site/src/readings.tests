import shading { vec2 }
import ./jeweler { careful_rig, grains_per_second, run_for, set_voltage }
import ./knobs { Tenths }
import ./rig/designs { Design }

fn advice_after_a_moment(edit world: World) -> Advice {
  for _ in 0..60 { world.step() }
  read(world).advice
}

fn advice_for(design: Design, is_on: Bool = true) -> Advice {
  var world = World(design)
  world.set_supply(is_on)
  advice_after_a_moment(edit world)
}

test "the advice names what's wrong" {
  expect advice_for(:blank) is :empty
  expect advice_for(:star, is_on: false) is :switched_off
  expect advice_for(:moon) is :loose
  expect advice_for(:star) is :lopsided
}

test "with bars all round and a fierce voltage, the advice says that the tips are going on rough" {
  var world = careful_rig(:star)
  set_voltage(edit world, 20)
  expect advice_after_a_moment(edit world) is :rough
}

test "a pendant that's boxed in with no bar has nothing exposed, and gets no copper" {
  var world = World(:star), rig = copy world.rig
  corners = [vec2(42, 8), vec2(105, 8), vec2(105, 66), vec2(42, 66)]
  for k in 0..4 { rig.draw_plastic(corners[k], corners[(k + 1) % 4]) }
  world.rearrange(rig)
  expect advice_after_a_moment(edit world) is :hidden and read(world).survey is none
  expect advice_after_a_moment(edit world) is :hidden and grains_per_second(world) == 0
}

// All that's said in a minute of plating the maple with full air.
fn said_of_the_maple(tenths: Tenths) -> List<Text> {
  var world = careful_rig(:maple), said = List<Text>()
  set_voltage(edit world, tenths)
  for _ in 0..60 {
    run_for(edit world, 1)
    said.push(read(world).advice
      .words(Limits { is_voltage_lowest: tenths == 7, is_air_full: true }))
  }

  said
}

test "with full air, the advice never says to turn it up" {
  set_time_limit(5m)
  expect not said_of_the_maple(40).any(text => text.contains("air"))
}

test "at the lowest voltage, the advice never says to lower it" {
  set_time_limit(5m)
  expect not said_of_the_maple(7).any(text => text.contains("voltage"))
}

test "a thickness is shown to the hundredth of a micron below it" (nanometers: u32) {
  (whole, rest) = microns(nanometers).cut('.')
  hundredths = rest?.strip_suffix(" µm") else panic("no unit")
  shown = "{whole}{hundredths}0".to_int() else panic("no number")
  expect hundredths.size == 2 and shown <= Int(nanometers) < shown + 10
}
