import shading { vec2 }
import ./jeweler { coat_at, grains_per_second, point_at, run_for, set_air, set_voltage }
import ./readings
import ./rig/designs { middle }
import ./rig/geometry { cell_near }
import ./rules/bath { Demand, full_strength }
import ./rules/gauge

// The point of the outline that's nearest to a place, which is measured from the pendant's middle.
fn point_near(world: World, offset: Vec2) -> Point { point_at(world, middle + offset) }

fn coat_near(world: World, offset: Vec2) -> Int { coat_at(world, middle + offset) }

fn strength_of(world: World, cell: Int) -> F64 { F64(world.bath.dissolved[cell]) / full_strength }

const near_tip = vec2(-23, -6)
const far_tip = vec2(23, -6)
const near_hollow = vec2(-8, 4)

test "copper crowds onto points, and onto the side that faces the bars" {
  var world = World(:star)
  run_for(edit world, 3)
  expect coat_near(world, near_tip) > 3 * coat_near(world, near_hollow) > 0
  expect coat_near(world, near_tip) > 2 * coat_near(world, far_tip) > 0
}

test "the solution pales at the pendant, deepens at the bars, and keeps its strength overall" {
  var world = World(:star)
  run_for(edit world, 3)
  expect strength_of(world, point_near(world, near_tip).outside) < 0.7
  expect strength_of(world, cell_near(world.rig.bars[3].center + vec2(2, 0))) > 1.1
  expect (world.bath.dissolved.sum() - bath.fresh_solution).abs() < full_strength
}

test "a piece with no wire stays bare, and is reported as the thinnest" {
  var world = World(:moon)
  run_for(edit world, 1)
  expect coat_near(world, vec2(-22, 0)) > 0 and coat_near(world, vec2(12, -8)) == 0
  expect gauge.survey(world.bath)?.thinnest.nanometers == 0
}

test "nothing is plated or dissolved while the supply is off" {
  var world = World(:star)
  world.set_supply(false)
  run_for(edit world, 1)
  expect world.bath.coat.sum() == 0 and world.bath.bars.all(grains => grains == bath.fresh_bar)
}

test "spent solution rises from the pendant, and rich solution sinks from the bars" {
  var world = World(:star)
  run_for(edit world, 6)
  expect world.flow.velocity(middle + near_tip - vec2(0, 4)).y < -1
  expect world.flow.velocity(world.rig.bars[3].center + vec2(2.5, 4)).y > 1
}

test "tips go rough and hollows don't, and nothing does at a gentle voltage" {
  var fierce = World(:star), gentle = World(:star)
  set_voltage(edit gentle, 8)
  run_for(edit fierce, 5)
  run_for(edit gentle, 5)
  expect fierce.cathode.growth[point_near(fierce, near_tip).face].roughness > 3000
  expect fierce.cathode.growth[point_near(fierce, near_hollow).face].roughness == 0
  expect gentle.cathode.growth.all(growth => growth.roughness == 0)
}

test "ions head from the bars toward the pendant, and none set out while the supply is off" {
  var world = World(:star)
  run_for(edit world, 1)
  crossing = world.ions.all.filter(ion => 34 < ion.at.x < 42)
  expect crossing.size > 30 and crossing.all(ion => ion.velocity.x > 0)

  world.set_supply(false)
  run_for(edit world, 1)
  expect world.ions.all.all(ion => ion.age > 0.99)
}

fn mean_strength_at_outline(world: World) -> F64 {
  world.outline.sum(point => strength_of(world, point.outside)) / F64(world.outline.size)
}

test "air stirs fresh solution up to the pendant" {
  var still = World(:star), stirred = World(:star)
  set_air(edit stirred, 100)
  run_for(edit still, 15)
  run_for(edit stirred, 15)
  expect mean_strength_at_outline(stirred) > mean_strength_at_outline(still) + 0.08
}

// Moves the bars onto the outline near a place, as a quarter of an hour's plating would. Each is
// left with so many grains.
pub fn spend_bars_on(edit world: World, at: Vec2, leaving: Size = 0) {
  point = point_at(world, at)
  for bar in 0..bath.bar_count {
    grains = world.bath.bars[bar] - leaving
    world.bath.dissolve(bar, point.outside, grains)
    _ = world.bath.settle([Demand { face: point.face, grains }])
  }
}

// Brings one wall's coat up to a thickness, with copper from the bars, whether the supply is on or
// not.
pub fn coat_wall(edit world: World, point: Point, nanometers: Int) {
  was_on = replace(edit world.bath.is_switched_on, true)
  wanted = (nanometers * gauge.grains_per_nanometer * world.bath.areas[point.face]).ceil_div(100)
  grains = wanted - world.bath.coat[point.face]
  world.bath.dissolve(0, point.outside, grains)
  _ = world.bath.settle([Demand { face: point.face, grains }])
  world.bath.is_switched_on = was_on
}

test "when the bars are used up the current stops, and stripping starts it again" {
  var world = World(:star)
  spend_bars_on(edit world, middle + near_tip, leaving: 200_000)
  run_for(edit world, 3)
  expect grains_per_second(world) == 0 and readings.read(world).advice is :spent

  world.strip()
  run_for(edit world, 1)
  expect grains_per_second(world) > 0 and readings.read(world).advice is not :spent
}

test "the bath stays sane when it's whipped at full voltage, and calms down afterward" {
  set_time_limit(2m)
  var world = World(:maple)
  world.turn(Knobs { tenths_of_a_volt: 40, percent_air: 100 })
  for tick in 0..900 {
    turn = shading.direction(F32(tick) * 0.05)
    world.stir(middle + turn * 27, turn.perpendicular() * 24)
    world.step()
  }

  expect world.bath.dissolved.all(grains => grains < 3 * full_strength)

  world.set_supply(false)
  set_air(edit world, 0)
  world.strip()
  run_for(edit world, 20)
  expect (world.flow.east + world.flow.south).all(speed => speed.abs() < 2)
}

// A plaque that fills the tank from its right wall to `left`, in a bath that's just been mixed.
fn with_plaque(left: F32) -> World {
  var world = World(:blank)
  world.change_rig((edit rig) => {
    rig.fill_metal([vec2(left, 5), vec2(115, 5), vec2(115, 67), vec2(left, 67)])
    rig.toggle_clip(vec2(114, 6))
  })

  world.strip()
  world
}

test "a plaque that takes up most of the tank is plated" {
  var world = with_plaque(37)
  run_for(edit world, 3)
  expect coat_at(world, vec2(35, 40)) > 1000
}

test "round a drawing of any size, a mixed bath stays level until the supply is on, and then plates" {
  set_time_limit(3m)
  var world = with_plaque(each(110, 90, 70, 50, 30, 0))
  world.set_supply(false)
  run_for(edit world, 10)
  (top, bottom) =
    (strength_of(world, cell_near(vec2(2, 2))), strength_of(world, cell_near(vec2(2, 69))))
  expect (top / bottom - 1).abs() < 0.002

  world.set_supply(true)
  run_for(edit world, 5)
  expect grains_per_second(world) > 1_000_000
  expect (world.bath.dissolved.sum() - bath.fresh_solution).abs() < full_strength
}

test "the clock counts the bath's seconds while the supply is on, until a strip or a new pendant" {
  var world = World(:star)
  run_for(edit world, 2)
  world.set_supply(false)
  run_for(edit world, 1)
  expect world.clock.seconds() == 2

  if each(true, false) { world.strip() } else { world.hang(:heart) }
  world.set_supply(true)
  for _ in 0..59 { world.step() }
  expect world.clock.seconds() == 0
  world.step()
  expect world.clock.seconds() == 1
}
