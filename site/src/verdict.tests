import shading { Vec2, vec2 }
import ./jeweler { careful_rig, drag, plate_to_verdict, point_at, run_for, star_tip, survey_of }
import ./rig/designs { Design }
import ./rig/geometry { center_of }
import ./rig/outline { Point }
import ./world { World, coat_wall }

const dot = vec2(72, 37)
const spare = vec2(90, 37)

fn draw_wired_dot(edit world: World, at: Vec2) {
  world.change_rig((edit rig) => {
    rig.draw_metal(at, at)
    rig.toggle_clip(at)
  })
}

// A dot whose clock has started. The supply is off, so it has just the coat that a test gives it.
fn resting_dot() -> World {
  var world = World(:blank)
  world.step()
  world.set_supply(false)
  draw_wired_dot(edit world, dot)
  world
}

fn is_leftmost(point: Point, center: Vec2) -> Bool { point.at.x < center.x - 1.5 }

// Gives a dot the thinnest coat on its leftmost walls, and the thickest on the rest.
fn coat_dot(edit world: World, center: Vec2, thinnest: Int, thickest: Int) {
  for point in world.outline.filter(point => (point.at - center).length() < 3) {
    coat_wall(edit world, point, if is_leftmost(point, center) { thinnest } else { thickest })
  }
}

test "each try is judged once, when its thinnest spot gets to 10 microns" {
  var empty = World(:blank), world = resting_dot(), judge = Judge()
  expect judge.step(edit empty) is none
  coat_dot(edit world, dot, 9_999, 40_000)
  expect judge.step(edit world) is none
  coat_dot(edit world, dot, 10_000, 40_000)
  expect judge.step(edit world) == 25
  coat_dot(edit world, dot, 11_000, 41_000)
  expect judge.step(edit world) is none

  world.strip()
  expect judge.step(edit world) is none
  coat_dot(edit world, dot, 10_000, 20_000)
  expect judge.step(edit world) == 50
}

expect [14, 15, 35, 55].map(evenness => rank_for(evenness))
  == ["a lumpy keepsake", "apprentice work", "journeyman work", "a masterpiece"]

// Plates to a verdict. All the while, the advice has to speak of plastic if `is_hiding`, and
// otherwise mustn't.
fn verdict_within(edit world: World, seconds: Int, is_hiding: Bool = false) -> Int? {
  plate_to_verdict(edit world, seconds, check: now => {
    expect (readings.read(now).advice is :hidden) == is_hiding
  })
}

test "with the careful rig, each pendant gets its verdict within six minutes" {
  set_time_limit(40m)
  design = each(Design.star, :maple, :heart, :key, :moon)
  var world = careful_rig(design)
  expect verdict_within(edit world, 360) is not none
  expect readings.read(world).progress == goal_nanometers

  // Only the key's sealed hole is left bare.
  expect world.outline.any(point => world.bath.coat[point.face] == 0) == (design == :key)
}

test "a heart with plastic in its notch gets no verdict" {
  set_time_limit(10m)
  var world = careful_rig(:heart)
  world.change_rig((edit rig) => rig.draw_plastic(vec2(72.5, 22.5), vec2(72.5, 25)))
  world.strip()
  expect verdict_within(edit world, 120, is_hiding: true) is none
  expect survey_of(world).thinnest.nanometers > 0 and readings.read(world).progress == 0
}

test "a star with plastic on all but one arm gets no verdict" {
  set_time_limit(5m)
  var world = careful_rig(:star)
  masked = world.outline.filter(point => (point.at - star_tip(4)).length() > 12)
  world.change_rig((edit rig) => {
    for point in masked { rig.draw_plastic(point.at, point.at + point.normal) }
  })

  world.strip()
  expect verdict_within(edit world, 50, is_hiding: true) is none
  expect survey_of(world).thinnest.nanometers > goal_nanometers
  expect readings.read(world).progress == 0
}

test "a tip that's masked once it has its coat is fair, and counts toward the evenness" {
  set_time_limit(10m)
  var world = careful_rig(:star)
  run_for(edit world, 35)
  tip = point_at(world, star_tip(4))
  world.change_rig((edit rig) => rig.draw_plastic(tip.at, tip.at + tip.normal))
  masked = world.outline.filter(point => not world.bath.tank.is_exposed(point.face))
  expect masked.size > 0
    and masked.all(point => thickness(world.bath, point.face) > goal_nanometers)
  expect readings.read(world).progress < goal_nanometers

  evenness = verdict_within(edit world, 60)
  coats = world.outline.map(point => thickness(world.bath, point.face)).sorted()
  expect goal_nanometers <= coats[0] < goal_nanometers + 200
  expect evenness == coats[0] * 100 / coats[coats.size - 1]
}

test "the evenness counts a thinnest or a thickest spot that's under plastic" {
  var world = resting_dot(), judge = Judge()
  coat_dot(edit world, dot, 10_000, 40_000)
  (hides_thin, hides_thick) = each((true, false), (false, true), (true, true))
  masked =
    world.outline.filter(point => if is_leftmost(point, dot) { hides_thin } else { hides_thick })
  world.change_rig((edit rig) => {
    for point in masked {
      rig.draw_plastic(center_of(point.outside), center_of(point.outside))
    }
  })

  expect masked.size > 0 and masked.all(point => not world.bath.tank.is_exposed(point.face))
  expect judge.step(edit world) == 25
}

test "there's a verdict on the silver that's left, once a spare piece has been erased" {
  var world = resting_dot(), judge = Judge()
  coat_dot(edit world, dot, 10_000, 40_000)
  draw_wired_dot(edit world, spare)
  expect judge.step(edit world) is none
  drag(edit world, :erase, [spare])
  expect judge.step(edit world) == 25
}

test "silver that's left when a judged piece is erased whole needs a try of its own" {
  var world = resting_dot(), judge = Judge()
  draw_wired_dot(edit world, spare)
  coat_dot(edit world, dot, 10_000, 40_000)
  coat_dot(edit world, spare, 10_000, 50_000)
  expect judge.step(edit world) == 20
  drag(edit world, :erase, [spare])
  expect judge.step(edit world) is none

  world.strip()
  expect judge.step(edit world) is none
  coat_dot(edit world, dot, 10_000, 40_000)
  expect judge.step(edit world) == 25
}

test "a shape that has had a verdict gets no second from the eraser or an undo" {
  var world = resting_dot(), judge = Judge()
  coat_dot(edit world, dot, 10_000, 40_000)
  expect judge.step(edit world) == 25
  drag(edit world, :draw, [spare])
  expect judge.step(edit world) is none and readings.read(world).progress == 0

  if each(true, false) { drag(edit world, :erase, [spare]) } else { world.undo() }
  expect judge.step(edit world) is none and readings.read(world).progress == goal_nanometers
}

test "a shape that has had a verdict gets a second when it's plated afresh" {
  var world = resting_dot(), judge = Judge()
  coat_dot(edit world, dot, 10_000, 40_000)
  expect judge.step(edit world) == 25
  drag(edit world, :erase, [dot])
  draw_wired_dot(edit world, dot)
  coat_dot(edit world, dot, 9_999, 20_000)

  world.set_supply(true)
  expect judge.step(edit world) == 50
}

test "the verdict comes at the very step where a survey first finds the goal" {
  var world = World(:blank), judge = Judge(), was_short = true, verdicts = 0
  draw_wired_dot(edit world, dot)
  for tick in 0..1200 {
    if tick == 600 { world.strip() }
    verdict = judge.step(edit world)
    survey = survey_of(world)
    is_short = survey.thinnest.nanometers < goal_nanometers
    expect verdict == if was_short and not is_short { survey.evenness() } else { none }
    was_short = is_short
    if verdict is not none { verdicts += 1 }
  }

  expect verdicts == 2
}
