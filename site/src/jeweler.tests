// What a careful jeweler sets up and measures, for the tests that plate a pendant for minutes.
import math
import shading { Vec2, vec2 }
import ./hand { Hand, Tool }
import ./knobs { Air, Knobs, Tenths }
import ./rig/bar { Bar }
import ./rig/designs { Design, middle }
import ./rig/outline { Point }
import ./rules/gauge { Survey }
import ./rules/grid { Cell, columns }
import ./rules/reach { Stuff }
import ./verdict { Judge }
import ./world { World, step_seconds }

// Bars all round, a wire on every piece, the lowest voltage, full air and a clean start.
pub fn careful_rig(design: Design) -> World {
  var world = World(design)
  world.change_rig((edit rig) => {
    for id, center in [vec2(41, 16), vec2(104, 16), vec2(41, 56), vec2(104, 56)] {
      if not rig.move_bar(id, Bar { center }) { panic("a bar doesn't fit") }
    }

    if design == :moon { rig.toggle_clip(vec2(84.5, 37)) }
  })

  world.turn(Knobs { tenths_of_a_volt: 7, percent_air: 100 })
  world.strip()
  world
}

pub fn drag(edit world: World, tool: Tool, path: [Vec2]) {
  var hand = Hand()
  hand.press(edit world, tool, path[0])
  for at in path[1..] {
    hand.move(edit world, at)
    hand.step(edit world)
    world.step()
  }

  hand.release(edit world)
}

pub fn set_voltage(edit world: World, tenths_of_a_volt: Tenths) {
  world.turn(Knobs { ..world.knobs, tenths_of_a_volt })
}

pub fn set_air(edit world: World, percent_air: Air) {
  world.turn(Knobs { ..world.knobs, percent_air })
}

pub fn run_for(edit world: World, seconds: Int) {
  for _ in 0..seconds * 60 { world.step() }
}

// Plates as the page does, and returns the verdict, or none if there's none in so many seconds.
// `check` is called after each second.
pub fn plate_to_verdict(edit world: World, seconds: Int, check: fn(World) = check_nothing) -> Int? {
  var judge = Judge()
  for _ in 0..seconds {
    for _ in 0..60 {
      if judge.step(edit world) is some(evenness) { return evenness }
    }

    check(world)
  }

  none
}

pub fn check_nothing(_: World) {}

pub fn point_at(world: World, at: Vec2) -> Point {
  world.outline.min_by(point => (point.at - at).length()) else panic("no outline")
}

pub fn coat_at(world: World, at: Vec2) -> Int {
  gauge.thickness(world.bath, point_at(world, at).face)
}

// How fast the pendant is being plated, going by the next step.
pub fn grains_per_second(world: World) -> F64 {
  var next = copy world
  next.step()
  F64(next.bath.coat.sum() - world.bath.coat.sum()) / step_seconds
}

pub fn cells_of(world: World, stuff: Stuff) -> Int {
  world.bath.tank.layout.count(each => each == stuff)
}

// What a jeweler could tell apart: the cells, bars and wires, and where the edges cross the cells.
pub fn drawing_of(world: World) -> (List<Cell>, List<Bar>, List<Cell>, List<Vec2>, List<F32>) {
  plastic = world.rig.plastic
  rim = plastic.cells()
    .flat_map(
      cell => [cell - 1, cell + 1, cell - columns, cell + columns]
        .filter(other => not plastic.covers(other))
        .flat_map(other => [plastic.distances[cell], plastic.distances[other]])
    )
  (plastic.cells(), world.rig.bars, world.rig.clips, world.outline.map(point => point.at), rim)
}

pub fn survey_of(world: World) -> Survey {
  gauge.survey(world.bath) else panic("nothing is exposed")
}

pub fn are_within_a_fifth(a: Int, b: Int) -> Bool { 5 * (a - b).abs() <= min(a, b) }

// The star's tips, clockwise from the top.
pub fn star_tip(k: Int) -> Vec2 {
  middle + vec2(0, 1) + shading.direction((F32(k) / 5 - 0.25) * math.tau) * 24
}

// One shield off each of the star's tips, from one place to another.
pub const five_shields = [
  (vec2(67.5, 11), vec2(77.5, 11)),
  (vec2(96.5, 25), vec2(99.5, 34.5)),
  (vec2(92.5, 57), vec2(84.5, 63)),
  (vec2(60.5, 63), vec2(52.5, 57)),
  (vec2(45.5, 34.5), vec2(48.5, 25)),
]

pub fn shielded_careful_star() -> World {
  var world = careful_rig(:star)
  world.change_rig((edit rig) => {
    for (from, to) in five_shields { rig.draw_plastic(from, to) }
  })

  world
}
