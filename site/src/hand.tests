import math { tau }
import shading { direction, vec2 }
import ./jeweler {
  cells_of, drag, run_for, set_voltage, shielded_careful_star, star_tip, survey_of,
}
import ./picture/lumps
import ./rig/bar { Bar }
import ./rig/designs { Design, middle }
import ./rig/geometry { cell_near }
import ./rig/outline { Point }
import ./rig/rig { Rig }
import ./rules/gauge
import ./readings
import ./rules/grid { Cell }

fn arc(turns: F32) -> List<Vec2> {
  List.filled_by(17, k => middle + direction(F32(k) / 16 * turns * tau) * 12)
}

// Strips the coat once the field has settled, and plates for two seconds.
fn try_again(edit world: World) {
  for _ in 0..120 { world.step() }
  world.strip()
  for _ in 0..120 { world.step() }
}

fn evenness_after_a_try(edit world: World) -> Int {
  try_again(edit world)
  survey_of(world).evenness() else panic("nothing was plated")
}

test "a bar is carried by the spot where it was picked up, and a tap turns it" {
  var world = World(:star)
  drag(edit world, :move, [vec2(10.5, 20), vec2(50, 20), vec2(105.5, 30)])
  expect world.rig.bars[1] == Bar { center: vec2(105.5, 37) }
  drag(edit world, :move, [vec2(105.5, 30)])
  expect not world.rig.bars[1].is_upright
}

test "dragging through open water stirs it" {
  var world = World(:star)
  drag(edit world, :move, List.filled_by(12, k => vec2(108, 20 + F32(k))))
  expect world.flow.velocity(vec2(108, 27)).y > 5
}

test "a closed line is filled and wired, and an open one isn't filled" {
  var closed = World(:blank), open = World(:blank)
  drag(edit closed, :draw, arc(1))
  drag(edit open, :draw, arc(0.75))
  expect closed.bath.tank.is_wired[cell_near(middle)]
  expect open.bath.tank.is_wet(cell_near(middle)) and open.rig.clips.size == 1
}

test "a small loop stays open as an eye, and one that's a little longer is filled" {
  (end, cells, is_filled) = each((vec2(70, 36), 76, false), (vec2(70, 34.5), 77, true))
  var world = World(:blank)
  drag(edit world, :draw, [vec2(70, 35), vec2(75, 35), vec2(75, 40), vec2(70, 40), end])
  expect cells_of(world, :metal) == cells
  expect world.rig.metal.covers(cell_near(vec2(72.5, 37.5))) == is_filled
}

test "a star that's drawn in one crossing line is filled to its middle" {
  var world = World(:blank)
  drag(edit world, :draw, List.filled_by(6, k => middle + direction(F32(k) * 0.4 * tau) * 22))
  expect world.bath.tank.is_wired[cell_near(middle)]
}

test "a flower with a very long edge is filled" {
  set_time_limit(3m)
  var world = World(:blank)
  drag(edit world, :draw, List.filled_by(601, k => {
    angle = F32(k) / 600 * tau
    middle + direction(angle) * (20 + 10 * (angle * 18).sin())
  }))

  expect world.bath.tank.is_wired[cell_near(middle)]
}

test "a stroke that has changed the rig goes on to smooth a seam, though that moves no edge" {
  var world = World(:blank)
  drag(edit world, :draw, [vec2(60, 30), vec2(80, 30), vec2(80, 33), vec2(60, 33)])
  drag(edit world, :draw, [vec2(85, 31.5), vec2(75, 31.5), vec2(68, 31.5)])
  expect world.rig.metal.distances[cell_near(vec2(70, 31.5))] < -1.6
}

test "a cut through the metal stops the plating beyond it, until that has its own wire" {
  var world = World(:key)
  drag(edit world, :erase, [middle + vec2(-8, 4), middle + vec2(8, 4)])
  try_again(edit world)
  expect survey_of(world).thinnest.nanometers == 0
  drag(edit world, :wire, [middle + vec2(0, 15)])
  try_again(edit world)
  expect survey_of(world).thinnest.nanometers > 0
}

test "a name of seven letters can have all of them plated" {
  var world = World(:blank)
  places = List.filled_by(7, k => vec2(45 + 9 * F32(k), 30))
  for at in places { drag(edit world, :draw, [at, at + vec2(0, 10)]) }
  for at in places[1..] { drag(edit world, :wire, [at]) }
  try_again(edit world)
  expect survey_of(world).thinnest.nanometers > 0
}

test "bars all round make a more even coat, and shields at the tips improve on that" {
  var world = World(:star)
  set_voltage(edit world, 10)
  one_sided = evenness_after_a_try(edit world)

  for id, goal in [vec2(98, 14), vec2(47, 14), vec2(44, 48), vec2(101, 48)] {
    drag(edit world, :move, [world.rig.bars[id].center, goal])
  }

  surrounded = evenness_after_a_try(edit world)
  for k in 0..5 {
    outward = direction((F32(k) / 5 - 0.25) * tau)
    (tip, sideways) = (middle + vec2(0, 1) + outward * 23, outward.perpendicular() * 7)
    drag(edit world, :shield, [
      tip - outward * 3 + sideways,
      tip + outward * 4,
      tip - outward * 3 - sideways,
    ])
  }

  shielded = evenness_after_a_try(edit world)
  expect surrounded > 3 * one_sided and shielded > surrounded + 5
}

// Each point leads to one that's close by, which is the next in the list unless it closes a loop.
fn is_in_unbroken_loops(points: [Point]) -> Bool {
  var first = 0
  for k, point in points {
    if point.next == first { first = k + 1 } else if point.next != k + 1 { return false }
  }

  first == points.size and points.all(point => (points[point.next].at - point.at).length() < 2.01)
}

// These reach a little past the tank on every side.
type Column = Int where -5 <= it <= 125
type Row = Int where -5 <= it <= 77
data Gesture { tool: Tool, from: (Column, Row), to: (Column, Row) }

test "the tank stands up to any gestures" (design: Design, gestures: [Gesture; 4]) {
  set_time_limit(3m)
  var world = World(design)
  for gesture in gestures {
    drag(edit world, gesture.tool, [gesture.from, gesture.to].map(((x, y)) => vec2(F32(x), F32(y))))
    expect world.field.potentials().all(potential => -1 < potential < 2)
    expect world.outline.all(point => point.at.is_finite())
    expect is_in_unbroken_loops(world.outline)
    expect Rig.of(world.rig.parts()) == world.rig
  }
}

fn thicknesses(world: World) -> List<Int> {
  world.outline.map(point => gauge.thickness(world.bath, point.face))
}

fn roughnesses(world: World) -> List<F64> { world.cathode.growth.map(growth => growth.roughness) }

test "erasing in open water leaves the coat as thick as it was" {
  var world = World(:maple)
  run_for(edit world, 2)
  before = thicknesses(world)
  drag(edit world, :erase, [vec2(5, 5)])
  expect thicknesses(world) == before
}

test "erasing a dot that's far away leaves the coat as thick as it was" {
  var world = World(:maple)
  run_for(edit world, 2)
  before = thicknesses(world)
  drag(edit world, :draw, [vec2(110, 10)])
  drag(edit world, :erase, [vec2(110, 10)])
  expect thicknesses(world) == before
}

test "drawing a shield, moving a bar and erasing the shield leave every wall's lumps as they were" {
  var world = World(:star)
  run_for(edit world, 10)
  world.set_supply(false)
  world.step()
  before = copy world
  expect lumps.all(before).any(lump => (lump.at - star_tip(4)).length() < 3)

  for (tool, from, to) in [
    (Tool.shield, vec2(60, 24), vec2(85, 24)),
    (Tool.move, vec2(10.5, 27), vec2(10.5, 40)),
    (Tool.erase, vec2(60, 24), vec2(85, 24)),
  ] {
    pressed = copy world.rig
    drag(edit world, tool, [from, to])
    expect not world.rig.looks_like(pressed)
    expect roughnesses(world) == roughnesses(before) and lumps.all(world) == lumps.all(before)
  }
}

// A star with a shield across its top point, plated for ten seconds and then switched off.
fn shielded_star() -> World {
  var world = World(:star)
  drag(edit world, :shield, [vec2(60, 24), vec2(85, 24)])
  run_for(edit world, 10)
  world.set_supply(false)
  expect cells_of(world, :metal) == 748 and cells_of(world, :plastic) == 38
  expect world.rig.clips.size == 1
  world
}

// Erases along a path, which has to take all the star's shield and nothing else.
fn expect_shield_comes_off(path: [Vec2]) {
  before = shielded_star()
  var world = copy before
  drag(edit world, :erase, path)
  expect cells_of(world, :metal) == 748 and world.rig.plastic.is_empty()
  expect world.rig.metal == before.rig.metal and world.rig.clips == before.rig.clips
  expect thicknesses(world) == thicknesses(before)

  world.set_supply(true)
  run_for(edit world, 1)
  expect readings.read(world).advice is not :hidden | :loose
}

test "erasing along a shield takes it off the star, and nothing else" {
  set_time_limit(2m)
  expect_shield_comes_off([vec2(60, 24), vec2(85, 24)])
}

test "the shield comes off just as well from open solution, in steps or in one movement" {
  set_time_limit(2m)
  in_steps = List.filled_by(36, k => vec2(55 + F32(k), 24))
  expect_shield_comes_off(each(in_steps, [vec2(55, 24), vec2(90, 24)].list()))
}

test "a tap on plastic and silver takes the plastic, and a second tap takes the silver" {
  set_time_limit(2m)
  var world = shielded_star()
  drag(edit world, :erase, [vec2(67, 24)])
  expect cells_of(world, :plastic) == 38 - 9 and cells_of(world, :metal) == 748
  drag(edit world, :erase, [vec2(67, 24)])
  expect cells_of(world, :plastic) == 38 - 9 and cells_of(world, :metal) == 748 - 4
}

test "a stroke that begins on silver takes everything, though plastic is hidden there" {
  set_time_limit(2m)
  var world = shielded_star()
  expect world.rig.plastic.covers(cell_near(vec2(72.5, 24)))
  drag(edit world, :erase, [vec2(72.5, 24), vec2(85, 24)])
  expect cells_of(world, :metal) == 713 and cells_of(world, :plastic) == 19
}

test "a stroke that begins on the glass and crosses a bar has still reached nothing" {
  var world = World(:star)
  drag(edit world, :shield, [vec2(60, 24), vec2(85, 24)])
  drag(edit world, :erase, [vec2(0, 24), vec2(10.5, 24), vec2(55, 24), vec2(90, 24)])
  expect cells_of(world, :metal) == 748 and world.rig.plastic.is_empty()
}

// A plain model of the eraser, on the cells that have silver and plastic, hidden or not.
data Drawing { silver: List<Cell>, plastic: List<Cell>, clips: List<Cell> }

fn drawing_in(world: World) -> Drawing {
  cells = List.filled_by(grid.cell_count, cell => Cell(cell))
  Drawing {
    silver: cells.filter(cell => world.rig.metal.covers(cell)),
    plastic: cells.filter(cell => world.rig.plastic.covers(cell)),
    clips: world.rig.clips,
  }
}

fn is_in_ring(cell: Cell, from: Vec2, to: Vec2) -> Bool {
  geometry.distance_to_segment(geometry.center_of(cell), from, to) <= 2.6
}

// Returns whether the stroke reached silver alone before any plastic.
fn Drawing.erase(edit self, path: [Vec2]) -> Bool {
  moves = List.filled_by(path.size, k => (path[max(k - 1, 0)], path[k]))
  in_sight = @plastic.filter(cell => not @silver.has(cell))
  to_plastic = moves.find_where(((from, to)) => in_sight.any(cell => is_in_ring(cell, from, to)))
  to_silver = moves.find_where(((from, to)) => @silver.any(cell => is_in_ring(cell, from, to)))
  is_silver_first = (to_silver else moves.size) < (to_plastic else moves.size)
  for (from, to) in moves {
    @plastic.retain(cell => not is_in_ring(cell, from, to))
    if is_silver_first {
      @silver.retain(cell => not is_in_ring(cell, from, to))
      @clips.retain(cell => not is_in_ring(cell, from, to))
    }
  }

  is_silver_first
}

// In half cells from the middle of the star's shield, so that strokes often meet it.
type Offset = Int where -30 <= it <= 30

test "any stroke of the eraser goes by the first thing that it reaches" (
  strokes: [[(Offset, Offset); 3]; 2],
) {
  set_time_limit(5m)
  var world = World(:star), hand = Hand()
  drag(edit world, :shield, [vec2(60, 24), vec2(85, 24), vec2(70, 36)])
  var model = drawing_in(world)
  for stroke in strokes {
    path = stroke.map(((x, y)) => vec2(72.5, 24) + vec2(F32(x), F32(y)) / 2)
    before = copy world
    hand.press(edit world, :erase, path[0])
    for at in path[1..] { hand.move(edit world, at) }
    hand.release(edit world)

    is_silver_first = model.erase(path)
    expect drawing_in(world) == model
    if not is_silver_first {
      expect world.rig.metal == before.rig.metal and thicknesses(world) == thicknesses(before)
    }
  }
}

test "a rig is set up whole, though a bar lies where its silver goes and silver where a bar goes" {
  written = shielded_careful_star()
  var world = World(:blank)
  drag(edit world, :draw, [vec2(98, 16), vec2(110, 16)])
  drag(edit world, :move, [vec2(25.5, 15), vec2(72, 37)])
  drag(edit world, :move, [vec2(72, 37)])
  set_voltage(edit world, 40)
  run_for(edit world, 1)
  expect world.rig.bars[0] == Bar { center: vec2(72, 37), is_upright: false }

  world.set_up(written.setup())
  expect world.setup() == written.setup() and world.outline == written.outline
  expect cells_of(world, :metal) == 748 and cells_of(world, :plastic) == 100
  expect world.rig.clips.size == 1 and world.design == :star and world.drive() == 0.7
  expect gauge.tally(world.bath) == gauge.Tally { bars: 2000, solution: 760, coat: 0 }
  expect not world.is_altered and not world.clock.is_hands_on and world.clock.seconds() == 0
}
