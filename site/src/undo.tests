// Taking back a stroke, from the hand to the copper.
import shading { Vec2, vec2 }
import ./hand { Hand, Tool }
import ./jeweler { careful_rig, cells_of, drag, run_for, set_voltage, survey_of }
import ./rig/bar { Bar }
import ./rig/designs { middle }
import ./rules/bath { fresh_solution, full_strength }
import ./rules/gauge
import ./verdict { Judge }
import ./world { World }

fn half_done_star() -> World {
  var world = careful_rig(:star)
  run_for(edit world, 40)
  expect cells_of(world, :metal) == 748 and world.rig.clips.size == 1
  expect figures_of(world) == (88, 60, 154)
  world
}

// The coat's milligrams, and its thinnest and thickest in tenths of a micron.
fn figures_of(world: World) -> (Int, Int, Int) {
  survey = survey_of(world)
  (
    gauge.tally(world.bath).coat,
    (survey.thinnest.nanometers + 50) / 100,
    (survey.thickest.nanometers + 50) / 100,
  )
}

test "a tip that was erased comes back with its coat, and the try goes on to its verdict" {
  set_time_limit(5m)
  var world = half_done_star(), judge = Judge()
  drag(edit world, :erase, [vec2(86, 32), vec2(97, 30)])
  expect cells_of(world, :metal) == 704 and figures_of(world).0 == 78
  run_for(edit world, 2)
  expect world.undo()
  expect cells_of(world, :metal) == 748 and figures_of(world) == (92, 63, 162)
  expect world.seconds_plated() == 42

  var verdict: Int? = none
  while verdict is none and world.seconds_plated() < 120 {
    world.step()
    verdict = judge.follow(world)
  }

  expect verdict == 38 and world.is_hands_on
}

test "a wire that was erased comes back, and the coat is just as it was" {
  set_time_limit(5m)
  before = half_done_star()
  var world = copy before
  drag(edit world, :erase, [vec2(72.5, 14), vec2(72.5, 24)])
  expect cells_of(world, :metal) == 697 and world.rig.clips.is_empty()
  expect figures_of(world).0 == 80
  run_for(edit world, 10)
  expect world.undo()
  expect world.rig == before.rig and world.bath.coat == before.bath.coat
  expect figures_of(world) == (88, 60, 154) and world.seconds_plated() == 50
}

test "outline that was drawn over comes back with its coat" {
  set_time_limit(5m)
  var world = half_done_star()
  drag(edit world, :draw, [vec2(72.5, 44), vec2(72.5, 58)])
  expect cells_of(world, :metal) == 780 and figures_of(world).1 == 0
  run_for(edit world, 2)
  expect world.undo()
  expect cells_of(world, :metal) == 748 and figures_of(world).1 == 60
  expect world.point_on(survey_of(world).thinnest.face) is some(point)
    and (point.at - vec2(72.5, 48)).length() < 2
}

test "a bar goes back the whole way, whatever has been stirred, missed or turned since" {
  set_time_limit(5m)
  var world = half_done_star()
  drag(edit world, :move, List.filled_by(21, k => vec2(104, 16).mix(vec2(110, 30), F32(k) / 20)))
  expect world.rig.bars[1] == Bar { center: vec2(110, 30) }
  drag(edit world, :move, [vec2(15, 20), vec2(15, 40)])
  drag(edit world, :erase, [vec2(20, 37)])
  set_voltage(edit world, 10)
  expect world.undo()
  expect world.rig.bars[1] == Bar { center: vec2(104, 16) } and world.drive() == 1.0
  expect not world.can_undo() and not world.undo()
}

test "the coat that comes back is the one at the press, though the stroke took its time" {
  var world = World(:star), hand = Hand()
  run_for(edit world, 3)
  before = copy world
  tip = jeweler.point_at(world, middle + vec2(-23, -6)).face
  expect before.cathode.growth[tip].roughness > 0

  hand.press(edit world, :erase, middle)
  run_for(edit world, 1)
  hand.move(edit world, middle + vec2(-23, -6))
  expect not world.can_undo() and not world.undo()
  hand.release(edit world)
  expect world.bath.coat[tip] == 0 and world.undo()
  expect gauge.thickness(world.bath, tip) == gauge.thickness(before.bath, tip)
  expect world.cathode.growth[tip].roughness == before.cathode.growth[tip].roughness
}

test "an undo is hands-on once the clock has started, though the stroke wasn't" {
  var world = World(:star)
  drag(edit world, :shield, [vec2(110, 30)])
  has_started = each(false, true)
  if has_started { world.step() }
  expect not world.is_hands_on and world.undo()
  expect world.is_hands_on == has_started
}

test "a gesture that was under way at a strip or a hanging can't be undone" {
  var world = World(:star), hand = Hand()
  drag(edit world, :shield, [vec2(110, 30)])
  run_for(edit world, 1)
  hand.press(edit world, :erase, middle + vec2(-23, -6))
  if each(true, false) { world.strip() } else { world.hang(:heart) }
  hand.move(edit world, middle)
  hand.release(edit world)
  expect not world.undo() and world.bath.coat.sum() == 0
}

test "a gesture that leaves every cell, edge, wire and bar as it was doesn't use up the undo" {
  (tool, path) = each(
    (Tool.draw, [vec2(10.5, 27)].list()),
    (Tool.draw, [vec2(-2, 30), vec2(-2, 50)].list()),
    (Tool.draw, [vec2(80, 36), vec2(72, 37), vec2(80, 48)].list()),
    (Tool.shield, [vec2(10.5, 27)].list()),
    (Tool.shield, [vec2(60, -3)].list()),
    (Tool.wire, [vec2(110, 30)].list()),
    (Tool.move, [vec2(10.5, 27), vec2(10.5, 20), vec2(10.5, 27)].list()),
  )
  var world = World(:star)
  drag(edit world, :erase, [vec2(86, 32), vec2(97, 30)])
  drag(edit world, tool, path)
  expect cells_of(world, :metal) == 704 and world.rig.plastic.is_empty()
  expect world.undo() and world.rig == World(:star).rig and not world.is_altered
}

test "a stroke that moves a smooth edge, but takes in no cell, is undone by itself" {
  var world = World(:blank)
  drag(edit world, :draw, [vec2(72, 37)])
  dot = copy world.rig
  drag(edit world, :draw, [vec2(72.05, 37)])
  expect world.rig.metal.cells() == dot.metal.cells()
  expect world.undo() and world.rig == dot
}
