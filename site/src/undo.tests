// Taking back a stroke, from the hand to the copper.
import shading { Vec2, vec2 }
import ./hand { Hand, Tool }
import ./jeweler {
  careful_rig, cells_of, drag, drawing_of, grains_per_second, plate_to_verdict, run_for,
  set_voltage, survey_of,
}
import ./rig/bar { Bar }
import ./rig/designs { Design, middle }
import ./rules/gauge
import ./rules/grid { Face, face_count }
import ./world { World, spend_bars_on }

fn half_done_star() -> World {
  var world = careful_rig(:star)
  run_for(edit world, 40)
  expect cells_of(world, :metal) == 748 and world.rig.clips.size == 1
  expect figures_of(world) == (88, 60, 154)
  world
}

// The coat's milligrams, and its thinnest and thickest in tenths of a micron.
fn figures_of(world: World) -> (Int, Int, Int) {
  survey = survey_of(world)
  (
    gauge.tally(world.bath).coat,
    (survey.thinnest.nanometers + 50) / 100,
    (survey.thickest.nanometers + 50) / 100,
  )
}

test "a tip that was erased comes back with its coat, and the try goes on to its verdict" {
  set_time_limit(5m)
  var world = half_done_star()
  drag(edit world, :erase, [vec2(86, 32), vec2(97, 30)])
  expect cells_of(world, :metal) == 704 and figures_of(world).0 == 78
  run_for(edit world, 2)
  expect world.undo()
  expect cells_of(world, :metal) == 748 and figures_of(world) == (92, 63, 162)
  expect world.clock.seconds() == 42

  expect plate_to_verdict(edit world, 78) == 38 and world.clock.is_hands_on
}

test "a wire that was erased comes back, and the coat is just as it was" {
  set_time_limit(5m)
  before = half_done_star()
  var world = copy before
  drag(edit world, :erase, [vec2(72.5, 14), vec2(72.5, 24)])
  expect cells_of(world, :metal) == 697 and world.rig.clips.is_empty()
  expect figures_of(world).0 == 80
  run_for(edit world, 10)
  expect world.undo()
  expect world.rig == before.rig and world.bath.coat == before.bath.coat
  expect figures_of(world) == (88, 60, 154) and world.clock.seconds() == 50
}

test "outline that was drawn over comes back with its coat" {
  set_time_limit(5m)
  var world = half_done_star()
  drag(edit world, :draw, [vec2(72.5, 44), vec2(72.5, 58)])
  expect cells_of(world, :metal) == 780 and figures_of(world).1 == 0
  run_for(edit world, 2)
  expect world.undo()
  expect cells_of(world, :metal) == 748 and figures_of(world).1 == 60
  expect world.point_on(survey_of(world).thinnest.face) is some(point)
    and (point.at - vec2(72.5, 48)).length() < 2
}

test "a bar goes back the whole way, whatever has been stirred, missed or turned since" {
  set_time_limit(5m)
  var world = half_done_star()
  drag(edit world, :move, List.filled_by(21, k => vec2(104, 16).mix(vec2(110, 30), F32(k) / 20)))
  expect world.rig.bars[1] == Bar { center: vec2(110, 30) }
  drag(edit world, :move, [vec2(15, 20), vec2(15, 40)])
  drag(edit world, :erase, [vec2(20, 37)])
  set_voltage(edit world, 10)
  expect world.undo()
  expect world.rig.bars[1] == Bar { center: vec2(104, 16) } and world.drive() == 1.0
  expect not world.can_undo() and not world.undo()
}

test "the coat that comes back is the one at the press, though the stroke took its time" {
  var world = World(:star), hand = Hand()
  run_for(edit world, 3)
  before = copy world
  tip = jeweler.point_at(world, middle + vec2(-23, -6)).face
  expect before.cathode.growth[tip].roughness > 0

  hand.press(edit world, :erase, middle)
  run_for(edit world, 1)
  hand.move(edit world, middle + vec2(-23, -6))
  expect not world.can_undo() and not world.undo()
  hand.release(edit world)
  expect world.bath.coat[tip] == 0 and world.undo()
  expect gauge.thickness(world.bath, tip) == gauge.thickness(before.bath, tip)
  expect world.cathode.growth[tip].roughness == before.cathode.growth[tip].roughness
}

test "an undo is hands-on once the clock has started, though the stroke wasn't" {
  var world = World(:star)
  drag(edit world, :shield, [vec2(110, 30)])
  has_started = each(false, true)
  if has_started { world.step() }
  expect not world.clock.is_hands_on and world.undo()
  expect world.clock.is_hands_on == has_started
}

test "a gesture that was under way at a strip or a hanging can't be undone" {
  var world = World(:star), hand = Hand()
  drag(edit world, :shield, [vec2(110, 30)])
  run_for(edit world, 1)
  hand.press(edit world, :erase, middle + vec2(-23, -6))
  if each(true, false) { world.strip() } else { world.hang(:heart) }
  hand.move(edit world, middle)
  hand.release(edit world)
  expect not world.undo() and world.bath.coat.sum() == 0
}

test "a gesture that leaves every cell, edge, wire and bar as it was doesn't use up the undo" {
  (tool, path) = each(
    (Tool.draw, [vec2(10.5, 27)].list()),
    (Tool.draw, [vec2(-2, 30), vec2(-2, 50)].list()),
    (Tool.draw, [vec2(80, 36), vec2(72, 37), vec2(80, 48)].list()),
    (Tool.shield, [vec2(10.5, 27)].list()),
    (Tool.shield, [vec2(60, -3)].list()),
    (Tool.wire, [vec2(110, 30)].list()),
    (Tool.move, [vec2(10.5, 27), vec2(10.5, 20), vec2(10.5, 27)].list()),
  )
  var world = World(:star)
  drag(edit world, :erase, [vec2(86, 32), vec2(97, 30)])
  drag(edit world, tool, path)
  expect cells_of(world, :metal) == 704 and world.rig.plastic.is_empty()
  expect world.undo() and world.rig == World(:star).rig and not world.is_altered
}

test "a stroke that moves a smooth edge, but takes in no cell, is undone by itself" {
  var world = World(:blank)
  drag(edit world, :draw, [vec2(72, 37)])
  dot = copy world.rig
  drag(edit world, :draw, [vec2(72.05, 37)])
  expect world.rig.metal.cells() == dot.metal.cells()
  expect world.undo() and world.rig == dot
}

// A face's grains, its thickness and how much of that is rough.
fn coat_on(world: World, face: Face) -> (Size, Int, F64) {
  (world.bath.coat[face], gauge.thickness(world.bath, face), world.cathode.growth[face].roughness)
}

// Undoes a stroke that began at `pressed`, and checks the coat that this leaves on every face.
fn expect_undo_to(edit world: World, pressed: World) {
  stroked = copy world
  expect world.undo() and not world.can_undo()
  expect world.rig == pressed.rig and world.outline == pressed.outline
  expect world.is_altered == pressed.is_altered and world.clock.steps == stroked.clock.steps
  for face in 0..face_count {
    if not pressed.bath.tank.is_outline(face) {
      expect coat_on(world, face) == (0, 0, 0.0)
    } else if stroked.bath.tank.is_outline(face) {
      expect coat_on(world, face) == coat_on(stroked, face)
    } else {
      expect coat_on(world, face) == coat_on(pressed, face)
    }
  }
}

// In cells from the pendant's middle, so that strokes often meet it.
type Offset = Int where -25 <= it <= 25
type Step = gesture(Tool, [(Offset, Offset); 2]) | tap_bar | undo | strip

test "after any gestures, an undo brings back the rig and the lost coat, and nothing else" (
  design: Design,
  steps: [Step; 5],
) {
  set_time_limit(5m)
  var world = World(design), last: World? = none
  set_voltage(edit world, 40)
  for step in steps.list() + [Step.undo] {
    for _ in 0..4 { world.step() }
    pressed = copy world
    match step {
      :gesture(tool, path) => {
        drag(edit world, tool, path.map(((x, y)) => middle + vec2(F32(x), F32(y))))
      }
      :tap_bar => drag(edit world, :move, [world.rig.bars[3].center])
      :undo => if last.take() is some(before) { expect_undo_to(edit world, before) }
      :strip => {
        world.strip()
        last = none
      }
    }

    if step is :gesture(_, _) | :tap_bar and drawing_of(world) != drawing_of(pressed) {
      last = pressed
    }

    expect world.can_undo() == (last is not none)
  }
}

// Two rods, each with a wire and a rough coat. The left one has had the rest of the bars, or not.
fn two_rods(is_left_heavy: Bool) -> World {
  var world = World(:blank)
  drag(edit world, :draw, [vec2(45, 15), vec2(45, 60)])
  drag(edit world, :draw, [vec2(100, 15), vec2(100, 60)])
  drag(edit world, :wire, [vec2(100, 15)])
  set_voltage(edit world, 40)
  run_for(edit world, 2)
  if is_left_heavy { spend_bars_on(edit world, vec2(47, 30)) }
  world
}

fn lose_left_rod_and_bars(edit world: World) {
  drag(edit world, :erase, [vec2(45, 15), vec2(45, 60)])
  spend_bars_on(edit world, vec2(102, 30))
}

test "a coat comes back whole after the bars are used up, and a strip makes the solution good" {
  pressed = two_rods(is_left_heavy: false)
  var world = copy pressed
  lose_left_rod_and_bars(edit world)
  expect_undo_to(edit world, pressed)
  expect gauge.tally(world.bath).solution < 750

  world.strip()
  expect gauge.tally(world.bath) == gauge.Tally { bars: 2000, solution: 760, coat: 0 }
}

test "a coat that outweighs all the loose copper comes back thinner, and the tank recovers" {
  pressed = two_rods(is_left_heavy: true)
  left_rod = pressed.outline.filter(point => point.at.x < 70).map(point => point.face)
  var world = copy pressed
  lose_left_rod_and_bars(edit world)
  share = F64(world.bath.dissolved.sum()) / F64(left_rod.sum(face => pressed.bath.coat[face]))
  expect share < 0.5 and left_rod.any(face => coat_on(pressed, face).2 > 1000)

  expect world.undo() and world.rig == pressed.rig and gauge.tally(world.bath).coat == 2760
  for face in left_rod {
    ((grains, _, rough), (had, _, was_rough)) = (coat_on(world, face), coat_on(pressed, face))
    expect (F64(grains) - share * F64(had)).abs() <= 1 and (rough - share * was_rough).abs() < 1
  }

  run_for(edit world, 5)
  world.strip()
  expect gauge.tally(world.bath) == gauge.Tally { bars: 2000, solution: 760, coat: 0 }
  run_for(edit world, 1)
  expect grains_per_second(world) > 1_000_000
}
