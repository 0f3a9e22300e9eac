// What makes a try hands-on, and that one which isn't goes just as it would if left alone.
import shading { Vec2, vec2 }
import ./grips/held_bar { bar_under }
import ./hand { Hand, Tool }
import ./jeweler { drag, drawing_of, set_voltage }
import ./rig/designs { Design, middle }
import ./world { World }

test "a try is hands-on once the rig is changed or the bath stirred, after its clock has started" {
  (tool, path) = each(
    (Tool.move, [vec2(10.5, 27)].list()),
    (Tool.move, [vec2(110, 20), vec2(110, 30)].list()),
    (Tool.draw, [vec2(110, 30)].list()),
    (Tool.shield, [vec2(110, 30)].list()),
    (Tool.erase, [middle].list()),
    (Tool.wire, [middle].list()),
  )
  var early = World(:star), late = World(:star)
  early.set_supply(false)
  drag(edit early, tool, path)
  early.set_supply(true)
  early.step()
  expect not early.clock.is_hands_on

  late.step()
  late.set_supply(false)
  drag(edit late, tool, path)
  expect late.clock.is_hands_on
  late.strip()
  expect not late.clock.is_hands_on
}

test "a gesture that changes nothing and stirs nothing isn't hands-on" {
  var world = World(:star)
  world.step()
  for tool in [Tool.move, :erase, :wire] { drag(edit world, tool, [vec2(110, 30)]) }
  expect not world.clock.is_hands_on
}

test "a rod that was dragged before the clock started is hands-on if it's still in the solution" {
  var world = World(:star), hand = Hand()
  hand.press(edit world, :move, vec2(100, 15))
  hand.move(edit world, vec2(100, 25))
  for _ in 0..120 { hand.step(edit world) }
  world.step()
  expect not world.clock.is_hands_on
  hand.step(edit world)
  expect world.clock.is_hands_on
}

test "a tap on a bar that has no room to turn changes nothing, wherever it lands" {
  var world = World(:star)
  drag(edit world, :move, [vec2(10.5, 27), vec2(20.1, 12.7)])
  world.set_up(world.setup())
  world.step()
  for k in 0..20 { drag(edit world, :move, [vec2(20.1, 2 + F32(k) * 0.13)]) }
  expect not world.clock.is_hands_on and not world.is_altered and not world.can_undo()
}

test "a knob that's turned and turned back is hands-on, though no step came between" {
  var world = World(:star)
  world.step()
  set_voltage(edit world, 20)
  expect not world.clock.is_hands_on
  set_voltage(edit world, 21)
  set_voltage(edit world, 20)
  expect world.clock.is_hands_on
}

// Most of these are places where a tool may find nothing to do.
table Landmark | at: Vec2 {
  bar          | vec2(10.5, 27)
  above        | vec2(60, -8)
  surface      | vec2(60, 0)
  glass        | vec2(-1, 60)
  pendant      | vec2(72, 37)
  solution     | vec2(100, 50)
}

// In tenths of a cell.
type Offset = Int where -20 <= it <= 20
data Path { landmark: Landmark, offsets: [(Offset, Offset); 3] }

fn Path.places(self) -> List<Vec2> {
  @offsets.map(((x, y)) => @landmark.at + vec2(F32(x), F32(y)) / 10)
}

test "a gesture that never changes a cell, edge, wire or bar leaves no trace" (
  design: Design,
  path: Path,
) {
  set_time_limit(5m)
  var alone = World(design)
  alone.step()
  for tool in [Tool.draw, :shield, :erase, :wire] {
    var world = copy alone, hand = Hand(), is_changed = false
    for k, at in path.places() {
      if k == 0 { hand.press(edit world, tool, at) } else { hand.move(edit world, at) }
      if drawing_of(world) != drawing_of(alone) { is_changed = true }
    }

    hand.release(edit world)
    if drawing_of(world) != drawing_of(alone) { is_changed = true }
    expect (world.clock.is_hands_on, world.is_altered) == (is_changed, is_changed)
    expect is_changed or world == alone

    // The page saves only a rig that looks different, so no gesture may leave any other difference.
    expect world.rig.looks_like(alone.rig) == (world.rig == alone.rig)
  }
}

test "a drag of the rod is hands-on just if the solution feels it" (path: Path) {
  set_time_limit(5m)
  var alone = World(:star)
  alone.step()
  if bar_under(alone, path.places()[0]) is not none { return }

  var world = copy alone, hand = Hand()
  for k, at in path.places() {
    if k == 0 { hand.press(edit world, :move, at) } else { hand.move(edit world, at) }
    hand.step(edit world)
    world.step()
    alone.step()
  }

  hand.release(edit world)
  expect world.clock.is_hands_on == (world.flow != alone.flow) and not world.is_altered
  expect world.clock.is_hands_on or world == alone
  if path.places().all(at => at == path.places()[0]) { expect not world.clock.is_hands_on }
}

type Event =
  | press(Tool, Landmark)
  | move(Landmark)
  | lift
  | flip_supply
  | set_voltage(is_usual: Bool)
  | undo
  | strip

fn Event.happen(self, edit world: World, edit hand: Hand) {
  match self {
    :press(tool, landmark) => if hand.grip is :nothing { hand.press(edit world, tool, landmark.at) }
    :move(landmark) => hand.move(edit world, landmark.at)
    :lift => hand.release(edit world)
    :flip_supply => world.set_supply(not world.bath.is_switched_on)
    :set_voltage(is_usual) => set_voltage(edit world, if is_usual { 20 } else { 30 })
    :undo => world.undo()
    :strip => world.strip()
  }
}

test "a try that isn't hands-on has the coat that it would have had if left alone" (
  early: [Event; 3],
  late: [Event; 5],
) {
  set_time_limit(5m)
  var world = World(:star), hand = Hand(), alone: World? = none
  for event in early { event.happen(edit world, edit hand) }
  for event in late {
    for _ in 0..3 {
      hand.step(edit world)
      world.step()
      if world.clock.steps == 0 { continue }
      if alone is none { alone = copy world }
      if edit alone is some(twin) and not world.clock.is_hands_on {
        if twin.clock.steps < world.clock.steps { twin.step() }
        expect world.bath.coat == twin.bath.coat

        // The solution shows a difference long before the coat does.
        expect world.bath.dissolved == twin.bath.dissolved or not world.bath.is_switched_on
      }
    }

    event.happen(edit world, edit hand)
    if event is :strip { alone = none }
  }
}
