// Tries that the jeweler has touched, beside the same tries left alone.
import shading { Vec2, vec2 }
import ./hand { Hand, Tool }
import ./jeweler { drawing_of }
import ./rig/designs { Design }
import ./world { World }

// Most of these are places where a tool may find nothing to do.
table Spot | at: Vec2 {
  bar      | vec2(10.5, 27)
  above    | vec2(60, -8)
  surface  | vec2(60, 0)
  glass    | vec2(-1, 60)
  pendant  | vec2(72, 37)
  solution | vec2(100, 50)
}

type Tenths = Int where -20 <= it <= 20
data Path { spot: Spot, offsets: [(Tenths, Tenths); 3] }

fn Path.places(self) -> List<Vec2> {
  @offsets.map(((x, y)) => @spot.at + vec2(F32(x), F32(y)) / 10)
}

test "a gesture that never changes a cell, edge, wire or bar leaves no trace" (
  design: Design,
  path: Path,
) {
  set_time_limit(5m)
  var alone = World(design)
  alone.step()
  for tool in [Tool.draw, :shield, :erase, :wire] {
    var world = copy alone, hand = Hand(), is_changed = false
    for k, at in path.places() {
      if k == 0 { hand.press(edit world, tool, at) } else { hand.move(edit world, at) }
      if drawing_of(world) != drawing_of(alone) { is_changed = true }
    }

    hand.release(edit world)
    if drawing_of(world) != drawing_of(alone) { is_changed = true }
    expect (world.is_hands_on, world.is_altered) == (is_changed, is_changed)
    expect is_changed or world == alone
  }
}
