// A bar that has been picked up, to be carried or turned.
import shading { Vec2 }
import ../rig/bar { Bar }
import ../rules/bath { BarId }
import ../world { World }

// A press picks up a bar from this many cells away.
const pickup_reach: F32 = 2

// It was at `center` when it was picked up by `held_at`.
pub type HeldBar { id: BarId, center: Vec2, held_at: Vec2 }

// The bar that a press here would pick up.
pub fn bar_under(world: World, at: Vec2) -> HeldBar? {
  id = try world.rig.bar_near(at, pickup_reach)
  HeldBar { id, center: world.rig.bars[id].center, held_at: at }
}

pub fn HeldBar.carry(self, edit world: World, to: Vec2) {
  @place(edit world, Bar { ..world.rig.bars[@id], center: @center + (to - @held_at) })
}

pub fn HeldBar.turn(self, edit world: World) {
  bar = world.rig.bars[@id]
  @place(edit world, Bar { ..bar, is_upright: not bar.is_upright })
}

// If something is in the way, the bar stays where it is.
fn HeldBar.place(self, edit world: World, bar: Bar) {
  world.change_rig((edit rig) => _ = rig.move_bar(@id, bar))
}
