// The eraser, which spares the silver if it reaches plastic first.
import shading { Vec2 }
import ../rig/rig { is_under_eraser }
import ../rules/gauge { thickness }
import ../rules/grid { Cell, Face }
import ../rules/reach { Stuff }
import ../world { World }

// What a stroke of the eraser takes. That's settled by the first thing that it reaches.
pub type Erasing = nothing_yet | only_plastic | everything

// Whether the eraser's ring covers some stuff as it moves. The tank has no plastic behind silver.
pub fn reaches(world: World, stuff: Stuff, from: Vec2, to: Vec2) -> Bool {
  claim result == any cell: Cell {
    world.bath.tank.layout[cell] == stuff and is_under_eraser(cell, from, to)
  }

  world.bath.tank.has_any(stuff, cell => is_under_eraser(cell, from, to))
}

// What this movement settles, for a stroke that has reached nothing before it.
pub fn erasing_for(world: World, from: Vec2, to: Vec2) -> Erasing {
  spec reaches_plastic = reaches(world, :plastic, from, to)
  claim (result is :only_plastic) == reaches_plastic
  claim (result is :everything) == (reaches(world, :metal, from, to) and not reaches_plastic)

  if reaches(world, :plastic, from, to) { return :only_plastic }
  if reaches(world, :metal, from, to) { :everything } else { :nothing_yet }
}

// The silver, its wires and its coat are all just as they were.
pub spec fn spares_pendant(before: World, after: World) -> Bool {
  identical(after.rig.metal, before.rig.metal)
    and after.rig.clips == before.rig.clips
    and every face: Face {
      after.bath.coat[face] == before.bath.coat[face]
        and thickness(after.bath, face) == thickness(before.bath, face)
    }
}

// The plastic under the eraser has gone. So have the silver and wires, if it takes everything.
pub spec fn has_erased(
  before: World,
  after: World,
  erasing: Erasing,
  from: Vec2,
  to: Vec2,
) -> Bool {
  every cell: Cell {
    is_missed = not is_under_eraser(cell, from, to)
    is_spared = is_missed or erasing is not :everything
    after.rig.plastic.covers(cell) == (before.rig.plastic.covers(cell) and is_missed)
      and after.rig.metal.covers(cell) == (before.rig.metal.covers(cell) and is_spared)
      and after.rig.clips.has(cell) == (before.rig.clips.has(cell) and is_spared)
  }
}

// One movement of the eraser, which takes its stroke from `so_far` to `settled`.
pub spec fn is_rub(
  so_far: Erasing,
  settled: Erasing,
  before: World,
  after: World,
  from: Vec2,
  to: Vec2,
) -> Bool {
  // It keeps to what it has settled on.
  is_kept_to = settled
    == if so_far is :nothing_yet { erasing_for(before, from, to) } else { so_far }

  // A stroke that reaches plastic first does no harm, on its way there or from then on.
  is_harmless = match settled {
    :nothing_yet => identical(after, before)
    :only_plastic => spares_pendant(before, after)
    :everything => true
  }

  is_kept_to and is_harmless and has_erased(before, after, settled, from, to)
}

// Even a cut that takes no cell reshapes the silver's edge, so none is made until it's settled.
pub fn Erasing.rub(edit self, edit world: World, from: Vec2, to: Vec2) {
  if self is :nothing_yet { self = erasing_for(world, from, to) }
  match self {
    :nothing_yet => {}
    :only_plastic => world.change_rig((edit rig) => rig.erase_plastic(from, to))
    :everything => world.change_rig((edit rig) => rig.erase(from, to))
  }
}
