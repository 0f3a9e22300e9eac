import shading { vec2 }
import ../jeweler { are_within_a_fifth, careful_rig, set_voltage }
import ../rig/designs { Design }
import ../rules/tank { surface }
import ../world { World, step_seconds }

// Each two points that face the same cell at about the same slant, and that gain within a twentieth
// of each other from fresh solution.
fn alike_walls(world: World) -> List<(Point, Point)> {
  var bath = copy world.bath, cathode = Cathode(), pairs = List<(Point, Point)>()
  _ = cathode.plate(edit bath, world.outline, world.field, world.knobs.volts(), step_seconds)
  for k, a in world.outline {
    for b in world.outline[..k] {
      if a.outside != b.outside or (area_of(bath, a) - area_of(bath, b)).abs() > 0.05 { continue }
      (first, second) = (cathode.growth[a.face].rate, cathode.growth[b.face].rate)
      if (first - second).abs() < first / 20 { pairs.push((a, b)) }
    }
  }

  pairs
}

// Empties the cells along the outline, and then plates while each is fed so many grains a step.
fn plated_from_a_trickle(world: World, grains: Size) -> Bath {
  var bath = copy world.bath, cathode = Cathode()
  fronts = Set.of(world.outline.map(point => point.outside))
  for cell in fronts { bath.carry(cell, surface, full_strength) }
  for _ in 0..max(4000 / grains, 40) {
    for cell in fronts { bath.carry(surface, cell, grains) }
    _ = cathode.plate(edit bath, world.outline, world.field, world.knobs.volts(), step_seconds)
  }

  bath
}

test "walls that gain alike from fresh solution gain alike from the palest" {
  set_time_limit(8m)
  var world = careful_rig(each(Design.star, :maple, :heart, :key, :moon))
  set_voltage(edit world, each(7, 40))
  for _ in 0..60 { world.step() }
  world.strip()

  pairs = alike_walls(world)
  bath = plated_from_a_trickle(world, each(1, 3, 40, 1000))
  expect not pairs.is_empty()
  for (a, b) in pairs {
    expect are_within_a_fifth(bath.coat[a.face], bath.coat[b.face])
  }
}

// Each wall of the slit is a whole side of the outline away from the one that faces it. One long
// moment asks for more than the slit holds, so a wall that was served first would take it all.
test "the two walls of a slit share its copper, however far apart they are along the outline" {
  var world = World(:blank)
  world.change_rig((edit rig) => {
    for x in [F32(70), 75] {
      rig.draw_metal(vec2(x, 35), vec2(x, 39))
      rig.toggle_clip(vec2(x, 37))
    }
  })

  world.step()
  var bath = copy world.bath, cathode = Cathode()
  _ = cathode.plate(edit bath, world.outline, world.field, world.knobs.volts(), 1e9)
  for row in 35..39 {
    slit = grid.cell_at(72, row)
    (left, right) = (grid.face_of(slit - 1, grid.east), grid.face_of(slit + 1, grid.west))
    expect bath.dissolved[slit] <= 1
    expect are_within_a_fifth(bath.coat[left], bath.coat[right])
  }
}
