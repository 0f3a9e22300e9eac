// What the pointer does to the world, with each tool.
import shading { Vec2 }
import ./rig/bar { Bar }
import ./rig/geometry { cell_near }
import ./rig/rig { Rig, is_under_eraser }
import ./rules/bath { BarId }
import ./rules/gauge { keeps_coat, thickness }
import ./rules/grid { Cell, Face }
import ./rules/reach { Stuff }
import ./world {
  World, is_untouched, is_untouched_or_hands_on, is_untouched_unless_rig_changes,
  marks_hands_on_just_if, remembers_last_stroke, rod_radius, step_seconds, stirring_reach,
}

pub type Tool = move | draw | shield | erase | wire

// What a stroke of the eraser takes. That's settled by the first thing that it reaches.
pub type Erasing = nothing_yet | only_plastic | everything

// A bar was at `center` when it was picked up by `held_at`. A rod follows the pointer, a little
// behind.
pub type Grip =
  | nothing
  | bar(id: BarId, center: Vec2, held_at: Vec2)
  | rod(at: Vec2, has_moved: Bool)
  | pen(path: List<Vec2>)
  | plastic
  | eraser(Erasing)

// `at` is none while the pointer is away from the tank. `travel` is how far this drag has gone.
pub type Hand { pub readonly at: Vec2? = none, pub readonly grip: Grip = :nothing, travel: F32 = 0 }

pub fn Hand.new() -> Hand { Hand {} }

// The bar that a press here would pick up.
pub fn bar_under(world: World, at: Vec2) -> BarId? { world.rig.bar_near(at, 2) }

// Whether the eraser's ring covers some stuff as it moves. The tank has no plastic behind silver.
fn reaches(world: World, stuff: Stuff, from: Vec2, to: Vec2) -> Bool {
  claim result == any cell: Cell {
    world.bath.tank.layout[cell] == stuff and is_under_eraser(cell, from, to)
  }

  world.bath.tank.has_any(stuff, cell => is_under_eraser(cell, from, to))
}

// What this movement settles, for a stroke that has reached nothing before it.
fn erasing_for(world: World, from: Vec2, to: Vec2) -> Erasing {
  spec reaches_plastic = reaches(world, :plastic, from, to)
  claim (result is :only_plastic) == reaches_plastic
  claim (result is :everything) == (reaches(world, :metal, from, to) and not reaches_plastic)

  if reaches(world, :plastic, from, to) { return :only_plastic }
  if reaches(world, :metal, from, to) { :everything } else { :nothing_yet }
}

// The silver, its wires and its coat are all just as they were.
spec fn spares_pendant(before: World, after: World) -> Bool {
  identical(after.rig.metal, before.rig.metal)
    and after.rig.clips == before.rig.clips
    and every face: Face {
      after.bath.coat[face] == before.bath.coat[face]
        and thickness(after.bath, face) == thickness(before.bath, face)
    }
}

// The plastic under the eraser has gone. So have the silver and wires, if it takes everything.
spec fn has_erased(before: World, after: World, erasing: Erasing, from: Vec2, to: Vec2) -> Bool {
  every cell: Cell {
    is_missed = not is_under_eraser(cell, from, to)
    is_spared = is_missed or erasing is not :everything
    after.rig.plastic.covers(cell) == (before.rig.plastic.covers(cell) and is_missed)
      and after.rig.metal.covers(cell) == (before.rig.metal.covers(cell) and is_spared)
      and after.rig.clips.has(cell) == (before.rig.clips.has(cell) and is_spared)
  }
}

pub fn Hand.press(edit self, edit world: World, tool: Tool, at: Vec2) {
  claim keeps_coat((old world).bath, world.bath)
  claim if world.rig.looks_like((old world).rig) { is_untouched(old world, world) }
  claim is_untouched_or_hands_on(old world, world)
  claim identical(@at, some(at)) and @grip is not :rod(_, true)
  claim if tool == :erase and reaches(old world, :plastic, at, at) {
    spares_pendant(old world, world)
  }

  // Each stroke of the eraser is decided afresh.
  spec erasing = erasing_for(old world, at, at)
  claim if tool == :erase {
    @grip == :eraser(erasing) and has_erased(old world, world, erasing, at, at)
  }

  claim if @grip is :eraser(:nothing_yet) { is_untouched(old world, world) }
  claim identical(world.history.before_gesture, some((old world).snapshot()))
  claim identical(world.history.before_stroke, (old world).history.before_stroke)

  world.begin_gesture()
  (@at, @travel) = (at, 0)
  @grip = match tool {
    :move => if bar_under(world, at) is some(id) {
      :bar(id, world.rig.bars[id].center, at)
    } else {
      :rod(at, has_moved: false)
    }
    :draw => :pen([at])
    :shield => :plastic
    :erase => :eraser(:nothing_yet)
    :wire => :nothing
  }

  match tool {
    :move => {}
    :draw | :shield | :erase => @move(edit world, at)
    :wire => change_rig(edit world, (edit rig) => rig.toggle_clip(at))
  }
}

pub fn Hand.move(edit self, edit world: World, to: Vec2) {
  claim keeps_coat((old world).bath, world.bath)
  claim identical(@at, some(to)) and identical(world.history, (old world).history)
  claim if old @grip is :nothing { @grip is :nothing and identical(world, old world) }
  claim is_untouched_or_hands_on(old world, world)

  // The eraser keeps to what it has settled on.
  spec start = (old @at) else to
  claim if old @grip is :eraser(so_far) {
    settled = if so_far is :nothing_yet { erasing_for(old world, start, to) } else { so_far }
    @grip == :eraser(settled) and has_erased(old world, world, settled, start, to)
  }

  // A stroke that reaches plastic first does no harm, on its way there or from then on.
  claim if @grip is :eraser(:nothing_yet) { identical(world, old world) }
  claim if @grip is :eraser(:only_plastic) { spares_pendant(old world, world) }

  // A drag through the solution is a stir, even if it's over before the rod has caught up.
  spec is_stir =
    old @grip is :rod(..) and to != start and (old world).has_solution_near(start, to, rod_radius)
  claim if is_stir {
    marks_hands_on_just_if(old world, world, true)
  } else {
    is_untouched_unless_rig_changes(old world, world)
  }

  claim if old @grip is :rod(_, had_moved) {
    @grip is :rod(_, has_moved) and has_moved == (had_moved or to != start)
  }

  from = @at else to
  @at = to
  @travel += (to - from).length()
  match edit @grip {
    :nothing => {}
    :rod(_, has_moved) => if to != from {
      has_moved = true
      world.drag_rod(from, to)
    }
    :bar(id, center, held_at) => drag_bar(edit world, id, center + (to - held_at))
    :pen(path) => {
      if (to - path[path.size - 1]).length() > 1 { path.push(to) }
      change_rig(edit world, (edit rig) => rig.draw_metal(from, to))
    }
    :plastic => change_rig(edit world, (edit rig) => rig.draw_plastic(from, to))
    :eraser(erasing) => {
      if erasing is :nothing_yet { erasing = erasing_for(world, from, to) }
      rub_out(edit world, erasing, from, to)
    }
  }
}

pub fn Hand.release(edit self, edit world: World) {
  claim keeps_coat((old world).bath, world.bath)
  claim if old @grip is :nothing | :eraser(_) { is_untouched(old world, world) }
  claim remembers_last_stroke(old world, world)
    and is_untouched_unless_rig_changes(old world, world)
  claim is_untouched_or_hands_on(old world, world)

  match replace(edit @grip, :nothing) {
    :bar(id, _, _) if @travel < 1 => turn_bar(edit world, id)
    :pen(path) => finish_drawing(edit world, path, @travel)
    else => {}
  }

  world.end_gesture()
}

// Ends a gesture without finishing it, so that moving on or lifting changes nothing.
pub fn Hand.let_go(edit self) { @grip = :nothing }

pub fn Hand.leave(edit self) { (@at, @grip) = (none, :nothing) }

// Whether this stroke takes only plastic, or a press where the tool hovers would start such a one.
pub fn Hand.takes_only_plastic(self, world: World, tool: Tool) -> Bool {
  match @grip {
    :eraser(erasing) => erasing is :only_plastic
    :nothing => tool == :erase and @at is some(at) and erasing_for(world, at, at) is :only_plastic
    else => false
  }
}

// Once the rod has moved, it stirs for as long as it's held, so this is called at each step of the
// world.
pub fn Hand.step(edit self, edit world: World) {
  claim identical(world.bath, (old world).bath) and identical(world.history, (old world).history)
  claim is_untouched_or_hands_on(old world, world)
  claim old @grip is :rod(_, true) or (identical(self, old self) and identical(world, old world))
  claim identical(world, old world)
    or (@grip is :rod(at, _) and (old world).has_solution_near(at, at, stirring_reach))

  if edit @grip is :rod(at, has_moved) and has_moved and @at is some(goal) {
    velocity = (goal - at) * 14
    at += velocity * step_seconds
    world.stir(at, velocity * (24 / max(velocity.length(), 24)))
  }
}

fn change_rig(edit world: World, change: fn(edit Rig)) {
  var rig = copy world.rig
  change(edit rig)
  world.rearrange(rig)
}

// Even a cut that takes no cell reshapes the silver's edge, so none is made until it's settled.
fn rub_out(edit world: World, erasing: Erasing, from: Vec2, to: Vec2) {
  match erasing {
    :nothing_yet => {}
    :only_plastic => change_rig(edit world, (edit rig) => rig.erase_plastic(from, to))
    :everything => change_rig(edit world, (edit rig) => rig.erase(from, to))
  }
}

fn drag_bar(edit world: World, id: BarId, center: Vec2) {
  change_rig(edit world, (edit rig) => _ = rig.move_bar(id, Bar { ..rig.bars[id], center }))
}

fn turn_bar(edit world: World, id: BarId) {
  turned = Bar { ..world.rig.bars[id], is_upright: not world.rig.bars[id].is_upright }
  change_rig(edit world, (edit rig) => _ = rig.move_bar(id, turned))
}

// A line that ends where it began is filled in. If nothing has a wire yet, the drawing gets one.
fn finish_drawing(edit world: World, path: [Vec2], length: F32) {
  is_closed = length > 20 and (path[0] - path[path.size - 1]).length() < 5
  change_rig(edit world, (edit rig) => {
    if is_closed { rig.fill_metal(path) }
    top = path.filter(at => rig.metal.covers(cell_near(at))).min_by(at => at.y)
    if rig.clips.is_empty() and top is some(at) { rig.toggle_clip(at) }
  })
}
