// What the pointer does to the world. Each tool's own work is in grips/.
import shading { Vec2 }
import ./grips/eraser { Erasing, erasing_for, has_erased, is_rub, reaches, spares_pendant }
import ./grips/held_bar { HeldBar, bar_under }
import ./grips/pen { Pen }
import ./grips/rod { StirringRod, is_rod_drag }
import ./rules/gauge { keeps_coat }
import ./world {
  World, is_untouched, is_untouched_or_hands_on, is_untouched_unless_rig_changes,
  remembers_last_stroke, stirring_reach,
}

// A gesture that goes this many cells is a drag, and a shorter one is a tap.
const shortest_drag: F32 = 1

pub type Tool = move | draw | shield | erase | wire

// What the hand holds during a gesture.
pub type Grip = nothing | bar(HeldBar) | rod(StirringRod) | pen(Pen) | plastic | eraser(Erasing)

spec fn Grip.is_stirring(self) -> Bool { self is :rod(held) and held.has_moved }

// `at` is none while the pointer is away from the tank. `travel` is how far this drag has gone.
pub type Hand { pub readonly at: Vec2? = none, pub readonly grip: Grip = :nothing, travel: F32 = 0 }

pub fn Hand.new() -> Hand { Hand {} }

pub fn Hand.press(edit self, edit world: World, tool: Tool, at: Vec2) {
  claim keeps_coat((old world).bath, world.bath)
  claim if world.rig.looks_like((old world).rig) { is_untouched(old world, world) }
  claim is_untouched_or_hands_on(old world, world)
  claim identical(@at, some(at)) and not @grip.is_stirring()
  claim if tool == :erase and reaches(old world, :plastic, at, at) {
    spares_pendant(old world, world)
  }

  // Each stroke of the eraser is decided afresh.
  spec erasing = erasing_for(old world, at, at)
  claim if tool == :erase {
    @grip == :eraser(erasing) and has_erased(old world, world, erasing, at, at)
  }

  claim if @grip is :eraser(:nothing_yet) { is_untouched(old world, world) }
  claim identical(world.history.before_gesture, some((old world).snapshot()))
  claim identical(world.history.before_stroke, (old world).history.before_stroke)

  world.begin_gesture()
  (@at, @travel) = (at, 0)
  @grip = match tool {
    :move => if bar_under(world, at) is some(held) { :bar(held) } else { :rod(StirringRod(at)) }
    :draw => :pen(Pen(at))
    :shield => :plastic
    :erase => :eraser(:nothing_yet)
    :wire => :nothing
  }

  match tool {
    :move => {}
    :draw | :shield | :erase => @move(edit world, at)
    :wire => world.change_rig((edit rig) => rig.toggle_clip(at))
  }
}

pub fn Hand.move(edit self, edit world: World, to: Vec2) {
  claim keeps_coat((old world).bath, world.bath)
  claim identical(@at, some(to)) and identical(world.history, (old world).history)
  claim is_untouched_or_hands_on(old world, world)
  claim old @grip is :rod(_) or is_untouched_unless_rig_changes(old world, world)

  // The hand keeps its grip, and that keeps its own rules.
  spec start = (old @at) else to
  claim match (old @grip, @grip) {
    (:nothing, :nothing) => identical(world, old world)
    (:rod(was), :rod(now)) => is_rod_drag(was, now, old world, world, start, to)
    (:eraser(was), :eraser(now)) => is_rub(was, now, old world, world, start, to)
    (:bar(_), :bar(_)) | (:pen(_), :pen(_)) | (:plastic, :plastic) => true
    else => false
  }

  from = @at else to
  @at = to
  @travel += (to - from).length()
  match edit @grip {
    :nothing => {}
    :bar(held) => held.carry(edit world, to)
    :rod(held) => held.drag(edit world, from, to)
    :pen(held) => held.draw(edit world, from, to)
    :plastic => world.change_rig((edit rig) => rig.draw_plastic(from, to))
    :eraser(erasing) => erasing.rub(edit world, from, to)
  }
}

pub fn Hand.release(edit self, edit world: World) {
  claim keeps_coat((old world).bath, world.bath)
  claim if old @grip is :nothing | :eraser(_) { is_untouched(old world, world) }
  claim remembers_last_stroke(old world, world)
    and is_untouched_unless_rig_changes(old world, world)
  claim is_untouched_or_hands_on(old world, world)

  match replace(edit @grip, :nothing) {
    :bar(held) if @travel < shortest_drag => held.turn(edit world)
    :pen(held) => held.lift(edit world, @travel)
    else => {}
  }

  world.end_gesture()
}

// Ends a gesture without finishing it, so that moving on or lifting changes nothing.
pub fn Hand.let_go(edit self) { @grip = :nothing }

// Lets go, and takes the tool off the tank, so that it has no ring.
pub fn Hand.leave(edit self) { (@at, @grip) = (none, :nothing) }

// Whether this stroke takes only plastic, or a press where the tool hovers would start such a one.
pub fn Hand.takes_only_plastic(self, world: World, tool: Tool) -> Bool {
  match @grip {
    :eraser(erasing) => erasing is :only_plastic
    :nothing => tool == :erase and @at is some(at) and erasing_for(world, at, at) is :only_plastic
    else => false
  }
}

// A rod stirs even while the pointer rests, so this is called at each step of the world.
pub fn Hand.step(edit self, edit world: World) {
  claim identical(world.bath, (old world).bath) and identical(world.history, (old world).history)
  claim is_untouched_or_hands_on(old world, world)
  claim (old @grip).is_stirring() or (identical(self, old self) and identical(world, old world))
  claim identical(world, old world)
    or (@grip is :rod(held) and (old world).has_solution_near(held.at, held.at, stirring_reach))

  if edit @grip is :rod(held) and @at is some(pointer) { held.follow(edit world, pointer) }
}
