// The stirring rod, which follows the pointer, a little behind.
import shading { Vec2 }
import ../world {
  World, is_untouched_unless_rig_changes, marks_hands_on_just_if, rod_radius, step_seconds,
}

// The rod's speed in cells a second, for each cell that it's behind the pointer.
const speed_per_cell_behind: F32 = 14

// However fast the rod goes, it pulls the solution no faster than this many cells a second.
const fastest_pull: F32 = 24

pub type StirringRod { pub readonly at: Vec2, pub readonly has_moved: Bool = false }

pub fn StirringRod.new(at: Vec2) -> StirringRod { StirringRod { at } }

// One movement of the pointer that holds the rod, which is a stir if it goes through the solution.
pub spec fn is_rod_drag(
  was: StirringRod,
  now: StirringRod,
  before: World,
  after: World,
  from: Vec2,
  to: Vec2,
) -> Bool {
  is_stir = to != from and before.has_solution_near(from, to, rod_radius)
  now.has_moved == (was.has_moved or to != from)
    and if is_stir {
      marks_hands_on_just_if(before, after, true)
    } else {
      is_untouched_unless_rig_changes(before, after)
    }
}

pub fn StirringRod.drag(edit self, edit world: World, from: Vec2, to: Vec2) {
  if to == from { return }
  @has_moved = true
  world.drag_rod(from, to)
}

// Takes one step toward the pointer. Once the rod has moved, it stirs for as long as it's held.
pub fn StirringRod.follow(edit self, edit world: World, pointer: Vec2) {
  if not @has_moved { return }
  velocity = (pointer - @at) * speed_per_cell_behind
  @at += velocity * step_seconds
  world.stir(@at, velocity * (fastest_pull / max(velocity.length(), fastest_pull)))
}
