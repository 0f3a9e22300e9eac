// What counts as a stir. A rod makes one in two ways: by being dragged through the solution, and by
// pulling on the solution round it. Either makes the try hands-on.
part of world

pub const rod_radius: F32 = 1.5

// The rod pulls on solution this far from its middle.
pub const stirring_reach: F32 = 5

// How much of the way to the rod's velocity the nearest solution is pulled at each step.
const stirring_pull: F32 = 0.3

// Whether there's any solution within `reach` of a line.
pub fn World.has_solution_near(self, from: Vec2, to: Vec2, reach: F32) -> Bool {
  claim result == any cell: Cell {
    @bath.tank.is_wet(cell) and distance_to_segment(center_of(cell), from, to) < reach
  }

  @bath.tank.has_any(:liquid, cell => distance_to_segment(center_of(cell), from, to) < reach)
}

// A drag through the solution is a stir, even if it's over before the rod has caught up and pulled.
pub fn World.drag_rod(edit self, from: Vec2, to: Vec2) {
  claim marks_hands_on_just_if(old self, self, (old self).has_solution_near(from, to, rod_radius))
  claim identical(self, World { ..old self, clock: @clock })

  if @has_solution_near(from, to, rod_radius) { @clock.mark_hands_on() }
}

// Pulls the solution round a place toward a velocity, if there's any there.
pub fn World.stir(edit self, at: Vec2, velocity: Vec2) {
  spec is_felt = (old self).has_solution_near(at, at, stirring_reach)
  claim marks_hands_on_just_if(old self, self, is_felt) and (is_felt or identical(self, old self))
  claim identical(self, World { ..old self, flow: @flow, clock: @clock })

  if not @has_solution_near(at, at, stirring_reach) { return }
  @clock.mark_hands_on()
  @flow.push(at, stirring_reach, velocity, stirring_pull)
}
