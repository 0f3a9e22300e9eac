// The solution's own motion. Spent solution is light and rises, and rich solution sinks.
import shading { Vec2, vec2 }
import ../rig/geometry { cell_near, center_of }
import ../rules/bath { Bath }
import ../rules/grid { Cell, cell_count, columns }
import ../rules/tank { Tank }
import ./relaxation { Relaxation }

// In cells a second. Any faster, and a cell could be emptied in a single step.
const top_speed = 24.0

// How fast clear water would gather speed as it rose through fresh solution.
const buoyancy = 9.0
const viscosity = 0.5
const drag = 0.12

// Speeds are in cells a second, through each cell's east and south faces.
pub type Flow { pub readonly east: List<F64>, pub readonly south: List<F64>, pressure: Relaxation }

pub fn Flow.new(tank: Tank) -> Flow {
  still = List.filled(cell_count, 0.0)
  Flow { east: still, south: still, pressure: Relaxation(tank) }
}

pub fn Flow.fit(edit self, tank: Tank) { @pressure.fit(tank) }

pub fn Flow.velocity(self, at: Vec2) -> Vec2 {
  cell = cell_near(at)
  within = (at - center_of(cell) + 0.5).map(shading.saturate)
  vec2(
    shading.mix(F32(@east[cell - 1]), F32(@east[cell]), within.x),
    shading.mix(F32(@south[cell - columns]), F32(@south[cell]), within.y),
  )
}

// Drags the solution around a place toward a velocity. With a `grip` of 1, its middle gets there.
pub fn Flow.push(edit self, at: Vec2, radius: F32, velocity: Vec2, grip: F32) {
  (first, last) = (cell_near(at - radius), cell_near(at + radius))
  for row in grid.row_of(first)..=grid.row_of(last) {
    for column in grid.column_of(first)..=grid.column_of(last) {
      cell = grid.cell_at(column, row)
      pull = F64(grip * max(1 - (center_of(cell) - at).length_squared() / (radius * radius), 0))
      @east[cell] += (F64(velocity.x) - @east[cell]) * pull
      @south[cell] += (F64(velocity.y) - @south[cell]) * pull
    }
  }
}

pub fn Flow.step(edit self, bath: Bath, seconds: F64) {
  @coast(bath, seconds)
  @keep_volume(bath.tank)
}

// The solution carries its own speed along with it.
fn Flow.coast(edit self, bath: Bath, seconds: F64) {
  east = replace(edit @east, List.filled(cell_count, 0.0))
  south = replace(edit @south, List.filled(cell_count, 0.0))
  tank = bath.tank
  mixed = F64(bath.mixed_strength())
  for cell in columns + 1..cell_count - columns - 1 {
    if not tank.is_wet(cell) { continue }
    if tank.is_wet(cell + 1) {
      down = (south[cell] + south[cell + 1] + south[cell - columns] + south[cell - columns + 1]) / 4
      @east[cell] = limited(east[cell] + change_in(east, cell, east[cell], down) * seconds)
    }

    if tank.is_wet(cell + columns) {
      across = (east[cell] + east[cell - 1] + east[cell + columns] + east[cell + columns - 1]) / 4
      heaviness = F64(bath.dissolved[cell] + bath.dissolved[cell + columns]) / (2 * mixed) - 1
      change = change_in(south, cell, across, south[cell]) + heaviness * buoyancy
      @south[cell] = limited(south[cell] + change * seconds)
    }
  }
}

fn limited(speed: F64) -> F64 { speed.clamp(-top_speed, top_speed) }

// Fast solution is given more viscosity, or the grid couldn't keep up with it.
fn change_in(speeds: [F64], cell: Cell, across: F64, down: F64) -> F64 {
  here = speeds[cell]
  (left, right) = (speeds[cell - 1], speeds[cell + 1])
  (above, below) = (speeds[cell - columns], speeds[cell + columns])
  (left + right - 2 * here) * (viscosity + across.abs() * 0.22)
    + (above + below - 2 * here) * (viscosity + down.abs() * 0.22)
    - (across * (right - left) + down * (below - above)) / 2
    - here * drag
}

// Pressure builds wherever more flows in than out, until it has turned the excess aside.
fn Flow.keep_volume(edit self, tank: Tank) {
  for cell in columns..cell_count - columns {
    inflow = @east[cell - 1] - @east[cell] + @south[cell - columns] - @south[cell]
    @pressure.hold(cell, inflow, 0.001)
  }

  // With more overshoot, the ringing feeds back through the speeds and grows.
  @pressure.sweep(7, 1.6)
  pressures = @pressure.values
  for cell in columns..cell_count - columns {
    if not tank.is_wet(cell) { continue }
    if tank.is_wet(cell + 1) {
      @east[cell] = limited(@east[cell] + pressures[cell] - pressures[cell + 1])
    }

    if tank.is_wet(cell + columns) {
      @south[cell] = limited(@south[cell] + pressures[cell] - pressures[cell + columns])
    }
  }
}
