// How dissolved copper gets from cell to cell.
import ../rules/bath { Bath, full_strength }
import ../rules/grid { Cell, cell_count, columns }
import ./cathode { grains_per_volt }
import ./flow { Flow }

// In square cells a second.
const diffusion = 0.3

// Air also sets off eddies that are too fine for the grid, and so act as more diffusion. They reach
// into a narrow notch, where the flow has no room to turn. This is how much full air adds.
const eddies = 2.0

// Copper carries this share of the current through the solution, and acid carries the rest. But all
// the current that reaches the pendant lays copper, so it's used there faster than it's brought.
const copper_share = 0.4

// All the moves are worked out from how things stood beforehand, so that none depends on its turn.
pub fn spread(edit bath: Bath, potentials: [F64], flow: Flow, volts: F64, air: F64, seconds: F64) {
  claim bath.coat == (old bath).coat

  held = bath.dissolved.map(grains => F64(grains))
  mixed = F64(bath.mixed_strength())
  mobility = copper_share * volts * grains_per_volt / full_strength
  for cell in columns..cell_count - columns {
    if not bath.tank.is_wet(cell) { continue }
    for direction in 0..2 {
      next = cell + if direction == 0 { 1 } else { columns }
      if not bath.tank.is_wet(next) { continue }
      speed = if direction == 0 { flow.east[cell] } else { flow.south[cell] }
      drift = (potentials[cell] - potentials[next]) * mobility
      diffused = (held[cell] - held[next]) * (diffusion + eddies * air)
      drawn = drift * held[if drift > 0 { cell } else { next }]
      exchange(
        edit bath,
        cell,
        next,
        (diffused + drawn + swept(held, mixed, cell, next, speed)) * seconds,
      )
    }
  }
}

// How many grains a second the flow takes from one cell to the next. Only the difference from the
// `mixed` strength is counted. That comes to the same in a flow that keeps its volume, and it stops
// the solver's small errors from piling copper up.
fn swept(held: [F64], mixed: F64, cell: Cell, next: Cell, speed: F64) -> F64 {
  from = if speed > 0 { cell } else { next }
  stride = if speed > 0 { next - cell } else { cell - next }
  (behind, ahead) = (held[from] - held[from - stride], held[from + stride] - held[from])

  // This is van Leer's limiter, which keeps a plume sharp without making it overshoot. An empty
  // cell is taken for a solid, which says nothing of the slope.
  is_smooth = behind * ahead > 0 and held[from - stride] > 0
  lean = if is_smooth { behind * ahead / (behind + ahead) * (1 - speed.abs() / 60) } else { 0.0 }
  speed * (held[from] + lean - mixed)
}

// A negative number of grains goes the other way.
fn exchange(edit bath: Bath, from: Cell, to: Cell, grains: F64) {
  whole = (grains.abs() + 0.5).to_int_clamped(0, 10 * full_strength)
  if grains > 0 { bath.carry(from, to, whole) } else { bath.carry(to, from, whole) }
}
