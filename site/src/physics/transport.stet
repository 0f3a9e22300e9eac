// How dissolved copper gets from cell to cell.
import ../rules/bath { Bath, full_strength }
import ../rules/grid { Cell, cell_count, columns }
import ./cathode { grains_per_volt }

// In square cells a second.
const diffusion = 0.45

// Copper carries this share of the current through the solution, and acid carries the rest. But all
// the current that reaches the pendant lays copper, so it's used there faster than it's brought.
const copper_share = 0.4

// All the moves are worked out from how things stood beforehand, so that none depends on its turn.
pub fn spread(edit bath: Bath, potentials: [F64], volts: F64, seconds: F64) {
  claim bath.coat == (old bath).coat

  held = bath.dissolved.map(grains => F64(grains))
  mobility = copper_share * volts * grains_per_volt / full_strength
  for cell in columns..cell_count - columns {
    if not bath.tank.is_wet(cell) { continue }
    for next in [cell + 1, cell + columns] {
      if not bath.tank.is_wet(next) { continue }
      drift = (potentials[cell] - potentials[next]) * mobility
      rate =
        (held[cell] - held[next]) * diffusion + drift * held[if drift > 0 { cell } else { next }]
      exchange(edit bath, cell, next, rate * seconds)
    }
  }
}

// A negative number of grains goes the other way.
fn exchange(edit bath: Bath, from: Cell, to: Cell, grains: F64) {
  whole = (grains.abs() + 0.5).to_int_clamped(0, 10 * full_strength)
  if grains > 0 { bath.carry(from, to, whole) } else { bath.carry(to, from, whole) }
}
