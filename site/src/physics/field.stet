// The electric field in the solution. Its potential runs from 1 at the bars to 0 at the pendant,
// and is scaled by the supply's voltage where it's used.
import shading { Vec2, mix, saturate, vec2 }
import ../rig/geometry { cell_near, center_of }
import ../rules/grid { Cell, cell_count, columns }
import ../rules/tank { Tank }
import ./relaxation { Relaxation }

// Where metal meets a cell of solution. The current that it passes is `conductance` times the
// difference between their potentials.
pub data Contact { cell: Cell, conductance: F64 }

pub type Field { solver: Relaxation, sources: List<F64>, leaks: List<F64> }

pub fn Field.new(tank: Tank) -> Field {
  zeros = List.filled(cell_count, 0.0)
  Field { solver: Relaxation(tank), sources: zeros, leaks: zeros }
}

pub fn Field.fit(edit self, tank: Tank) { @solver.fit(tank) }

pub fn Field.potentials(self) -> [F64] { @solver.values }

pub fn Field.solve(edit self, anodes: [Contact], cathodes: [Contact], sweeps: Int) {
  @sources.fill(0)
  @leaks.fill(0)
  for contact in anodes {
    @sources[contact.cell] += contact.conductance
    @leaks[contact.cell] += contact.conductance
  }

  for contact in cathodes { @leaks[contact.cell] += contact.conductance }
  for cell in 0..cell_count { @solver.hold(cell, @sources[cell], @leaks[cell]) }
  @solver.sweep(sweeps, 1.9)
}

pub fn Field.current_from(self, anode: Contact) -> F64 {
  anode.conductance * max(1 - @solver.values[anode.cell], 0)
}

pub fn Field.current_into(self, cathode: Contact) -> F64 {
  cathode.conductance * max(@solver.values[cathode.cell], 0)
}

// Which way the field draws copper at a place, and how hard.
pub fn Field.pull_at(self, at: Vec2, tank: Tank) -> Vec2 {
  cell = cell_near(at)
  within = (at - center_of(cell) + 0.5).map(saturate)
  vec2(
    mix(@fall(cell - 1, cell, tank), @fall(cell, cell + 1, tank), within.x),
    mix(@fall(cell - columns, cell, tank), @fall(cell, cell + columns, tank), within.y),
  )
}

fn Field.fall(self, from: Cell, to: Cell, tank: Tank) -> F32 {
  if tank.is_wet(from) and tank.is_wet(to) {
    F32(@solver.values[from] - @solver.values[to])
  } else {
    0
  }
}
