// Solves for a value that each wet cell shares with its neighbors, as voltage and pressure are. The
// tank changes slowly, so each step improves a little on the last one's answer.
import ../rules/grid { Cell, cell_count, columns }
import ../rules/tank { Tank }

// A dry cell's value is always 0, so a cell can add up all four neighbors without asking which are
// wet. `links` counts the wet ones, and `shares` is 1 over all that pulls on a cell.
pub type Relaxation {
  pub readonly values: List<F64>,
  sources: List<F64>,
  links: List<F64>,
  shares: List<F64>,
}

pub fn Relaxation.new(tank: Tank) -> Relaxation {
  zeros = List.filled(cell_count, 0.0)
  var relaxation = Relaxation { values: zeros, sources: zeros, links: zeros, shares: zeros }
  relaxation.fit(tank)
  relaxation
}

// Adapts to a new layout. A cell that has just been uncovered starts from the last known value.
pub fn Relaxation.fit(edit self, tank: Tank) {
  var last_known = 0.0
  for cell in 0..cell_count {
    was_linked = @links[cell] > 0
    @links[cell] = if tank.is_wet(cell) { F64(wet_neighbors(tank, cell)) } else { 0.0 }
    if was_linked { last_known = @values[cell] }
    @values[cell] = if @links[cell] > 0 { last_known } else { 0.0 }
    @hold(cell, 0, 0)
  }
}

fn wet_neighbors(tank: Tank, cell: Cell) -> Int {
  [cell - columns, cell + 1, cell + columns, cell - 1].count(other => tank.is_wet(other))
}

// Sets what flows into a cell from outside, which is `source` less `leak` times its own value.
pub fn Relaxation.hold(edit self, cell: Cell, source: F64, leak: F64) {
  pull = @links[cell] + leak
  @sources[cell] = source
  @shares[cell] = if @links[cell] > 0 { 1 / pull } else { 0.0 }
}

// An `overshoot` of nearly 2 gets there many times sooner than 1 does, but rings on the way.
pub fn Relaxation.sweep(edit self, times: Int, overshoot: F64) {
  for _ in 0..times { sweep_once(edit @values, @sources, @shares, overshoot) }
}

fn sweep_once(edit values: List<F64>, sources: [F64], shares: [F64], overshoot: F64) {
  for cell in columns..cell_count - columns {
    around = values[cell - columns] + values[cell + columns] + values[cell + 1] + values[cell - 1]
    values[cell] += overshoot * ((around + sources[cell]) * shares[cell] - values[cell])
  }
}
