// What stands where in the tank, and the two things that follow from it: which metal the supply
// reaches, and which of the outline the bath reaches.
import ./grid {
  Cell, Face, beyond, cell_count, columns, east, face_count, neighbor, north, owner, south, touch,
  west,
}
import ./reach { Layout, Stuff, is_joined }

// The top row of cells is the tank's rim, so the surface is the next one, from wall to wall.
// Nothing may stand there, which leaves somewhere for the solution to go whatever else is covered.
pub fn is_surface(cell: Cell) -> Bool {
  claim result == (grid.row_of(cell) == 1 and not grid.is_edge(cell))

  columns < cell < 2 * columns - 1
}

// The first cell of the surface.
pub const surface: Cell = columns + 1

// How much real outline a face stands for, in percent of its length. A slope is a staircase of
// faces, which is up to 1.41 times as long as the slope itself.
pub type Area = Int where 70 <= it <= 100

// A wire from the supply ends at each of `clips`. `inlets` are where the open bath begins, and
// `would_be_open` is how far it would reach if all the plastic were taken away.
pub type Tank {
  pub readonly layout: Layout,
  pub readonly areas: List<Area>,
  pub readonly clips: List<Cell>,
  pub readonly inlets: List<Cell>,
  pub readonly is_wired: List<Bool>,
  pub readonly is_open: List<Bool>,
  would_be_open: List<Bool>,
}
  where areas.size == face_count
    and is_wired.size == cell_count
    and is_open.size == cell_count
    and would_be_open.size == cell_count
  claim every cell: Cell {
    if is_surface(cell) { @layout[cell] is :liquid }
  }
  claim every cell: Cell { @inlets.has(cell) == is_inlet(@layout, cell) }
  claim every cell: Cell { @is_wired[cell] == is_joined(@layout, :metal, @clips, cell) }
  claim every cell: Cell { @is_open[cell] == is_joined(@layout, :liquid, @inlets, cell) }
  claim every cell: Cell {
    @would_be_open[cell] == is_joined(without_plastic(@layout), :liquid, @inlets, cell)
  }

pub fn Tank.new(layout: Layout, areas: List<Area>, clips: List<Cell>) -> Tank {
  require areas.size == face_count
  proved require every cell: Cell {
    if is_surface(cell) { layout[cell] is :liquid }
  }

  claim result.layout == layout and result.areas == areas and result.clips == clips

  inlets = find_inlets(layout)
  (is_open, unshielded) = (reach.flood(layout, :liquid, inlets), without_plastic(layout))
  Tank {
    layout,
    areas,
    clips,
    inlets,
    is_wired: reach.flood(layout, :metal, clips),
    is_open,
    would_be_open: if unshielded == layout {
      is_open
    } else {
      reach.flood(unshielded, :liquid, inlets)
    },
  }
}

// The solution beside a bar counts as open bath, even under a lid that cuts it off from the
// surface.
fn is_inlet(layout: Layout, cell: Cell) -> Bool {
  claim result
    == (is_surface(cell) or any other: Cell { touch(cell, other) and layout[other] is :bar })

  is_surface(cell)
    or [north, east, south, west].any(
      side => neighbor(cell, side) is some(other) and layout[other] is :bar
    )
}

fn find_inlets(layout: Layout) -> List<Cell> {
  claim every cell: Cell { result.has(cell) == is_inlet(layout, cell) }

  var found = List<Cell>()
  for cell in 0..cell_count {
    invariant every other: Cell {
      found.has(other) == (other < cell and is_inlet(layout, other))
    }

    if is_inlet(layout, cell) { found.push(cell) }
  }

  found
}

pub fn Tank.is_wet(self, cell: Cell) -> Bool { @layout[cell] is :liquid }

// Whether any cell that's within some reach holds this stuff.
pub fn Tank.has_any(self, stuff: Stuff, is_in_reach: fn(Cell) -> Bool) -> Bool {
  claim result == any cell: Cell { @layout[cell] == stuff and is_in_reach(cell) }

  for cell in 0..cell_count {
    if @layout[cell] == stuff and is_in_reach(cell) { return true }
  }

  false
}

// The outline is wherever metal meets anything else.
pub fn Tank.is_outline(self, face: Face) -> Bool {
  @layout[owner(face)] is :metal and beyond(face) is some(cell) and @layout[cell] is not :metal
}

// The exposed outline leaves out what's pressed against plastic, and any hole that's sealed off.
pub fn Tank.is_exposed(self, face: Face) -> Bool {
  claim result
    == (@layout[owner(face)] is :metal
      and beyond(face) is some(cell)
      and is_joined(@layout, :liquid, @inlets, cell))

  @layout[owner(face)] is :metal and beyond(face) is some(cell) and @is_open[cell]
}

// Whether a face would be exposed if all the plastic were taken away. The inlets would stay as they
// are, since they only go by the bars.
pub fn Tank.would_be_exposed(self, face: Face) -> Bool {
  claim result
    == (@layout[owner(face)] is :metal
      and beyond(face) is some(cell)
      and is_joined(without_plastic(@layout), :liquid, @inlets, cell))

  @layout[owner(face)] is :metal and beyond(face) is some(cell) and @would_be_open[cell]
}

fn without_plastic(layout: Layout) -> Layout {
  claim every cell: Cell {
    result[cell] == if layout[cell] is :plastic { :liquid } else { layout[cell] }
  }

  layout.map(stuff => if stuff is :plastic { :liquid } else { stuff })
}
