// The tank is a rectangle of square cells, numbered in rows from the top left.

pub const columns = 120
pub const rows = 72
pub const cell_count = columns * rows
pub const face_count = 4 * cell_count

pub type Cell = Int where 0 <= it < cell_count

// One side of one cell. The coat is kept by face, so the two sides of a thin wire can differ.
pub type Face = Int where 0 <= it < face_count

// The sides go clockwise from the top.
pub type Side = Int where 0 <= it < 4
pub const north = 0
pub const east = 1
pub const south = 2
pub const west = 3

pub fn cell_at(column: Int, row: Int) -> Cell { row * columns + column }
pub fn column_of(cell: Cell) -> Int { cell % columns }
pub fn row_of(cell: Cell) -> Int { cell / columns }

pub fn is_edge(cell: Cell) -> Bool {
  (column, row) = (column_of(cell), row_of(cell))
  column == 0 or column == columns - 1 or row == 0 or row == rows - 1
}

pub fn face_of(cell: Cell, side: Side) -> Face { 4 * cell + side }
pub fn owner(face: Face) -> Cell { face / 4 }
pub fn side_of(face: Face) -> Side { face % 4 }

// Two cells touch if they share a side. A corner isn't enough.
pub spec fn touch(a: Cell, b: Cell) -> Bool {
  (column_of(a) - column_of(b)).abs() + (row_of(a) - row_of(b)).abs() == 1
}

// The cell on one side of this one, or none at the edge of the grid.
pub fn neighbor(cell: Cell, side: Side) -> Cell? {
  claim if result is some(other) { touch(cell, other) }

  match side {
    grid.north if cell >= columns => cell - columns
    grid.east if column_of(cell) < columns - 1 => cell + 1
    grid.south if cell < cell_count - columns => cell + columns
    grid.west if column_of(cell) > 0 => cell - 1
    else => none
  }
}

// The cell that a face looks into.
pub fn beyond(face: Face) -> Cell? { neighbor(owner(face), side_of(face)) }

// Claims and code both find the cell in front of a face this way, so it's pinned down here.
pub proof fn a_face_looks_out_of_its_own_side(cell: Cell, side: Side) {
  spec column = column_of(cell) + [0, 1, 0, -1][side]
  spec row = row_of(cell) + [-1, 0, 1, 0][side]
  claim owner(face_of(cell, side)) == cell and side_of(face_of(cell, side)) == side
  claim match beyond(face_of(cell, side)) {
    some(other) => column_of(other) == column and row_of(other) == row
    none => not (0 <= column < columns and 0 <= row < rows)
  }
}

pub proof fn touching_cells_are_neighbors(a: Cell, b: Cell) {
  require touch(a, b)
  claim neighbor(a, north) == b
    or neighbor(a, east) == b
    or neighbor(a, south) == b
    or neighbor(a, west) == b
}

expect neighbor(cell_at(5, 5), north) == cell_at(5, 4)
expect neighbor(cell_at(columns - 1, 5), east) is none
expect beyond(face_of(cell_at(5, 5), west)) == cell_at(4, 5)
