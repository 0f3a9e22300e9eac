// A drawing, kept as the distance from the center of each cell to its edge. That says which cells
// are solid, and also where between them the edge runs, so it can be drawn and plated smoothly.
import bytes { Bytes }
import shading { Vec2, vec2 }
import ../rules/grid { Cell, Side, cell_count, columns, east, north, south, west }
import ./geometry { center_of }

const far: F32 = 12

pub type Shape { pub readonly distances: List<F32> } where distances.size == cell_count
pub Shape is Bytes

pub fn Shape.new() -> Shape { Shape { distances: List.filled(cell_count, far) } }

pub fn Shape.covers(self, cell: Cell) -> Bool { @distances[cell] < 0 }

pub fn Shape.is_empty(self) -> Bool { @distances.all(distance => distance >= 0) }

// The cells that it covers, in order.
pub fn Shape.cells(self) -> List<Cell> {
  claim result == range_list(0, cell_count).filter(cell => @covers(cell))

  var found = List<Cell>()
  for cell in 0..cell_count {
    if @covers(cell) { found.push(cell) }
  }

  found
}

pub proof fn cells_go_by_what_is_covered(a: Shape, b: Shape) {
  claim (a.cells() == b.cells()) == every cell: Cell { a.covers(cell) == b.covers(cell) }

  if every cell: Cell { a.covers(cell) == b.covers(cell) } {
    filter_same(range_list(0, cell_count), cell => a.covers(cell), cell => b.covers(cell))
  }
}

// Whether two shapes have the same cells and the same smooth edge. A brush that finds no room still
// changes the distances further off.
pub fn Shape.looks_like(self, other: Shape) -> Bool {
  claim result == every cell: Cell {
    @covers(cell) == other.covers(cell)
      and (@distances[cell] == other.distances[cell] or not @is_at_edge(cell))
  }

  for cell in 0..cell_count {
    if @covers(cell) != other.covers(cell) { return false }
    if @distances[cell] != other.distances[cell] and @is_at_edge(cell) { return false }
  }

  true
}

// Whether the edge runs between this cell and one that touches it.
fn Shape.is_at_edge(self, cell: Cell) -> Bool {
  [north, east, south, west].any(side => (@beside(cell, side) < 0) != @covers(cell))
}

// Whether each distance is one that a drawing in the tank could have.
pub fn Shape.is_measured(self) -> Bool { @distances.all(distance => -columns <= distance <= far) }

pub fn Shape.add(edit self, distance_to: fn(Vec2) -> F32) {
  claim every cell: Cell {
    @covers(cell) == ((old self).covers(cell) or distance_to(center_of(cell)) < 0)
  }

  for cell in 0..cell_count {
    @distances[cell] = @distances[cell].min_ignoring_nan(distance_to(center_of(cell)))
  }
}

// Keeps only the part that's inside another solid.
pub fn Shape.trim(edit self, distance_to: fn(Vec2) -> F32) {
  claim every cell: Cell {
    @covers(cell) == ((old self).covers(cell) and distance_to(center_of(cell)) < 0)
  }

  for cell in 0..cell_count {
    @distances[cell] = max(@distances[cell], distance_to(center_of(cell)))
  }
}

pub fn Shape.cut(edit self, distance_to: fn(Vec2) -> F32) {
  claim every cell: Cell {
    @covers(cell) == ((old self).covers(cell) and distance_to(center_of(cell)) > 0)
  }

  @trim(at => -distance_to(at))
  @measure_again()
}

// After a cut, the cells outside still hold their distance to the part that's gone. Those at the
// edge are kept, and the rest are worked out from them.
fn Shape.measure_again(edit self) {
  claim every cell: Cell { @covers(cell) == (old self).covers(cell) }

  stale = List.filled_by(cell_count, cell => cell).filter(cell => not @is_near(cell))
  for cell in stale { @distances[cell] = far }
  for _ in 0..3 {
    for cell in stale { @measure_from_neighbors(cell) }
    for cell in reverse stale { @measure_from_neighbors(cell) }
  }
}

// Whether the shape covers this cell, or one that touches it.
fn Shape.is_near(self, cell: Cell) -> Bool {
  @covers(cell) or [north, east, south, west].any(side => @beside(cell, side) < 0)
}

fn Shape.beside(self, cell: Cell, side: Side) -> F32 {
  if grid.neighbor(cell, side) is some(other) { @distances[other] } else { far }
}

// The distance grows by 1 for each cell's width, in whichever direction it grows fastest.
fn Shape.measure_from_neighbors(edit self, cell: Cell) {
  proved require not @is_near(cell)
  claim every other: Cell { @covers(other) == (old self).covers(other) }

  across = min(@beside(cell, west), @beside(cell, east))
  down = min(@beside(cell, north), @beside(cell, south))
  distance = if (across - down).abs() >= 1 {
    min(across, down) + 1
  } else {
    (across + down + (2 - (across - down).powi(2)).sqrt()) / 2
  }

  @distances[cell] = min(@distances[cell], distance)
}

// The way that the distance grows fastest, at a cell that's inside the glass.
pub fn Shape.slope(self, cell: Cell) -> Vec2 {
  vec2(
    @distances[cell + 1] - @distances[cell - 1],
    @distances[cell + columns] - @distances[cell - columns],
  ) / 2
}
