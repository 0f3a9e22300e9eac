// A drawing, kept as the distance from the center of each cell to its edge. That says which cells
// are solid, and also where between them the edge runs, so it can be drawn and plated smoothly.
import shading { Vec2, vec2 }
import ../rules/grid { Cell, cell_count, columns }
import ./geometry

const far: F32 = 12

pub type Shape { pub readonly distances: List<F32> } where distances.size == cell_count

pub fn Shape.new() -> Shape { Shape { distances: List.filled(cell_count, far) } }

pub fn Shape.covers(self, cell: Cell) -> Bool { @distances[cell] < 0 }

pub fn Shape.is_empty(self) -> Bool { @distances.all(distance => distance >= 0) }

pub fn Shape.add(edit self, distance_to: fn(Vec2) -> F32) {
  for cell in 0..cell_count {
    @distances[cell] = min(@distances[cell], distance_to(geometry.center_of(cell)))
  }
}

pub fn Shape.cut(edit self, distance_to: fn(Vec2) -> F32) {
  for cell in 0..cell_count {
    @distances[cell] = min(max(@distances[cell], -distance_to(geometry.center_of(cell))), far)
  }
}

// The way that the distance grows fastest, at a cell that's inside the glass.
pub fn Shape.slope(self, cell: Cell) -> Vec2 {
  vec2(
    @distances[cell + 1] - @distances[cell - 1],
    @distances[cell + columns] - @distances[cell - columns],
  ) / 2
}
