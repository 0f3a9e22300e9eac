// Places are measured in cells from the tank's top left corner, with y running down. A distance to
// a solid is negative inside it.
import shading { Vec2, saturate, vec2 }
import ../rules/grid { Cell, columns, rows }

pub const tank_size = vec2(columns, rows)

pub fn center_of(cell: Cell) -> Vec2 {
  vec2(F32(grid.column_of(cell)) + 0.5, F32(grid.row_of(cell)) + 0.5)
}

// The cell that a place is in, or the nearest one inside the glass.
pub fn cell_near(at: Vec2) -> Cell {
  grid.cell_at(at.x.to_int_clamped(1, columns - 2), at.y.to_int_clamped(1, rows - 2))
}

// How far along a segment its nearest point is, from 0 to 1.
pub fn share_along(at: Vec2, from: Vec2, to: Vec2) -> F32 {
  saturate((at - from).dot(to - from) / max((to - from).length_squared(), 1e-6))
}

pub fn distance_to_segment(at: Vec2, from: Vec2, to: Vec2) -> F32 {
  (at - from.mix(to, share_along(at, from, to))).length()
}

pub fn distance_to_box(at: Vec2, center: Vec2, half_size: Vec2) -> F32 {
  past = (at - center).abs() - half_size
  past.max(Vec2.zero()).length() + min(max(past.x, past.y), 0)
}

pub proof fn inside_a_box(at: Vec2, center: Vec2, half_size: Vec2) {
  require distance_to_box(at, center, half_size) < 0

  spec past = (at - center).abs() - half_size
  claim past.x < 0 and past.y < 0

  spec outside = past.max(Vec2.zero()).length()
  prove not outside < 0
  prove outside + min(max(past.x, past.y), 0) < 0
}

// A place is inside a polygon if the edges go round it, however many times. A ray from it then
// crosses more of them going one way than the other.
pub fn distance_to_polygon(at: Vec2, corners: [Vec2]) -> F32 {
  var nearest: F32 = 1e6, laps = 0
  for k, from in corners {
    to = corners[(k + 1) % corners.size]
    nearest = min(nearest, distance_to_segment(at, from, to))
    is_level = (from.y > at.y) != (to.y > at.y)
    if is_level and at.x < from.x + (to.x - from.x) * (at.y - from.y) / (to.y - from.y) {
      laps += if to.y > from.y { 1 } else { -1 }
    }
  }

  if laps != 0 { -nearest } else { nearest }
}

expect distance_to_segment(vec2(7, 4), vec2(0, 0), vec2(4, 0)) == 5
expect distance_to_box(vec2(1, 0), vec2(0, 0), vec2(3, 9)) == -2
expect distance_to_polygon(vec2(1, 2), [vec2(0, 0), vec2(8, 0), vec2(0, 8)]) == -1
expect distance_to_polygon(vec2(-3, 2), [vec2(0, 0), vec2(8, 0), vec2(0, 8)]) == 3
