// The metal's outline, as points in order around each piece.
import shading { Vec2, saturate }
import ../rules/grid { Cell, Face, Side, face_count, face_of, neighbor }
import ../rules/tank { Tank }
import ./geometry { center_of }
import ./rig { Rig }

// The place where the smooth edge crosses one face. `outside` is the cell in front of the face,
// whose center is `gap` from the edge, and `next` is the position of the next point clockwise.
pub data Point { face: Face, outside: Cell, at: Vec2, normal: Vec2, gap: F32, next: Size }

// Each face of the outline has one point, and no other face has any.
pub spec fn is_outline_of(points: [Point], tank: Tank) -> Bool {
  (every face: Face {
    points_on(points, face) == if tank.is_outline(face) { 1 } else { 0 }
  }) and (every point in points { grid.beyond(point.face) == point.outside })
}

spec fn points_on(points: [Point], face: Face) -> Int { points.count(point => point.face == face) }

// The faces that are marked have a point each, and they include all the outline before `start`.
spec fn is_traced_up_to(start: Int, points: [Point], is_traced: [Bool], tank: Tank) -> Bool {
  is_traced.size == face_count and every face: Face {
    points_on(points, face) == (if is_traced[face] { 1 } else { 0 })
      and (if is_traced[face] { tank.is_outline(face) })
      and (if face < start and tank.is_outline(face) { is_traced[face] })
  }
}

pub fn trace(rig: Rig, tank: Tank) -> List<Point> {
  proved require rig.is_shown_by(tank)
  claim is_outline_of(result, tank)

  var points = List<Point>(), is_traced = List.filled(face_count, false)
  for start in 0..face_count {
    if is_traced[start] or not tank.is_outline(start) { continue }
    first = points.size
    var face = start
    while not is_traced[face] {
      invariant is_traced_up_to(start, points, is_traced, tank)
      invariant tank.is_outline(face) and (face == start or is_traced[start])

      is_traced[face] = true
      following = clockwise_from(face, tank)
      points.push(point_on(rig, face, if following == start { first } else { points.size + 1 }))
      face = following
    }
  }

  points
}

// The outline turns outward at a corner, inward where it meets more metal, or else goes straight
// on.
fn clockwise_from(face: Face, tank: Tank) -> Face {
  proved require tank.is_outline(face) and every cell: Cell {
    if grid.is_edge(cell) { tank.layout[cell] is not :metal }
  }

  claim tank.is_outline(result)

  (cell, side) = (grid.owner(face), grid.side_of(face))
  onward = (side + 1) % 4
  ahead = metal_beside(cell, onward, tank) else return face_of(cell, onward)
  diagonal = metal_beside(ahead, side, tank) else return face_of(ahead, side)
  face_of(diagonal, (side + 3) % 4)
}

fn metal_beside(cell: Cell, side: Side, tank: Tank) -> Cell? {
  other = try neighbor(cell, side)
  if tank.layout[other] is :metal { other } else { none }
}

fn point_on(rig: Rig, face: Face, next: Size) -> Point {
  inside = grid.owner(face)
  outside = grid.beyond(face) else panic("an outline has a cell beyond it")
  (depth, gap) = (-rig.metal.distances[inside], rig.metal.distances[outside])
  at = center_of(inside).mix(center_of(outside), depth / (depth + gap))
  Point { face, outside, at, normal: rig.normal_of(face), gap: saturate(gap), next }
}

// Blurs a value for each point along the outline, which hides the staircase of cells. Nothing is
// passed to or from a point that isn't exposed.
pub fn smoothed(points: [Point], tank: Tank, take values: List<F64>) -> List<F64> {
  var blurred = values
  for _ in 0..4 {
    before = copy blurred
    for k, point in points {
      if not tank.is_open[point.outside] or not tank.is_open[points[point.next].outside] {
        continue
      }

      passed = (before[k] - before[point.next]) / 4
      blurred[k] -= passed
      blurred[point.next] += passed
    }
  }

  blurred
}
