import ../rig/designs { Design, middle }
import ../rig/rig { Rig }

// What the shader makes of the center of a cell, with the spline's weights written out.
fn seen_at(distances: [F32], cell: Int) -> F32 {
  rows_around = [cell - columns, cell, cell + columns].map(
    at => distances[at - 1] + 4 * distances[at] + distances[at + 1]
  )
  (rows_around[0] + 4 * rows_around[1] + rows_around[2]) / 36
}

fn expect_true_likeness(shape: Shape) {
  drawn = with_slivers_swollen(shape)
  for cell in 0..cell_count {
    if grid.is_edge(cell) { continue }
    if shape.covers(cell) {
      around = [cell, cell - columns, cell + 1, cell + columns, cell - 1]
      expect around.any(other => shape.covers(other) and seen_at(drawn, other) < -0.1)
    } else if seen_at(drawn, cell) < 0 {
      expect (List.filled_by(9, k => cell + (k / 3 - 1) * columns + k % 3 - 1)).any(
        other => shape.covers(other)
      )
    }
  }
}

// In tenths of a cell from the pendant's middle.
type Offset = Int where -250 <= it <= 250
data Stroke { from: (Offset, Offset), to: (Offset, Offset) }

fn place(offset: (Offset, Offset)) -> Vec2 { middle + vec2(F32(offset.0), F32(offset.1)) / 10 }

test "whatever the eraser leaves is drawn, to within a cell" (
  design: Design,
  shield: Stroke,
  cuts: [Stroke; 3],
) {
  set_time_limit(3m)
  var rig = Rig(design)
  rig.draw_plastic(place(shield.from), place(shield.to))
  for cut in cuts { rig.erase(place(cut.from), place(cut.to)) }
  expect_true_likeness(rig.metal)
  expect_true_likeness(rig.plastic)
}

test "a ready-made pendant has no slivers to swell" {
  metal = Rig(each(Design.all)).metal
  expect with_slivers_swollen(metal) == metal.distances
}
