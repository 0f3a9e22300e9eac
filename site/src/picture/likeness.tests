import ../rig/designs { Design, middle }
import ../rig/geometry
import ../rig/rig { Rig }
import ../rules/tank { surface }

// What the shader makes of the center of a cell, with the spline's weights written out.
fn seen_at(distances: [F32], cell: Int) -> F32 {
  rows_around = [cell - columns, cell, cell + columns].map(
    at => distances[at - 1] + 4 * distances[at] + distances[at + 1]
  )
  (rows_around[0] + 4 * rows_around[1] + rows_around[2]) / 36
}

fn expect_true_likeness(shape: Shape) {
  drawn = distances_for(shape, (_, _) => true)
  for cell in 0..cell_count {
    if grid.is_edge(cell) { continue }
    if shape.covers(cell) {
      around = [cell, cell - columns, cell + 1, cell + columns, cell - 1]
      expect around.any(other => shape.covers(other) and seen_at(drawn, other) < -0.1)
    } else if seen_at(drawn, cell) < 0 {
      expect (List.filled_by(9, k => cell + (k / 3 - 1) * columns + k % 3 - 1)).any(
        other => shape.covers(other)
      )
    }
  }
}

// In tenths of a cell from the pendant's middle.
type Offset = Int where -250 <= it <= 250
data Stroke { from: (Offset, Offset), to: (Offset, Offset) }

fn place(offset: (Offset, Offset)) -> Vec2 { middle + vec2(F32(offset.0), F32(offset.1)) / 10 }

test "whatever the eraser leaves is drawn, to within a cell" (
  design: Design,
  shield: Stroke,
  cuts: [Stroke; 3],
) {
  set_time_limit(3m)
  var rig = Rig(design)
  rig.draw_plastic(place(shield.from), place(shield.to))
  for cut in cuts { rig.erase(place(cut.from), place(cut.to)) }
  expect_true_likeness(rig.metal)
  expect_true_likeness(rig.plastic)
}

test "a ready-made pendant is drawn as it is, but for the hair's gaps in the maple's notches" {
  design = each(Design.all)
  metal = Rig(design).metal
  drawn = distances_for(metal, (_, _) => true)
  notches = [vec2(65.5, 30.5), vec2(79.5, 30.5)].filter(_ => design == :maple)
  expect notches.all(at => seen_at(drawn, geometry.cell_near(at)) > 0.1)
  for cell in 0..cell_count {
    expect drawn[cell] == metal.distances[cell]
      or notches.any(at => (center_of(cell) - at).length() < 4)
  }
}

// The picture is looked at in dots, four to a cell each way.
const dots_across = 4 * columns
const dot_count = 16 * cell_count

fn dot_in(cell: Cell) -> Int {
  (4 * grid.row_of(cell) + 2) * dots_across + 4 * grid.column_of(cell) + 2
}

// The spline's weights, in 384ths, for a cell whose center is this many dots away.
const weights: [F32; _] = [256, 235, 184, 121, 64, 27, 8, 1]

fn solid_dots(distances: [F32]) -> List<Bool> {
  var sums = List.filled(dot_count, F32(0))
  for cell in 2 * columns + 2..cell_count - 2 * columns - 2 {
    (center, distance) = (dot_in(cell), distances[cell])
    for down in -7..=7 {
      for across in -7..=7 {
        sums[center + down * dots_across + across] += distance * weights[down.abs()]
          * weights[across.abs()]
      }
    }
  }

  sums.map(sum => sum < 0)
}

// The dots that an eye can follow from one cell's center without crossing an edge.
fn followed_from(start: Cell, is_solid: [Bool]) -> List<Bool> {
  var is_reached = List.filled(dot_count, false), pending: List<Int> = [dot_in(start)]
  while pending.pop() is some(dot) {
    if is_solid.get(dot) != is_solid[dot_in(start)] or is_reached[dot] { continue }
    is_reached[dot] = true
    pending.extend([dot - dots_across, dot + 1, dot + dots_across, dot - 1])
  }

  is_reached
}

// The cells that look joined to the wire or to the open bath and aren't, or the other way round.
fn misleading_cells(take rig: Rig) -> List<Int> {
  cells = List.filled_by(cell_count, cell => cell)
  if rig.clips.is_empty() {
    deepest = cells.min_by(cell => rig.metal.distances[cell]) else panic("no cells")
    rig.toggle_clip(geometry.center_of(deepest))
  }

  clip = rig.clips.first() else return []
  tank = rig.tank()
  is_solid = solid_dots(distances_for(rig.metal, (a, b) => tank.is_wired[a] == tank.is_wired[b]))

  // A clip is wider than a cell, so one at the very edge holds the silver beside it.
  held = [clip, clip - columns, clip + 1, clip + columns, clip - 1].first_where(
    cell => rig.metal.covers(cell) and is_solid[dot_in(cell)]
  ) else return [clip]
  (looks_wired, looks_open) = (followed_from(held, is_solid), followed_from(surface, is_solid))

  // The corner where a loose piece meets a wired one stops the solution too, which can't be shown.
  is_all_wired = cells.all(cell => tank.is_wired[cell] == rig.metal.covers(cell))
  cells.filter(cell => match (tank.layout[cell], is_solid[dot_in(cell)]) {
    (:metal, true) => looks_wired[dot_in(cell)] != tank.is_wired[cell]
    (:liquid, false) if is_all_wired or tank.is_open[cell] =>
      looks_open[dot_in(cell)] != tank.is_open[cell]
    else => false
  })
}

fn scribbled(design: Design, lines: [Stroke], cuts: [Stroke]) -> Rig {
  var rig = Rig(design)
  for line in lines { rig.draw_metal(place(line.from), place(line.to)) }
  for cut in cuts { rig.erase(place(cut.from), place(cut.to)) }
  rig
}

test "silver looks joined to its wire, and solution to the bath, just when it is" (
  design: Design,
  lines: [Stroke; 5],
  cuts: [Stroke; 2],
) {
  set_time_limit(5m)
  expect misleading_cells(scribbled(design, lines, cuts)) == []
}

test "a corner is drawn open just while it keeps a piece from its wire" {
  var world = World(:blank), drawn = Likeness(world)
  (upper, lower) = (vec2(58.5, 28.5), vec2(61.5, 31.5))
  corner = 4 * 30 * dots_across + 4 * 60
  world.change_rig((edit rig) => {
    rig.draw_metal(upper, upper)
    rig.draw_metal(lower, lower)
    rig.toggle_clip(upper)
  })

  drawn.follow(world)
  expect not solid_dots(drawn.metal)[corner]

  world.change_rig((edit rig) => rig.toggle_clip(lower))
  drawn.follow(world)
  expect solid_dots(drawn.metal)[corner]
}
