// Blending the cells would wipe out a sliver, a thin neck or a hair's gap, though the tank goes by
// them all. So the picture is pinned to the truth at such places.
import shading { Vec2, floor, vec2 }
import ../rig/geometry { center_of }
import ../rig/rig { Rig }
import ../rig/shape { Shape }
import ../rules/grid { Cell, cell_count, columns, rows }
import ../world { World }

// How far a place is drawn from the edge. The middle of a sliver or a gap is made `bold`, which
// makes it about a cell across.
const bold: F32 = 0.3
const plain: F32 = 0.15
const slight: F32 = 0.05

// Pins pull on the cells that they share, so they take turns. They agree sooner if each pulls too
// far.
const most_rounds = 60
const overshoot: F32 = 1.5

// From a cell to the eight around it, clockwise from the top. The even ones share a side with it.
const ring: [Int; _] = [
  -columns,
  1 - columns,
  1,
  columns + 1,
  columns,
  columns - 1,
  -1,
  -columns - 1,
]

// The distances that a rig's metal and plastic are drawn by.
pub type Likeness { rig: Rig, pub readonly metal: List<F32>, pub readonly plastic: List<F32> }

// A corner stops the solution, so it's drawn closed, unless it's what keeps a piece from its wire.
pub fn Likeness.new(world: World) -> Likeness {
  is_wired = world.bath.tank.is_wired
  Likeness {
    rig: world.rig,
    metal: distances_for(world.rig.metal, (a, b) => is_wired[a] == is_wired[b]),
    plastic: distances_for(world.rig.plastic, (_, _) => true),
  }
}

// A scribble takes longer to pin than the world takes to step, so it isn't done on every frame.
pub fn Likeness.follow(edit self, world: World) {
  if @rig != world.rig { self = Likeness(world) }
}

// A place that has to be drawn solid, or else clear, and at least `depth` from the edge.
data Pin { at: Vec2, is_solid: Bool, depth: F32 }

// The distances to draw a shape by. `are_joined` says how to draw two of its cells that meet only
// at a corner.
fn distances_for(shape: Shape, are_joined: fn(Cell, Cell) -> Bool) -> List<F32> {
  var pins = List<Pin>(), disturbed = Set<Cell>()
  for cell in fine_cells(shape) {
    pins.push(Pin { at: center_of(cell), is_solid: shape.covers(cell), depth: bold })
    add_surroundings(edit disturbed, cell)
  }

  for (a, b) in corners(shape) {
    (below, above, is_solid) = (a + columns, b - columns, are_joined(a, b))
    (from, to) = if is_solid { (a, b) } else { (Cell(below), Cell(above)) }
    for share in [F32(0.25), 0.5, 0.75] {
      pins.push(Pin { at: between(from, to, share), is_solid, depth: plain })
    }

    for cell in [a, b, below, above] { add_surroundings(edit disturbed, cell) }
  }

  for cell in disturbed { pins.extend(pins_to_steady(shape, cell)) }

  var distances = copy shape.distances
  for _ in 0..most_rounds {
    var is_settled = true
    for pin in pins {
      if pin.pull(edit distances) { is_settled = false }
    }

    if is_settled { break }
  }

  distances
}

// Each two solid cells that meet only at a corner, with the upper one first.
fn corners(shape: Shape) -> List<(Cell, Cell)> {
  var found = List<(Cell, Cell)>()
  for cell in 0..cell_count {
    if not shape.covers(cell) or shape.covers(cell + columns) { continue }
    for beside in [cell - 1, cell + 1] {
      if shape.covers(beside + columns) and not shape.covers(beside) {
        found.push((cell, beside + columns))
      }
    }
  }

  found
}

// The cells that wouldn't show plainly, and that the picture can't do without. It can do without
// one that touches a plain one like it, unless that's the last way between its neighbors.
fn fine_cells(shape: Shape) -> List<Cell> {
  var found = List<Cell>(), is_spared = List.filled(cell_count, false)
  for cell in 0..cell_count {
    if is_plain(shape, cell) { continue }
    is_like = ring.map(
      step => shape.covers(cell + step) == shape.covers(cell) and not is_spared[cell + step]
    )
    sides = [0, 2, 4, 6].filter(k => is_like[k])

    // Like cells that follow each other round the ring make one arm.
    arms = sides.count(k => not is_like[k + 1] or not is_like[(k + 2) % 8])
    if arms == 1 and sides.any(k => is_plain(shape, cell + ring[k])) {
      is_spared[cell] = true
    } else {
      found.push(cell)
    }
  }

  found
}

// Whether blending leaves a cell as it is, as it does any that's well away from the edge.
fn is_plain(shape: Shape, cell: Cell) -> Bool {
  if shape.distances[cell].abs() > 1.5 or grid.is_edge(cell) { return true }
  pin = Pin { at: center_of(cell), is_solid: shape.covers(cell), depth: plain }
  pin.shortfall(shape.distances) == 0
}

fn add_surroundings(edit cells: Set<Cell>, cell: Cell) {
  _ = cells.add(cell)
  for step in ring {
    if not grid.is_edge(cell + step) { _ = cells.add(cell + step) }
  }
}

// These keep a cell as it is while others pull, along with the way to each like cell that it
// touches.
fn pins_to_steady(shape: Shape, cell: Cell) -> List<Pin> {
  is_solid = shape.covers(cell)
  var pins: List<Pin> = [Pin { at: center_of(cell), is_solid, depth: slight }]
  for other in [cell - columns, cell + 1, cell + columns, cell - 1] {
    if shape.covers(other) == is_solid {
      pins.push(Pin { at: between(cell, other, 0.5), is_solid, depth: slight })
    }
  }

  pins
}

fn between(a: Cell, b: Cell, share: F32) -> Vec2 { center_of(a).mix(center_of(b), share) }

// What would have to be added to the blended distance for the pin to hold.
fn Pin.shortfall(self, distances: [F32]) -> F32 {
  var blended: F32 = 0
  for k in 0..16 {
    (cell, weight) = tap(@at, k)
    blended += distances[cell] * weight
  }

  if @is_solid { min(-@depth - blended, 0) } else { max(@depth - blended, 0) }
}

// Makes the pin hold, by changing the cells that are blended there. Returns false if it already
// held.
fn Pin.pull(self, edit distances: List<F32>) -> Bool {
  shortfall = @shortfall(distances)
  if shortfall.abs() < slight / 5 { return false }
  taps = List.filled_by(16, k => tap(@at, k))
  leverage = taps.sum(((_, weight)) => weight * weight)
  for (cell, weight) in taps { distances[cell] += overshoot * shortfall * weight / leverage }
  true
}

// One of the sixteen cells that are blended at a place, and how much it counts.
pub inline fn tap(at: Vec2, k: Int) -> (Int, F32) {
  place = (at - 1.5).map(floor) + vec2(F32(k % 4), F32(k / 4))
  (
    place.y.to_int_clamped(0, rows - 1) * columns + place.x.to_int_clamped(0, columns - 1),
    spline(at.x - place.x - 0.5) * spline(at.y - place.y - 0.5),
  )
}

// A cubic B-spline's weight for a cell that's this far away.
fn spline(offset: F32) -> F32 {
  (max(2 - offset.abs(), 0).powi(3) - 4 * max(1 - offset.abs(), 0).powi(3)) / 6
}
