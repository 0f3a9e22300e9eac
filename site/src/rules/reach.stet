// Which cells are joined to which. Current finds its way through metal by this, and so does the
// solution through the gaps in a drawing.
import ./grid { Cell, cell_count, neighbor, touch }

pub type Stuff = liquid | metal | plastic | bar | glass

// What each cell of the tank is made of.
pub type Layout = List<Stuff> where it.size == cell_count

pub spec data Route { cells: List<Cell> }

// A route sets out from one of `starts`, goes from each cell to one that it touches, and never
// leaves `medium`.
pub spec fn is_route(layout: Layout, medium: Stuff, starts: [Cell], route: Route) -> Bool {
  route.cells.size > 0
    and starts.has(route.cells[0])
    and (every k in 0..route.cells.size { layout[route.cells[k]] == medium })
    and (every k in 1..route.cells.size { touch(route.cells[k - 1], route.cells[k]) })
}

pub spec fn is_joined(layout: Layout, medium: Stuff, starts: [Cell], cell: Cell) -> Bool {
  opaque
  any route: Route {
    is_route(layout, medium, starts, route) and route.cells[route.cells.size - 1] == cell
  }
}

// Marks just those cells that some route leads to.
pub fn flood(layout: Layout, medium: Stuff, starts: [Cell]) -> List<Bool> {
  claim result.size == cell_count
  claim every cell: Cell { result[cell] == is_joined(layout, medium, starts, cell) }

  var is_marked = List.filled(cell_count, false), pending = List<Cell>()
  for start in starts {
    invariant every cell in pending { is_joined(layout, medium, starts, cell) }

    if layout[start] == medium {
      proof a_start_is_joined(layout, medium, starts, start)
      pending.push(start)
    }
  }

  while pending.pop() is some(cell) {
    // Nothing is found that isn't joined, and whatever has to be found next is waiting its turn.
    invariant every a: Cell {
      if is_marked[a] or pending.has(a) { is_joined(layout, medium, starts, a) }
    }

    invariant every a in starts { layout[a] != medium or is_marked[a] or pending.has(a) }
    invariant every a: Cell, b: Cell {
      if is_marked[a] and touch(a, b) and layout[b] == medium { is_marked[b] or pending.has(b) }
    }

    if is_marked[cell] { continue }
    is_marked[cell] = true
    next = neighbors_in(layout, medium, cell)
    prove every b in next { is_joined(layout, medium, starts, b) } by {
      a_route_goes_on(layout, medium, starts, cell, b)
    }

    pending.extend(next)
  }

  proof no_route_escapes(layout, medium, starts, is_marked)
  is_marked
}

fn neighbors_in(layout: Layout, medium: Stuff, cell: Cell) -> List<Cell> {
  claim every other: Cell {
    result.has(other) == (touch(cell, other) and layout[other] == medium)
  }

  var found = List<Cell>()
  for side in 0..4 {
    if neighbor(cell, side) is some(other) and layout[other] == medium { found.push(other) }
  }

  // Any cell that touches this one is on one of its four sides, so none was missed.
  prove every other: Cell {
    if touch(cell, other) and layout[other] == medium { found.has(other) }
  } by {
    grid.touching_cells_are_neighbors(cell, other)
  }

  found
}

proof fn a_start_is_joined(layout: Layout, medium: Stuff, starts: [Cell], start: Cell) {
  require starts.has(start) and layout[start] == medium
  claim is_joined(layout, medium, starts, start)

  prove is_route(layout, medium, starts, Route { cells: [start] })
}

proof fn a_route_goes_on(layout: Layout, medium: Stuff, starts: [Cell], from: Cell, to: Cell) {
  require is_joined(layout, medium, starts, from) and touch(from, to) and layout[to] == medium
  claim is_joined(layout, medium, starts, to)

  prove every route: Route {
    if is_route(layout, medium, starts, route) and route.cells[route.cells.size - 1] == from {
      is_route(layout, medium, starts, Route { cells: route.cells + [to] })
    }
  }
}

// If the marks cover the starts, and all the medium that they touch, they cover every route.
proof fn no_route_escapes(layout: Layout, medium: Stuff, starts: [Cell], is_marked: [Bool]) {
  require is_marked.size == cell_count
  require every a in starts { layout[a] != medium or is_marked[a] }
  require every a: Cell, b: Cell {
    if is_marked[a] and touch(a, b) and layout[b] == medium { is_marked[b] }
  }

  claim every cell: Cell {
    if is_joined(layout, medium, starts, cell) { is_marked[cell] }
  }

  prove every route: Route {
    if is_route(layout, medium, starts, route) { is_marked[route.cells[route.cells.size - 1]] }
  } by {
    // This goes by induction along the route: each cell is marked because the one before it is.
    prove every k in 0..route.cells.size { is_marked[route.cells[k]] }
  }
}
