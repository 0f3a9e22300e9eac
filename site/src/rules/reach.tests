import ./grid { cell_at, columns }

fn metal_at(cells: [Cell]) -> Layout {
  List.filled_by(cell_count, cell => if cells.has(cell) { Stuff.metal } else { Stuff.liquid })
}

fn reached_from(start: Cell, cells: [Cell]) -> List<Cell> {
  is_reached = flood(metal_at(cells), :metal, [start])
  cells.filter(cell => is_reached[cell])
}

test "a flood turns corners, but doesn't cross one" {
  hook = [cell_at(5, 5), cell_at(6, 5), cell_at(6, 6), cell_at(6, 7), cell_at(5, 7)]
  expect reached_from(hook[0], hook.list() + [cell_at(4, 8)]) == hook
}

test "the end of one row isn't joined to the start of the next" {
  (end, start) = (cell_at(columns - 1, 3), cell_at(0, 4))
  expect reached_from(end, [end, start]) == [end]
}

test "a start that's outside the medium reaches nothing" {
  expect reached_from(cell_at(4, 5), [cell_at(5, 5)]).is_empty()
}
