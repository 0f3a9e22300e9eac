// Why the margins that the rig leaves keep everything off the glass and under the surface.
part of rig

spec fn is_free(cell: Cell, bars: [Bar]) -> Bool {
  is_submerged(cell) and every bar in bars { not bar.covers(cell) }
}

proof fn room_for_metal_is_free(bars: [Bar]) {
  claim every cell: Cell {
    if to_room_for_metal(center_of(cell), bars) < 0 { is_free(cell, bars) }
  } by {
    geometry.inside_a_box(center_of(cell), tank_size / 2, tank_size / 2 - 3.5)
  }
}

proof fn room_for_plastic_is_free(bars: [Bar]) {
  claim every cell: Cell {
    if to_room_for_plastic(center_of(cell), bars) < 0 { is_free(cell, bars) }
  } by {
    geometry.inside_a_box(center_of(cell), tank_size / 2, tank_size / 2 - 1)
  }
}

spec fn stays_submerged(bar: Bar) -> Bool {
  every cell: Cell {
    if bar.covers(cell) { is_submerged(cell) }
  }
}

proof fn a_kept_bar_is_submerged(bar: Bar) {
  claim every cell: Cell {
    if bar.kept_in_tank().covers(cell) { is_submerged(cell) }
  } by {
    a_cell_of_a_kept_bar_is_submerged(bar, cell)
  }
}

proof fn a_cell_of_a_kept_bar_is_submerged(bar: Bar, cell: Cell) {
  require bar.kept_in_tank().covers(cell)
  claim is_submerged(cell)

  spec kept = bar.kept_in_tank()
  spec at = center_of(cell)
  geometry.inside_a_box(at, kept.center, kept.half_size())
  prove not kept.center.x.is_nan() and not kept.center.y.is_nan()
  if bar.is_upright {
    prove kept.half_size() == vec2(1.5, 9)
    prove 4.5 <= kept.center.x <= 115.5
    prove 12 <= kept.center.y <= 60
    prove 2 <= at.x <= 118
    prove 2 <= at.y <= 70
  } else {
    prove kept.half_size() == vec2(9, 1.5)
    prove 12 <= kept.center.x <= 108
    prove 4.5 <= kept.center.y <= 67.5
    prove 2 <= at.x <= 118
    prove 2 <= at.y <= 70
  }
}

proof fn allowed_parts_are_free(parts: Parts) {
  require parts.are_allowed()
  claim every cell: Cell {
    if parts.metal.covers(cell) or parts.plastic.covers(cell) { is_free(cell, parts.bars) }
  } by {
    room_for_metal_is_free([])
    room_for_plastic_is_free([])
  }

  claim every bar in parts.bars { stays_submerged(bar) } by {
    a_bar_that_needs_no_moving_is_itself(bar)
    a_kept_bar_is_submerged(bar)
  }
}

// It's no NaN, and no zero, whose sign `==` would miss.
proof fn a_bar_that_needs_no_moving_is_itself(bar: Bar) {
  require bar == bar.kept_in_tank()
  claim identical(bar, bar.kept_in_tank())

  spec kept = bar.kept_in_tank()
  if bar.is_upright {
    prove bar.half_size() == vec2(1.5, 9)
  } else {
    prove bar.half_size() == vec2(9, 1.5)
  }

  prove kept.center.x >= 4.5
  prove kept.center.y >= 4.5
  prove identical(bar.center.x, kept.center.x)
  prove identical(bar.center.y, kept.center.y)
}
