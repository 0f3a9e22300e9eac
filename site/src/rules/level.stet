// How the solution finds its level when things are put in the tank or taken out.
import ./grid { Cell, cell_count }
import ./tank { Tank, surface }

pub spec fn is_contained(dissolved: [Size], tank: Tank) -> Bool {
  dissolved.size == cell_count and every cell: Cell { tank.is_wet(cell) or dissolved[cell] == 0 }
}

// Shares grains equally among the wet cells.
pub fn pour(edit dissolved: List<Size>, tank: Tank, grains: Size) {
  proved require is_contained(dissolved, tank)
  claim is_contained(dissolved, tank) and dissolved.sum() == (old dissolved).sum() + grains

  share = grains / wet_count(tank) + 1
  var left = grains
  for cell in 0..cell_count {
    invariant is_contained(dissolved, tank)
      and dissolved.sum() + left == (old dissolved).sum() + grains

    if not tank.is_wet(cell) { continue }
    poured = min(share, left)
    dissolved[cell] += poured
    left -= poured
  }

  dissolved[surface] += left
}

pub fn wet_count(tank: Tank) -> Int { tank.layout.count(stuff => stuff is :liquid) }

// Empties the cells that have been covered, and fills those that have been uncovered.
pub fn displace(edit dissolved: List<Size>, before: Tank, after: Tank) {
  require dissolved.size == cell_count
  claim is_contained(dissolved, after) and dissolved.sum() == (old dissolved).sum()

  opened = newly_wet(before, after)
  level = dissolved.sum() / wet_count(after)
  var pool = draw_off(edit dissolved, after, opened.size)
  for cell in opened {
    poured = min(level, pool)
    dissolved[cell] += poured
    pool -= poured
  }

  strengthen(edit dissolved, after, pool)
}

// Shares grains among the cells in proportion to what they hold, so that a pale one stays pale.
fn strengthen(edit dissolved: List<Size>, tank: Tank, grains: Size) {
  proved require is_contained(dissolved, tank)
  claim is_contained(dissolved, tank) and dissolved.sum() == (old dissolved).sum() + grains

  whole = dissolved.sum()
  if whole == 0 { return pour(edit dissolved, tank, grains) }

  var carry = 0
  for cell in 0..cell_count {
    invariant is_contained(dissolved, tank) and 0 <= carry < whole
    invariant (dissolved.sum() - whole) * whole + carry == grains * (old dissolved)[..cell].sum()

    due = grains * dissolved[cell] + carry
    dissolved[cell] += due / whole
    carry = due % whole
  }
}

fn newly_wet(before: Tank, after: Tank) -> List<Cell> {
  claim every cell in result { after.is_wet(cell) }

  var found = List<Cell>()
  for cell in 0..cell_count {
    if after.is_wet(cell) and not before.is_wet(cell) { found.push(cell) }
  }

  found
}

// Takes all that the dry cells hold, and from the wet ones enough to fill `cells_to_fill` more.
fn draw_off(edit dissolved: List<Size>, tank: Tank, cells_to_fill: Size) -> Size {
  require dissolved.size == cell_count
  claim is_contained(dissolved, tank) and dissolved.sum() + result == (old dissolved).sum()

  wet = wet_count(tank)
  var pool: Size = 0
  for cell in 0..cell_count {
    held = dissolved[cell]
    taken = if tank.is_wet(cell) { min(held, held * cells_to_fill / wet) } else { held }
    dissolved[cell] -= taken
    pool += taken
  }

  pool
}
