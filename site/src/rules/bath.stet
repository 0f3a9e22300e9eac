// All the copper there is, counted in whole grains. Other modules can only move it through these
// methods, so the rules here hold however the physics is tuned.
import ./grid { Cell, Face, beyond, cell_count, face_count, owner }
import ./level { displace, pour, wet_count }
import ./reach { is_joined }
import ./tank { Area, Tank }

pub const bar_count = 4
pub type BarId = Int where 0 <= it < bar_count

// A cell of fresh solution holds about this many grains, round a pendant of the usual size.
pub const full_strength = 100_000
pub const fresh_bar = 500_000_000
pub const fresh_solution = 760_000_000
pub const all_copper = bar_count * fresh_bar + fresh_solution

// `dissolved` goes by cell, and `coat` by face. `areas` is how much outline each coat lies on.
// `owed` is what the solution has lent to coat that was put back.
pub type Bath {
  pub readonly tank: Tank,
  pub readonly bars: List<Size>,
  pub readonly dissolved: List<Size>,
  pub readonly coat: List<Size>,
  pub readonly areas: List<Area>,
  pub readonly owed: Size = 0,
  pub is_switched_on: Bool = true,
}
  where bars.size == bar_count
    and dissolved.size == cell_count
    and coat.size == face_count
    and areas.size == face_count
  claim @bars.sum() + @dissolved.sum() + @coat.sum() == all_copper

  // No copper hides inside a solid, or clings to anything but the outline.
  claim every cell: Cell { @tank.is_wet(cell) or @dissolved[cell] == 0 }
  claim every face: Face { @tank.is_outline(face) or @coat[face] == 0 }

  // An edit can shift the tank's areas. A coat stays on the one that it was laid on.
  claim every face: Face { @coat[face] > 0 or @areas[face] == @tank.areas[face] }

pub fn Bath.new(tank: Tank) -> Bath {
  claim every face: Face { result.coat[face] == 0 }

  var dissolved = List.filled(cell_count, Size(0))
  pour(edit dissolved, tank, fresh_solution)
  Bath {
    tank,
    bars: List.filled(bar_count, Size(fresh_bar)),
    dissolved,
    coat: List.filled(face_count, Size(0)),
    areas: tank.areas,
  }
}

// What a cell holds when the solution is well mixed. A large drawing leaves it fewer cells.
pub fn Bath.mixed_strength(self) -> Int { fresh_solution / wet_count(@tank) }

// Whether a path of metal leads from this face to a wire, and the supply is on.
pub spec fn is_connected(bath: Bath, face: Face) -> Bool {
  bath.is_switched_on and is_joined(bath.tank.layout, :metal, bath.tank.clips, owner(face))
}

// Takes grains off a bar, as far as it has them, into a cell of solution.
pub fn Bath.dissolve(edit self, bar: BarId, cell: Cell, wanted: Size) {
  spec moved = if old @is_switched_on and (old @tank).is_wet(cell) {
    min(wanted, old @bars[bar])
  } else {
    0
  }

  claim @bars[bar] == old @bars[bar] - moved and @dissolved[cell] == old @dissolved[cell] + moved
  claim every other: BarId { other == bar or @bars[other] == (old @bars)[other] }
  claim every other: Cell {
    other == cell or @dissolved[other] == (old @dissolved)[other]
  }

  claim identical(self, Bath { ..old self, bars: @bars, dissolved: @dissolved })

  if not @is_switched_on or not @tank.is_wet(cell) { return }
  grains = min(wanted, @bars[bar])
  @bars[bar] -= grains
  @dissolved[cell] += grains
}

// Moves grains from one cell of solution to another, as far as the first has them.
pub fn Bath.carry(edit self, from: Cell, to: Cell, wanted: Size) {
  spec moved = if (old @tank).is_wet(to) and from != to {
    min(wanted, old @dissolved[from])
  } else {
    0
  }

  claim @dissolved[from] == old @dissolved[from] - moved
    and @dissolved[to] == old @dissolved[to] + moved
  claim every other: Cell {
    other == from or other == to or @dissolved[other] == (old @dissolved)[other]
  }

  claim identical(self, Bath { ..old self, dissolved: @dissolved })

  if not @tank.is_wet(to) { return }
  grains = min(wanted, @dissolved[from])
  @dissolved[from] -= grains
  @dissolved[to] += grains
}

// What the physics would like to lay on one face.
pub data Demand { face: Face, grains: Size }

// The cell that a face can take copper from, or none if the supply doesn't reach it.
fn Bath.source_for(self, face: Face) -> Cell? {
  claim result == if is_connected(self, face) { beyond(face) } else { none }

  if @is_switched_on and @tank.is_wired[owner(face)] { beyond(face) } else { none }
}

// All that's asked of one cell.
spec fn asked_of(bath: Bath, demands: [Demand], cell: Cell) -> Int {
  demands.sum(demand => if bath.source_for(demand.face) == cell { demand.grains } else { 0 })
}

// A demand is met in full if its cell can meet them all. If not, they all go short in proportion.
spec fn share_for(bath: Bath, demands: [Demand], demand: Demand) -> Int {
  cell = bath.source_for(demand.face) else return 0
  (asked, held) = (asked_of(bath, demands, cell), bath.dissolved[cell])
  if asked <= held { demand.grains } else { demand.grains * held / asked }
}

// Lays grains on faces from the cells in front of them, and returns how many each demand got. This
// is the only way for new coat to grow.
pub fn Bath.settle(edit self, demands: [Demand]) -> List<Size> {
  claim result.size == demands.size
  claim every k, demand in demands { result[k] == share_for(old self, demands, demand) }
  claim every face: Face {
    @coat[face] == (old @coat)[face] + laid_on(face, demands, result, demands.size)
  }

  // Each cell loses just what the walls that face it gain.
  claim every cell: Cell {
    @dissolved[cell] == (old @dissolved)[cell] - drawn_from(cell, demands, result, demands.size)
  }

  claim every face: Face {
    @coat[face] == (old @coat)[face] or is_connected(old self, face)
  }

  claim identical(self, Bath { ..old self, dissolved: @dissolved, coat: @coat })

  // Of two walls that face the same cell, one that asks for as much never gets less.
  claim every i, a in demands {
    every j, b in demands {
      if is_connected(old self, a.face)
          and beyond(a.face) == beyond(b.face)
          and a.grains >= b.grains {
        result[i] >= result[j]
      }
    }
  }

  shares = @shares(demands)
  for k, demand in demands {
    invariant every face: Face {
      @coat[face] == (old @coat)[face] + laid_on(face, demands, shares, k)
    }

    invariant every cell: Cell {
      @dissolved[cell] == (old @dissolved)[cell] - drawn_from(cell, demands, shares, k)
    }

    cell = @source_for(demand.face) else continue
    @dissolved[cell] -= shares[k]
    @coat[demand.face] += shares[k]
  }

  shares
}

// What the first `count` demands lay on one face.
spec fn laid_on(face: Face, demands: [Demand], shares: [Size], count: Int) -> Int {
  range_list(0, count).sum(k => if demands[k].face == face { shares[k] } else { 0 })
}

// What the first `count` demands lay on the faces that look into one cell.
spec fn drawn_from(cell: Cell, demands: [Demand], shares: [Size], count: Int) -> Int {
  range_list(0, count).sum(k => if beyond(demands[k].face) == cell { shares[k] } else { 0 })
}

// The shares are all worked out before any is laid, so that none depends on its turn.
fn Bath.shares(self, demands: [Demand]) -> List<Size> {
  claim result.size == demands.size
  claim every k, demand in demands { result[k] == share_for(self, demands, demand) }

  var asked = List.filled(cell_count, Size(0))
  for k, demand in demands {
    invariant every cell: Cell { asked[cell] == asked_of(self, demands[..k], cell) }

    if @source_for(demand.face) is some(cell) { asked[cell] += demand.grains }
  }

  demands.map(demand => {
    cell = @source_for(demand.face) else return 0
    held = @dissolved[cell]
    if asked[cell] <= held { demand.grains } else { demand.grains * held / asked[cell] }
  })
}

// Strips the coat, and casts it and what's left of the bars into equal bars.
pub fn Bath.strip(edit self) {
  claim every face: Face { @coat[face] == 0 }
  claim identical(self, Bath { ..old self, bars: @bars, coat: @coat, areas: @areas })

  melt = @bars.sum() + @coat.sum()
  @coat = List.filled(face_count, Size(0))
  @areas = @tank.areas
  @bars = List.filled(bar_count, Size(0))
  share_among_bars(edit @bars, melt)
}

// Stirs the solution until it's the same strength everywhere.
pub fn Bath.mix(edit self) {
  claim identical(self, Bath { ..old self, dissolved: @dissolved })

  grains = @dissolved.sum()
  @dissolved = List.filled(cell_count, Size(0))
  pour(edit @dissolved, @tank, grains)
}

// Changes what stands in the tank. The solution makes way, and the coat on any outline that has
// gone is returned to the bars.
pub fn Bath.rearrange(edit self, take tank: Tank) {
  claim identical(@tank, tank) and @is_switched_on == old @is_switched_on
  claim @dissolved.sum() == (old @dissolved).sum()
  claim every face: Face {
    @coat[face] == if tank.is_outline(face) { (old @coat)[face] } else { 0 }
  }

  claim every face: Face { @coat[face] == 0 or @areas[face] == (old @areas)[face] }

  scrap = take_lost_coat(edit @coat, tank)
  @areas = List.filled_by(face_count, face => if @coat[face] > 0 {
    @areas[face]
  } else {
    tank.areas[face]
  })

  share_among_bars(edit @bars, scrap)
  displace(edit @dissolved, @tank, tank)
  @tank = tank
}

// Goes back to an earlier bath's tank. Outline that returns has the coat that it had then, and the
// rest keeps what it has now. Returns how many grains each face got back.
pub fn Bath.put_back(edit self, earlier: Bath) -> List<Size> {
  claim identical(@tank, earlier.tank) and @is_switched_on == old @is_switched_on
  claim result.size == face_count
  claim every face: Face {
    if (old @tank).is_outline(face) {
      result[face] == 0
        and @coat[face] == if @tank.is_outline(face) { (old @coat)[face] } else { 0 }
    } else {
      result[face] == @coat[face] and @coat[face] <= earlier.coat[face]
    }
  }

  claim every face: Face {
    @coat[face] == 0
      or @areas[face] == if result[face] > 0 { earlier.areas[face] } else { (old @areas)[face] }
  }

  // The solution only lends once the bars are gone, and a coat only goes short once both are.
  claim @dissolved.sum() + @owed == (old @dissolved).sum() + old @owed
  claim @owed == old @owed or @bars.sum() == 0
  claim @is_drained() or every face: Face {
    (old @tank).is_outline(face) or @coat[face] == earlier.coat[face]
  }

  var returning = List.filled_by(face_count, face => if @tank.is_outline(face) {
    Size(0)
  } else {
    earlier.coat[face]
  })

  @rearrange(earlier.tank)

  // That copper went to the bars, but they may have been used up since.
  wanted = returning.sum()
  from_bars = min(wanted, @bars.sum())
  from_solution = min(wanted - from_bars, @dissolved.sum())
  take_in_proportion(edit @bars, from_bars)
  take_in_proportion(edit @dissolved, from_solution)
  take_in_proportion(edit returning, wanted - from_bars - from_solution)
  @owed += from_solution

  spec (kept, kept_areas) = (@coat, @areas)
  for face, grains in returning {
    invariant @coat.size == face_count and @areas.size == face_count
    invariant @coat.sum() == kept.sum() + returning[..face].sum()
    invariant every other: Face {
      if other < face and returning[other] > 0 {
        @coat[other] == returning[other] and @areas[other] == earlier.areas[other]
      } else {
        @coat[other] == kept[other] and @areas[other] == kept_areas[other]
      }
    }

    if grains > 0 { (@coat[face], @areas[face]) = (grains, earlier.areas[face]) }
  }

  returning
}

// All the copper is in the coat.
pub spec fn Bath.is_drained(self) -> Bool { @bars.sum() == 0 and @dissolved.sum() == 0 }

// Gives the solution what it's owed, from the bars. Plating never would, since they only give up as
// much as the pendant takes.
pub fn Bath.repay(edit self) {
  claim @owed == 0 or @bars.sum() == 0
  claim @dissolved.sum() + @owed == (old @dissolved).sum() + old @owed
  claim identical(self, Bath { ..old self, bars: @bars, dissolved: @dissolved, owed: @owed })

  grains = min(@owed, @bars.sum())
  take_in_proportion(edit @bars, grains)
  pour(edit @dissolved, @tank, grains)
  @owed -= grains
}

fn take_in_proportion(edit amounts: List<Size>, grains: Size) {
  proved require grains <= amounts.sum()
  claim amounts.size == (old amounts).size and amounts.sum() == (old amounts).sum() - grains
  claim every k, amount in amounts { amount <= (old amounts)[k] }
  claim grains > 0 or amounts == old amounts

  if grains == 0 { return }
  whole = amounts.sum()
  var carry = 0
  for k in 0..amounts.size {
    invariant amounts.size == (old amounts).size and 0 <= carry < whole
    invariant (whole - amounts.sum()) * whole + carry == grains * (old amounts)[..k].sum()
    invariant every j, amount in amounts {
      if j < k { amount <= (old amounts)[j] } else { amount == (old amounts)[j] }
    }

    due = grains * amounts[k] + carry
    amounts[k] -= due / whole
    carry = due % whole
  }
}

fn take_lost_coat(edit coat: List<Size>, tank: Tank) -> Size {
  require coat.size == face_count
  claim coat.size == face_count and coat.sum() + result == (old coat).sum()
  claim every face: Face {
    coat[face] == if tank.is_outline(face) { (old coat)[face] } else { 0 }
  }

  var scrap: Size = 0
  for face in 0..face_count {
    if coat[face] > 0 and not tank.is_outline(face) { scrap += replace(edit coat[face], 0) }
  }

  scrap
}

fn share_among_bars(edit bars: List<Size>, grains: Size) {
  require bars.size == bar_count
  claim bars.size == bar_count and bars.sum() == (old bars).sum() + grains

  for bar in 0..bar_count { bars[bar] += grains / bar_count }
  bars[0] += grains % bar_count
}
