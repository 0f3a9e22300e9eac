// A rig as it's saved. What's read back is only a rig if the tank's rules allow it.
part of rig

pub data Parts is Bytes { metal: Shape, plastic: Shape, bars: List<Bar>, clips: List<Cell> }

pub Rig is StandIn {
  fn stand_in(self) -> Parts { @parts() }

  fn from_stand_in(take parts: Parts) -> Rig? { Rig.of(parts) }
}

pub fn Rig.parts(self) -> Parts {
  Parts { metal: @metal, plastic: @plastic, bars: @bars, clips: @clips }
}

// Nothing is mended, so a rig is either just what was saved or refused.
pub fn Rig.of(take parts: Parts) -> Rig? {
  claim (result is not none) == parts.are_allowed()
  claim if result is some(rig) {
    identical(rig.metal, parts.metal)
      and identical(rig.plastic, parts.plastic)
      and identical(rig.bars, parts.bars)
      and rig.clips == parts.clips
  }

  if not parts.are_allowed() { return none }
  proof allowed_parts_are_free(parts)
  Parts { metal, plastic, bars, clips } = take parts
  Rig { metal, plastic, bars, clips }
}

// What's read back is what was saved, down to the distances that give it its smooth edges.
pub proof fn a_rig_reads_back(rig: Rig) {
  require rig.parts().are_allowed()
  claim if seal(rig.parts()) returns sealed {
    sealed.open<Parts>() is some(parts) and identical(Rig.of(parts), some(rig))
  }
}

// Whether everything has the room that the tools would have left it.
pub fn Parts.are_allowed(self) -> Bool {
  claim if result {
    @bars.size == bar_count
      and (every cell in @clips { @metal.covers(cell) })
      and (every bar in @bars { bar == bar.kept_in_tank() })
      and every cell: Cell {
        (if @metal.covers(cell) { has_room_for_metal(center_of(cell), @bars) })
          and (if @plastic.covers(cell) { has_room_for_plastic(center_of(cell), @bars) })
      }
  }

  if @bars.size != bar_count or not @clips.all(cell => @metal.covers(cell)) { return false }
  if not @metal.is_measured() or not @plastic.is_measured() { return false }
  for id, bar in @bars {
    if bar != bar.kept_in_tank() { return false }
    if @bars[..id].any(other => bar.gap_to(other) < bar_gap) { return false }
  }

  for cell in 0..cell_count {
    if @metal.covers(cell) and not has_room_for_metal(center_of(cell), @bars) { return false }
    if @plastic.covers(cell) and not has_room_for_plastic(center_of(cell), @bars) { return false }
  }

  true
}

// A bar may be moved right up to its margin, which a brush stops just short of.
fn has_room_for_metal(at: Vec2, bars: [Bar]) -> Bool {
  to_room_for_metal(at, []) < 0 and bars.all(bar => bar.distance_to(at) >= clearance)
}

fn has_room_for_plastic(at: Vec2, bars: [Bar]) -> Bool {
  to_room_for_plastic(at, []) < 0 and bars.all(bar => bar.distance_to(at) >= bar_gap)
}
