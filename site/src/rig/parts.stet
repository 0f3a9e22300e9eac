// A rig as it's saved. What's read back is only a rig if the tank's rules allow it.
part of rig

pub data Parts { metal: Shape, plastic: Shape, bars: List<Bar>, clips: List<Cell> }

pub Rig is StandIn {
  fn stand_in(self) -> Parts { @parts() }

  fn from_stand_in(take parts: Parts) -> Rig? { Rig.of(parts) }
}

pub fn Rig.parts(self) -> Parts {
  Parts { metal: @metal, plastic: @plastic, bars: @bars, clips: @clips }
}

// Nothing is mended, so a rig is either just what was saved or refused.
pub fn Rig.of(take parts: Parts) -> Rig? {
  claim (result is not none) == parts.are_allowed()
  claim if result is some(rig) { identical(rig.parts(), parts) }

  if not parts.are_allowed() { return none }
  Parts { metal, plastic, bars, clips } = take parts
  Rig { metal, plastic, bars, clips }
}

// Whether everything has the room that the tools would have left it.
pub fn Parts.are_allowed(self) -> Bool {
  if @bars.size != bar_count or not @clips.all(cell => @metal.covers(cell)) { return false }
  if not @metal.is_measured() or not @plastic.is_measured() { return false }
  for id, bar in @bars {
    if bar != bar.kept_in_tank() { return false }
    if @bars[..id].any(other => bar.gap_to(other) < bar_gap) { return false }
  }

  for cell in 0..cell_count {
    if @metal.covers(cell) and not has_room_for_metal(center_of(cell), @bars) { return false }
    if @plastic.covers(cell) and not has_room_for_plastic(center_of(cell), @bars) { return false }
  }

  true
}

// A bar may be moved right up to its margin, which a brush stops just short of.
fn has_room_for_metal(at: Vec2, bars: [Bar]) -> Bool {
  to_room_for_metal(at, []) < 0 and bars.all(bar => bar.distance_to(at) >= clearance)
}

fn has_room_for_plastic(at: Vec2, bars: [Bar]) -> Bool {
  to_room_for_plastic(at, []) < 0 and bars.all(bar => bar.distance_to(at) >= bar_gap)
}
