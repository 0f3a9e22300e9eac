// Taking back the last stroke, which is the last gesture that changed the rig.
part of world

// All that undoing a stroke goes back to.
pub type Snapshot { rig: Rig, bath: Bath, cathode: Cathode, is_altered: Bool }
  claim @rig.is_shown_by(@bath.tank)

// `before_gesture` is from the press of a gesture that's under way, and `before_stroke` from that
// of the last stroke.
pub type History {
  pub readonly before_gesture: Snapshot? = none,
  pub readonly before_stroke: Snapshot? = none,
}

pub spec fn History.is_empty(self) -> Bool { @before_gesture is none and @before_stroke is none }

// Whether a gesture is under way, and this rig is a change from the one at its press.
fn History.is_stroke(self, rig: Rig) -> Bool {
  @before_gesture is some(pressed) and not rig.looks_like(pressed.rig)
}

pub fn World.snapshot(self) -> Snapshot {
  Snapshot { rig: @rig, bath: @bath, cathode: @cathode, is_altered: @is_altered }
}

pub fn World.begin_gesture(edit self) { @history.before_gesture = @snapshot() }

pub fn World.end_gesture(edit self) {
  claim remembers_last_stroke(old self, self) and is_untouched(old self, self)

  if @history.is_stroke(@rig) { @history.before_stroke = @history.before_gesture.take() }
  @history.before_gesture = none
}

pub fn World.can_undo(self) -> Bool {
  @history.before_stroke is not none and @history.before_gesture is none
}

// Returns false if it can't just now.
pub fn World.undo(edit self) -> ignorable Bool {
  claim result == (old self).can_undo()
  claim if result { @history.is_empty() } else { identical(self, old self) }
  claim if result and (old @history).before_stroke is some(pressed) {
    identical(@rig, pressed.rig)
      and @is_altered == pressed.is_altered
      and brings_back_coat(pressed, old self, self)
  }

  // It isn't a rewind.
  claim spares_other_coat(old self, self)
  claim marks_hands_on_just_if(old self, self, result) and is_untouched_or_hands_on(old self, self)
  claim @knobs == old @knobs and @design == old @design
  claim @bath.is_switched_on == (old @bath).is_switched_on

  if @history.before_gesture is not none { return false }
  before = @history.before_stroke.take() else return false

  @clock.mark_hands_on()
  @is_altered = before.is_altered
  @put_in(:coated(before))
  true
}

// Outline that returns has no more than it had at the press. Unless the copper has run out, it has
// just that, as thick and as rough.
spec fn brings_back_coat(pressed: Snapshot, before: World, after: World) -> Bool {
  every face: Face {
    (had, has) = (pressed.bath.coat[face], after.bath.coat[face])
    if not before.bath.tank.is_outline(face) {
      has <= had
        and if not after.bath.is_drained() {
          has == had
            and thickness(after.bath, face) == thickness(pressed.bath, face)
            and (had == 0 or identical(after.cathode.growth[face], pressed.cathode.growth[face]))
        }
    }
  }
}

// Outline that was there and still is has the same copper, as thick and as rough.
spec fn spares_other_coat(before: World, after: World) -> Bool {
  every face: Face {
    had = before.bath.coat[face]
    if before.bath.tank.is_outline(face) and after.bath.tank.is_outline(face) {
      after.bath.coat[face] == had
        and thickness(after.bath, face) == thickness(before.bath, face)
        and (had == 0 or identical(after.cathode.growth[face], before.cathode.growth[face]))
    }
  }
}
