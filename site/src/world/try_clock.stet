// How long a coat has been plated, and whether the jeweler has stepped in since that began.

pub const steps_per_second = 60

pub type TryClock { pub readonly steps: Size = 0, pub readonly is_hands_on: Bool = false }
  // Nothing that's done before the clock starts is held against a try.
  claim if @is_hands_on { @steps > 0 }

pub fn TryClock.new() -> TryClock { TryClock {} }

pub fn TryClock.has_started(self) -> Bool { @steps > 0 }

pub fn TryClock.seconds(self) -> Size { @steps / steps_per_second }

pub fn TryClock.tick(edit self) { @steps += 1 }

// The jeweler has done something that the rig and the knobs alone wouldn't repeat.
pub fn TryClock.mark_hands_on(edit self) {
  claim @steps == old @steps and @is_hands_on == (@steps > 0)

  if @has_started() { @is_hands_on = true }
}
