// One try, as it was at the moment when it was written down.
import bytes { Bytes }
import json { Json }
import ../readings { goal_percent }
import ../rules/gauge
import ../rules/grid { Cell, Face }
import ../sealed { Sealed, seal }
import ../setup { Setup }
import ../world { World }

pub type Percent = Int where 0 <= it <= 100

// One that's written by hand has how far the goal had got, in place of a verdict.
pub type Outcome = verdict(evenness: Percent) | by_hand(progress: Percent)

// A later one has a higher `stamp`. The thicknesses are in nanometers, and of the whole outline.
pub data Facts is Bytes {
  stamp: Int,
  setup: Setup,
  outcome: Outcome,
  thinnest: Size,
  thickest: Size,
  seconds: Size,
  milligrams: Int,
  is_hands_on: Bool,
}

// The cells that are silver, in order.
pub type Silver = List<Cell>

// Nothing can change one. Its silver is worked out once, since it's compared at every edit.
pub type Entry { pub readonly facts: Facts, pub readonly silver: Silver }
  claim @silver == @facts.setup.rig.metal.cells()

pub fn Entry.new(take facts: Facts) -> Entry {
  claim identical(result.facts, facts)

  Entry { silver: facts.setup.rig.metal.cells(), facts }
}

pub Entry is Json

pub Entry is StandIn {
  fn stand_in(self) -> Sealed { seal(@facts) }

  fn from_stand_in(take sealed: Sealed) -> Entry? { Entry(try sealed.open<Facts>()) }
}

// Writes down the world as it is, or returns none if it has no outline. `evenness` is the verdict,
// if that's why.
pub fn Entry.of(world: World, evenness: Percent?, stamp: Int) -> Entry? {
  claim (result is none) == every face: Face { not world.bath.tank.would_be_exposed(face) }
  claim if result is some(entry) {
    entry.facts.stamp == stamp and entry.evenness() == evenness and entry.facts.describe(world)
  }

  survey = try gauge.survey(world.bath, extent: :whole)
  Entry(Facts {
    stamp,
    setup: world.setup(),
    outcome: match evenness {
      some(percent) => :verdict(percent)
      none => :by_hand(goal_percent(readings.progress(world.bath)))
    },
    thinnest: survey.thinnest.nanometers,
    thickest: survey.thickest.nanometers,
    seconds: world.clock.seconds(),
    milligrams: gauge.tally(world.bath).coat,
    is_hands_on: world.clock.is_hands_on,
  })
}

spec fn Facts.describe(self, world: World) -> Bool {
  identical(@setup, Setup { design: world.design, rig: world.rig, knobs: world.knobs })
    and gauge.survey(world.bath, extent: :whole) is some(whole)
    and (@thinnest, @thickest) == (whole.thinnest.nanometers, whole.thickest.nanometers)
    and (if @outcome is :by_hand(percent) { percent == min(@thinnest / 100, 100) })
    and @seconds == world.clock.steps / 60
    and @milligrams == gauge.tally(world.bath).coat
    and @is_hands_on == world.clock.is_hands_on
}

// Its verdict, or none if it was written by hand.
pub fn Entry.evenness(self) -> Percent? {
  match @facts.outcome {
    :verdict(evenness) => evenness
    :by_hand(_) => none
  }
}
