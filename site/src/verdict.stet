// Judging a pendant, at the moment when its whole outline reaches the goal.
import ./notebook/entry { Silver }
import ./readings { goal_nanometers }
import ./rules/bath { Bath }
import ./rules/gauge { thickness }
import ./rules/grid { Face }
import ./world { World }

pub table rank_for(evenness: Int) -> Str {
  0..=14  => "a lumpy keepsake"
  15..=34 => "apprentice work"
  35..=54 => "journeyman work"
  else    => "a masterpiece"
}

// There's a pendant, and it would have the goal on all its exposed outline with the plastic gone.
spec fn is_covered_all_over(bath: Bath) -> Bool {
  (any face: Face { bath.tank.would_be_exposed(face) }) and every face: Face {
    if bath.tank.would_be_exposed(face) { thickness(bath, face) >= goal_nanometers }
  }
}

// `was_covered` is whether the last step left the pendant covered all over. `judged` has each shape
// that has had a verdict since the clock was last zeroed.
pub type Judge { was_covered: Bool = false, judged: Set<Silver> = Set() }

pub fn Judge.new() -> Judge {
  claim not result.was_covered and result.judged.is_empty()

  Judge {}
}

// The goal's bar is full just when the judge would call the pendant covered.
pub proof fn progress_is_full_just_when_covered(world: World) {
  claim if readings.read(world) returns shown {
    (shown.progress == goal_nanometers) == is_covered_all_over(world.bath)
  }
}

spec fn Judge.has_judged(self, silver: Silver, world: World) -> Bool {
  world.clock.steps > 0 and @judged.has(silver)
}

// Steps the world, and returns the evenness if there's a verdict. The judge sees both sides of the
// step, so it can tell what the plating did from what the jeweler has done since the last one.
pub fn Judge.step(edit self, edit world: World) -> Int? {
  spec silver = (old world).rig.metal.cells()
  spec has_had_one = (old self).has_judged(silver, old world)
  spec is_short = not is_covered_all_over((old world).bath)
  claim (result is not none)
    == (is_covered_all_over(world.bath) and (is_short or not (old @was_covered or has_had_one)))
  claim result is none or result == gauge.survey(world.bath, extent: :whole)?.evenness()
  claim if result is some(evenness) { 0 <= evenness <= 100 }
  claim @was_covered == is_covered_all_over(world.bath)
  claim every shape: Silver {
    @judged.has(shape)
      == ((old self).has_judged(shape, old world) or (shape == silver and result is not none))
  }

  // Only plating that makes up a shortfall can get a shape a second verdict.
  claim if has_had_one and result is not none { is_short and (old world).bath.is_switched_on }

  if not world.clock.has_started() { @judged = Set() }
  is_due = @is_verdict_due(world)
  world.step()
  @was_covered = is_covered(world)
  if not (is_due and @was_covered) { return none }

  _ = @judged.add(world.rig.metal.cells())
  gauge.survey(world.bath, extent: :whole)?.evenness()
}

// Whether there's to be a verdict, if the next step ends with the pendant covered.
fn Judge.is_verdict_due(self, world: World) -> Bool {
  // Plating that makes up a shortfall always earns one.
  if not is_covered(world) { return true }

  // A pendant that has stayed covered has done nothing new.
  if @was_covered { return false }

  // A gesture or an undo has covered it since the last step, which earns a shape only its first.
  not @judged.has(world.rig.metal.cells())
}

// This is quick enough for every step, as a survey isn't, so fast forward makes no verdict late.
fn is_covered(world: World) -> Bool {
  claim result == is_covered_all_over(world.bath)

  bath = world.bath
  world.outline.any(point => bath.tank.would_be_exposed(point.face))
    and world.outline.all(
      point => not bath.tank.would_be_exposed(point.face)
        or thickness(bath, point.face) >= goal_nanometers
    )
}
