// Judging a pendant, at the moment when its whole outline reaches the goal.
import ./readings { goal_nanometers }
import ./rules/bath { Bath }
import ./rules/gauge { thickness }
import ./rules/grid { Face }
import ./world { World }

pub table rank_for(evenness: Int) -> Str {
  0..=14  => "a lumpy keepsake"
  15..=34 => "apprentice work"
  35..=54 => "journeyman work"
  else    => "a masterpiece"
}

// There's a pendant, and it would have the goal on all its exposed outline with the plastic gone.
spec fn is_covered_all_over(bath: Bath) -> Bool {
  (any face: Face { bath.tank.would_be_exposed(face) }) and every face: Face {
    if bath.tank.would_be_exposed(face) { thickness(bath, face) >= goal_nanometers }
  }
}

pub type Judge { was_covered: Bool = false }

pub fn Judge.new() -> Judge {
  claim not result.was_covered

  Judge {}
}

// The goal's bar is full just when the judge would call the pendant covered.
pub proof fn progress_is_full_just_when_covered(world: World) {
  claim if readings.read(world) returns shown {
    (shown.progress == goal_nanometers) == is_covered_all_over(world.bath)
  }
}

// Returns the evenness if the goal has just been reached, and not again until it has been lost.
pub fn Judge.inspect(edit self, bath: Bath) -> Int? {
  claim (result is not none) == (is_covered_all_over(bath) and not old @was_covered)
  claim @was_covered == is_covered_all_over(bath)
  claim result is none or result == gauge.survey(bath, extent: :whole)?.evenness()
  claim if result is some(evenness) { 0 <= evenness <= 100 }

  survey = gauge.survey(bath, extent: :whole)
  is_covered = survey is some(found) and found.thinnest.nanometers >= goal_nanometers
  was_covered = replace(edit @was_covered, is_covered)
  if was_covered or not is_covered { return none }
  survey?.evenness()
}

// The same, but quick enough for every step, so that fast forward doesn't make a verdict late.
pub fn Judge.follow(edit self, world: World) -> Int? {
  claim (result is not none) == (is_covered_all_over(world.bath) and not old @was_covered)
  claim @was_covered == is_covered_all_over(world.bath)
  claim result is none or result == gauge.survey(world.bath, extent: :whole)?.evenness()

  if is_covered(world) == @was_covered { none } else { @inspect(world.bath) }
}

fn is_covered(world: World) -> Bool {
  claim result == is_covered_all_over(world.bath)

  bath = world.bath
  world.outline.any(point => bath.tank.would_be_exposed(point.face))
    and world.outline.all(
      point => not bath.tank.would_be_exposed(point.face)
        or thickness(bath, point.face) >= goal_nanometers
    )
}
