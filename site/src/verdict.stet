// Judging a pendant, at the moment when its whole outline reaches the goal, and keeping the best
// verdict on each shape of silver.
import ./readings { goal_nanometers }
import ./rules/bath { Bath }
import ./rules/gauge { thickness }
import ./rules/grid { Cell, Face }
import ./world { World }

pub table rank_for(evenness: Int) -> Str {
  0..=14  => "a lumpy keepsake"
  15..=34 => "apprentice work"
  35..=54 => "journeyman work"
  else    => "a masterpiece"
}

// There's a pendant, and it would have the goal on all its exposed outline with the plastic gone.
spec fn is_covered_all_over(bath: Bath) -> Bool {
  (any face: Face { bath.tank.would_be_exposed(face) }) and every face: Face {
    if bath.tank.would_be_exposed(face) { thickness(bath, face) >= goal_nanometers }
  }
}

spec fn have_same_silver(a: Bath, b: Bath) -> Bool {
  every cell: Cell {
    (a.tank.layout[cell] is :metal) == (b.tank.layout[cell] is :metal)
  }
}

// Whether each cell is silver.
type Silver = List<Bool>

fn silver_in(bath: Bath) -> Silver { bath.tank.layout.map(stuff => stuff is :metal) }

pub type Judge { was_covered: Bool = false, bests: Map<Silver, Int> = Map() }

pub fn Judge.new() -> Judge {
  claim not result.was_covered
  claim every bath: Bath { result.best_for(bath) is none }

  Judge {}
}

// The highest verdict on just this bath's silver, or none if that has had none.
pub fn Judge.best_for(self, bath: Bath) -> Int? { @bests.get(silver_in(bath)) }

// The goal's bar is full just when the judge would call the pendant covered.
pub proof fn progress_is_full_just_when_covered(world: World) {
  claim if readings.read(world) returns shown {
    (shown.progress == goal_nanometers) == is_covered_all_over(world.bath)
  }
}

// Returns the evenness if the goal has just been reached, and not again until it has been lost.
pub fn Judge.inspect(edit self, bath: Bath) -> Int? {
  claim (result is not none) == (is_covered_all_over(bath) and not old @was_covered)
  claim @was_covered == is_covered_all_over(bath)
  claim result is none or result == gauge.survey(bath, extent: :whole)?.evenness()
  claim if result is some(evenness) { 0 <= evenness <= 100 }

  // A verdict counts wherever the same cells are silver, and nowhere else. No best is ever lost.
  claim every other: Bath {
    before = (old self).best_for(other)
    if result is some(evenness) and have_same_silver(other, bath) {
      @best_for(other) == max(before else evenness, evenness)
    } else {
      @best_for(other) == before
    }
  }

  survey = gauge.survey(bath, extent: :whole)
  is_covered = survey is some(found) and found.thinnest.nanometers >= goal_nanometers
  was_covered = replace(edit @was_covered, is_covered)
  if was_covered or not is_covered { return none }
  evenness = try survey?.evenness()
  @bests[silver_in(bath)] = max(@best_for(bath) else evenness, evenness)
  evenness
}
