// Judging a pendant, at the moment when its thinnest spot reaches the goal.
import ./readings { goal_nanometers }
import ./rules/gauge { Survey }

pub table rank_for(evenness: Int) -> Str {
  0..=14  => "a lumpy keepsake"
  15..=34 => "apprentice work"
  35..=54 => "journeyman work"
  else    => "a masterpiece"
}

pub type Judge { was_covered: Bool = false }

pub fn Judge.new() -> Judge { Judge {} }

// Returns the evenness if the goal has just been reached, and not again until it has been lost.
pub fn Judge.inspect(edit self, survey: Survey?) -> Int? {
  claim if result is not none {
    survey is some(found) and found.thinnest.nanometers >= goal_nanometers
  }

  is_covered = survey is some(found) and found.thinnest.nanometers >= goal_nanometers
  was_covered = replace(edit @was_covered, is_covered)
  if is_covered and not was_covered { survey?.evenness() } else { none }
}
