// Random numbers that are the same on every visit.
import shading { random }

pub type Chance { draws: Int }

// Different streams don't overlap for as long as anyone would watch.
pub fn Chance.new(stream: Int) -> Chance { Chance { draws: stream * 1_000_000_000 } }

// A number from 0 up to 1.
pub fn Chance.next(edit self) -> F32 {
  @draws += 1
  random(@draws)
}

pub fn Chance.happens(edit self, probability: F64) -> Bool { F64(@next()) < probability }
