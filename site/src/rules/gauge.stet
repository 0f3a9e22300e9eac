// Measuring the coat.
import ./bath { Bath, all_copper }
import ./grid { Face, face_count }
import ./tank { Tank }

// On a face that lies flat, this many grains make a coat one nanometer thick.
pub const grains_per_nanometer = 50

pub data Spot { face: Face, nanometers: Int }
pub data Survey { thinnest: Spot, thickest: Spot }

pub fn thickness(bath: Bath, face: Face) -> Int {
  // It's rounded down to a whole nanometer.
  spec grains_per_layer = bath.areas[face] * grains_per_nanometer
  claim result * grains_per_layer <= bath.coat[face] * 100 < (result + 1) * grains_per_layer

  bath.coat[face] * 100 / (bath.areas[face] * grains_per_nanometer)
}

// Outline that's still there has the copper and the thickness that it had. New outline is bare.
pub spec fn keeps_coat(before: Bath, after: Bath) -> Bool {
  every face: Face {
    if after.tank.is_outline(face) {
      after.coat[face] == before.coat[face] and thickness(after, face) == thickness(before, face)
    }
  }
}

// The `whole` outline is all that would be exposed with the plastic taken away, and `hidden` is the
// part of that which isn't exposed now.
pub type Extent = exposed | hidden | whole

fn Extent.has(self, tank: Tank, face: Face) -> Bool {
  match self {
    :exposed => tank.is_exposed(face)
    :hidden => tank.would_be_exposed(face) and not tank.is_exposed(face)
    :whole => tank.would_be_exposed(face)
  }
}

spec fn is_true(bath: Bath, extent: Extent, spot: Spot) -> Bool {
  extent.has(bath.tank, spot.face) and spot.nanometers == thickness(bath, spot.face)
}

// Finds the thinnest and thickest spots of that much of the outline, or none if it has no faces.
pub fn survey(bath: Bath, extent: Extent = :exposed) -> Survey? {
  claim (result is none) == every face: Face { not extent.has(bath.tank, face) }
  claim if result is some(found) {
    is_true(bath, extent, found.thinnest) and is_true(bath, extent, found.thickest)
  }

  claim if result is some(found) {
    every face: Face {
      if extent.has(bath.tank, face) {
        found.thinnest.nanometers <= thickness(bath, face) <= found.thickest.nanometers
      }
    }
  }

  var so_far: Survey? = none
  for face in 0..face_count {
    invariant every done in 0..face {
      if extent.has(bath.tank, done) {
        so_far is some(found)
          and found.thinnest.nanometers <= thickness(bath, done) <= found.thickest.nanometers
      }
    }

    if not extent.has(bath.tank, face) { continue }
    spot = Spot { face, nanometers: thickness(bath, face) }
    so_far = (so_far else Survey { thinnest: spot, thickest: spot }).including(spot)
  }

  so_far
}

fn Survey.including(self, spot: Spot) -> Survey {
  Survey {
    thinnest: if spot.nanometers < @thinnest.nanometers { spot } else { @thinnest },
    thickest: if spot.nanometers > @thickest.nanometers { spot } else { @thickest },
  }
}

// The thinnest spot as a percentage of the thickest, or none while there's no coat at all.
pub fn Survey.evenness(self) -> Int? {
  claim (result is none) == (@thickest.nanometers <= 0)
  claim if @thinnest.nanometers >= 0 and result is some(percent) {
    percent * @thickest.nanometers
      <= 100 * @thinnest.nanometers
      < (percent + 1) * @thickest.nanometers
  }

  if @thickest.nanometers <= 0 { return none }
  @thinnest.nanometers * 100 / @thickest.nanometers
}

pub const grains_per_milligram = 1_000_000

// Where the copper is, in milligrams.
pub data Tally { bars: Int, solution: Int, coat: Int }

// Each figure is less than a milligram out, and they're rounded so that they still add up.
pub fn tally(bath: Bath) -> Tally {
  claim (result.bars + result.solution + result.coat) * grains_per_milligram == all_copper
  claim is_near(result.bars, bath.bars.sum()) and is_near(result.coat, bath.coat.sum())
  claim is_near(result.solution, bath.dissolved.sum())

  (in_bars, in_solution, in_coat) = (bath.bars.sum(), bath.dissolved.sum(), bath.coat.sum())
  bars = milligrams(in_bars)
  solution = milligrams(in_bars + in_solution) - bars
  Tally { bars, solution, coat: milligrams(in_bars + in_solution + in_coat) - bars - solution }
}

fn milligrams(grains: Int) -> Int { (grains + grains_per_milligram / 2) / grains_per_milligram }

spec fn is_near(weight: Int, grains: Int) -> Bool {
  (weight * grains_per_milligram - grains).abs() < grains_per_milligram
}
