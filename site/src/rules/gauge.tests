import ./grid { east, face_of, north, south, west }
import ./sketch { at, settle_on, tank_of }

// Coats the four faces of the sketch's first cell, clockwise from the top.
fn coated(lines: [Str], nanometers: [Int; 4]) -> Bath {
  var bath = Bath(tank_of(lines))
  for side in 0..4 {
    _ = settle_on(edit bath, face_of(at(0, 0), side), nanometers[side] * 50)
  }

  bath
}

test "a survey finds the thinnest and the thickest faces" {
  found = survey(coated(["@"], [30, 80, 20, 50])) else panic("something is exposed")
  expect found.thinnest == Spot { face: face_of(at(0, 0), south), nanometers: 20 }
  expect found.thickest == Spot { face: face_of(at(0, 0), east), nanometers: 80 }
  expect found.evenness() == 25
}

test "a face under plastic isn't the thinnest, but a loose piece is" {
  expect survey(coated(["@="], [30, 0, 40, 50]))?.thinnest.face == face_of(at(0, 0), north)
  expect survey(coated(["@.#"], [30, 80, 40, 50]))?.thinnest.nanometers == 0
}

test "the same copper lies thicker on a slope, which has less outline to each face" {
  var bath = Bath(tank_of(["@"], area: 80))
  _ = settle_on(edit bath, face_of(at(0, 0), west), 4000)
  expect thickness(bath, face_of(at(0, 0), west)) == 100
}

test "an empty tank has no thinnest spot, and a bare piece has no evenness" {
  expect survey(Bath(tank_of([]))) is none
  expect survey(Bath(tank_of(["@"]))) is some(found) and found.evenness() is none
}

test "a tally adds up, even when two of its parts would both round up" {
  var bath = Bath(tank_of(["@"]))
  bath.dissolve(0, at(1, 0), 1_400_000)
  _ = settle_on(edit bath, face_of(at(0, 0), east), 700_000)
  expect tally(bath) == Tally { bars: 1999, solution: 760, coat: 1 }
}
