import ./grid { face_of }
import ./sketch { at, tank_of }

test "a wire feeds the piece that it's clipped to, and not one that's behind plastic or a gap" {
  tank = tank_of(["@##=#.#"])
  expect [0, 2, 3, 4, 6].map(column => tank.is_wired[at(column, 0)])
    == [true, true, false, false, false]
}

test "the inside of a ring is exposed only once the ring is cut" {
  inside = face_of(at(1, 0), south)
  expect not tank_of(["@##", "#.#", "###"]).is_exposed(inside)
  expect tank_of(["@##", "#.#", "#.#"]).is_exposed(inside)
}

test "plastic masks the face that it lies on" {
  tank = tank_of(["@="])
  expect [north, east, south, west].map(side => tank.is_exposed(face_of(at(0, 0), side)))
    == [true, false, true, true]
  expect tank.is_outline(face_of(at(0, 0), east))
}

test "metal that's boxed in with a bar is exposed, and without one it isn't" {
  face = face_of(at(1, 1), east)
  expect tank_of(["=====", "=@.B=", "====="]).is_exposed(face)
  expect tank_of(["====", "=@.=", "==B=", "===="]).is_exposed(face)
  expect not tank_of(["=====", "=@..=", "====="]).is_exposed(face)
}

test "what plastic covers or shuts in would be exposed without it, but a hole in the metal wouldn't" {
  face = face_of(at(1, 1), east)
  expect tank_of(["...", ".@="]).would_be_exposed(face)
  expect tank_of(["=====", "=@..=", "====="]).would_be_exposed(face)
  expect tank_of([".###", ".@.=", ".###"]).would_be_exposed(face)
  expect not tank_of([".###", ".@.#", ".###"]).would_be_exposed(face)
  expect not tank_of([".###", ".@=#", ".###"]).would_be_exposed(face)
}
