import ./grid { east, face_of, west }
import ./sketch { at, settle_on, tank_of }

fn is_about_level(bath: Bath, cell: Cell) -> Bool {
  (bath.dissolved[cell] - bath.dissolved[at(50, 30)]).abs() < 100
}

test "copper settles on wired metal while the supply is on, and nowhere else" {
  var bath = Bath(tank_of(["@#.#"]))
  expect settle_on(edit bath, face_of(at(1, 0), east), 500) == 500
  expect settle_on(edit bath, face_of(at(3, 0), west), 500) == 0
  expect settle_on(edit bath, face_of(at(0, 0), east), 500) == 0

  bath.is_switched_on = false
  expect settle_on(edit bath, face_of(at(1, 0), east), 500) == 0
  expect bath.coat.sum() == 500
}

test "a face can't take more than the cell in front of it holds" {
  var bath = Bath(tank_of(["@"]))
  held = bath.dissolved[at(1, 0)]
  expect settle_on(edit bath, face_of(at(0, 0), east), all_copper) == held
  expect bath.dissolved[at(1, 0)] == 0
}

test "walls that want more than their cell holds all go short in proportion, in any order" {
  var bath = Bath(tank_of(["@.@"]))
  bath.carry(at(1, 0), at(1, 5), bath.dissolved[at(1, 0)] - 100)
  left = Demand { face: face_of(at(0, 0), east), grains: 100 }
  right = Demand { face: face_of(at(2, 0), west), grains: 300 }
  _ = bath.settle(each([left, right], [right, left]))
  expect bath.coat[left.face] == 25 and bath.coat[right.face] == 75
}

test "what settles comes out of the cells in front of the walls, and no others" {
  var bath = Bath(tank_of(["@.@"])), expected = copy bath.dissolved
  _ = bath.settle([
    Demand { face: face_of(at(0, 0), east), grains: 100 },
    Demand { face: face_of(at(2, 0), west), grains: 20 },
    Demand { face: face_of(at(2, 0), east), grains: 3 },
  ])

  expected[at(1, 0)] -= 120
  expected[at(3, 0)] -= 3
  expect bath.dissolved == expected
}

test "a loose wall takes no share of the cell that it faces" {
  var bath = Bath(tank_of(["#.@"]))
  held = bath.dissolved[at(1, 0)]
  faces = [face_of(at(0, 0), east), face_of(at(2, 0), west)]
  expect bath.settle(faces.map(face => Demand { face, grains: held })) == [0, held]
}

test "stripping the coat casts it back into equal bars" {
  var bath = Bath(tank_of(["@"]))
  bath.dissolve(2, at(1, 0), 8000)
  _ = settle_on(edit bath, face_of(at(0, 0), east), 8000)
  bath.strip()
  expect bath.bars.all(grains => grains == fresh_bar)
}

test "erasing metal returns its coat to the bars, and the solution closes over it" {
  var bath = Bath(tank_of(["@##"]))
  _ = settle_on(edit bath, face_of(at(0, 0), west), 300)
  _ = settle_on(edit bath, face_of(at(2, 0), east), 400)
  bath.rearrange(tank_of(["@..==="]))
  expect bath.coat.sum() == 300 and bath.bars.sum() == bar_count * fresh_bar + 400
  expect is_about_level(bath, at(2, 0)) and bath.dissolved[at(3, 0)] == 0
}

test "mixing evens out a pale patch" {
  var bath = Bath(tank_of(["@"]))
  bath.carry(at(5, 5), at(6, 5), 50_000)
  expect not is_about_level(bath, at(5, 5))
  bath.mix()
  expect is_about_level(bath, at(5, 5)) and is_about_level(bath, at(6, 5))
}
