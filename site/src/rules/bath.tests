import ./grid { east, face_of, west }
import ./sketch { at, settle_on, tank_of }

fn is_about_level(bath: Bath, cell: Cell) -> Bool {
  (bath.dissolved[cell] - bath.dissolved[at(50, 30)]).abs() < 100
}

test "copper settles on wired metal while the supply is on, and nowhere else" {
  var bath = Bath(tank_of(["@#.#"]))
  expect settle_on(edit bath, face_of(at(1, 0), east), 500) == 500
  expect settle_on(edit bath, face_of(at(3, 0), west), 500) == 0
  expect settle_on(edit bath, face_of(at(0, 0), east), 500) == 0

  bath.is_switched_on = false
  expect settle_on(edit bath, face_of(at(1, 0), east), 500) == 0
  expect bath.coat.sum() == 500
}

test "a face can't take more than the cell in front of it holds" {
  var bath = Bath(tank_of(["@"]))
  held = bath.dissolved[at(1, 0)]
  expect settle_on(edit bath, face_of(at(0, 0), east), all_copper) == held
  expect bath.dissolved[at(1, 0)] == 0
}

test "walls that want more than their cell holds all go short in proportion, in any order" {
  var bath = Bath(tank_of(["@.@"]))
  bath.carry(at(1, 0), at(1, 5), bath.dissolved[at(1, 0)] - 100)
  left = Demand { face: face_of(at(0, 0), east), grains: 100 }
  right = Demand { face: face_of(at(2, 0), west), grains: 300 }
  _ = bath.settle(each([left, right], [right, left]))
  expect bath.coat[left.face] == 25 and bath.coat[right.face] == 75
}

test "what settles comes out of the cells in front of the walls, and no others" {
  var bath = Bath(tank_of(["@.@"])), expected = copy bath.dissolved
  _ = bath.settle([
    Demand { face: face_of(at(0, 0), east), grains: 100 },
    Demand { face: face_of(at(2, 0), west), grains: 20 },
    Demand { face: face_of(at(2, 0), east), grains: 3 },
  ])

  expected[at(1, 0)] -= 120
  expected[at(3, 0)] -= 3
  expect bath.dissolved == expected
}

test "a loose wall takes no share of the cell that it faces" {
  var bath = Bath(tank_of(["#.@"]))
  held = bath.dissolved[at(1, 0)]
  faces = [face_of(at(0, 0), east), face_of(at(2, 0), west)]
  expect bath.settle(faces.map(face => Demand { face, grains: held })) == [0, held]
}

test "stripping the coat casts it back into equal bars" {
  var bath = Bath(tank_of(["@"]))
  bath.dissolve(2, at(1, 0), 8000)
  _ = settle_on(edit bath, face_of(at(0, 0), east), 8000)
  bath.strip()
  expect bath.bars.all(grains => grains == fresh_bar)
}

test "erasing metal returns its coat to the bars, and the solution closes over it" {
  var bath = Bath(tank_of(["@##"]))
  _ = settle_on(edit bath, face_of(at(0, 0), west), 300)
  _ = settle_on(edit bath, face_of(at(2, 0), east), 400)
  bath.rearrange(tank_of(["@..==="]))
  expect bath.coat.sum() == 300 and bath.bars.sum() == bar_count * fresh_bar + 400
  expect is_about_level(bath, at(2, 0)) and bath.dissolved[at(3, 0)] == 0
}

test "mixing evens out a pale patch" {
  var bath = Bath(tank_of(["@"]))
  bath.carry(at(5, 5), at(6, 5), 50_000)
  expect not is_about_level(bath, at(5, 5))
  bath.mix()
  expect is_about_level(bath, at(5, 5)) and is_about_level(bath, at(6, 5))
}

const left_end = face_of(at(0, 0), west)
const right_end = face_of(at(2, 0), east)
const right_top = face_of(at(2, 0), grid.north)

// Moves grains from the bars to one face, by way of the cell in front of it.
fn plate(edit bath: Bath, face: Face, grains: Size) {
  cell = grid.beyond(face) else panic("it faces nothing")
  var left = grains
  for bar in 0..bar_count {
    taken = min(left, bath.bars[bar])
    bath.dissolve(bar, cell, taken)
    left -= taken
  }

  expect settle_on(edit bath, face, grains) == grains
}

test "outline that's put back has its old coat on its old area, and the rest keeps its new one" {
  var bath = Bath(tank_of(["@##"], area: 80))
  plate(edit bath, left_end, 300)
  plate(edit bath, right_end, 400)
  bath.rearrange(tank_of(["@##"], area: 90))
  earlier = copy bath

  bath.rearrange(tank_of(["@#"]))
  plate(edit bath, left_end, 50)
  plate(edit bath, face_of(at(1, 0), east), 7)
  expect bath.put_back(earlier).sum() == 400 and bath.tank == earlier.tank
  expect bath.coat[left_end] == 350 and bath.coat[right_end] == 400 and bath.coat.sum() == 750
  expect bath.areas[right_end] == 80 and bath.areas[right_top] == 90
  expect bath.bars.sum() == bar_count * fresh_bar - 750 and bath.dissolved.sum() == fresh_solution
}

test "the solution lends what the bars no longer have, and is repaid once they're recast" {
  var bath = Bath(tank_of(["@##"]))
  plate(edit bath, right_end, 9000)
  earlier = copy bath
  bath.rearrange(tank_of(["@#"]))
  plate(edit bath, left_end, bar_count * fresh_bar - 1000)

  _ = bath.put_back(earlier)
  expect bath.coat[right_end] == 9000 and bath.coat[left_end] == bar_count * fresh_bar - 1000
  expect bath.bars.sum() == 0 and bath.dissolved.sum() == fresh_solution - 8000

  bath.strip()
  for _ in 0..2 { bath.repay() }
  expect bath.bars.sum() == bar_count * fresh_bar and bath.dissolved.sum() == fresh_solution
}

test "with too little copper left anywhere, the coat that's put back goes short in proportion" {
  var bath = Bath(tank_of(["@##"]))
  plate(edit bath, right_end, 3 * fresh_bar)
  plate(edit bath, right_top, fresh_bar)
  earlier = copy bath
  bath.rearrange(tank_of(["@#"]))
  plate(edit bath, left_end, bar_count * fresh_bar)

  _ = bath.put_back(earlier)
  expect bath.coat[right_end] == 570_000_000 and bath.coat[right_top] == 190_000_000
  expect bath.coat[left_end] == bar_count * fresh_bar
  expect bath.bars.sum() == 0 and bath.dissolved.sum() == 0
}
