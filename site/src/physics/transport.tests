import shading { vec2 }
import ../rig/geometry { cell_near }
import ../rig/rig { Rig }

fn held_at(bath: Bath, x: F32, y: F32) -> Int { bath.dissolved[cell_near(vec2(x, y))] }

test "in still solution, copper drifts the way that the potential falls" {
  var bath = Bath(Rig(:blank).tank())
  fresh = held_at(bath, 60, 5)
  falling_to_the_right = List.filled_by(cell_count, cell => 1 - F64(grid.column_of(cell)) / columns)
  for _ in 0..60 {
    spread(edit bath, falling_to_the_right, Flow(bath.tank), 2, 0, 1.0 / 60)
  }

  expect held_at(bath, 1, 5) < fresh - 3000 and held_at(bath, 118, 5) > fresh + 3000
  expect held_at(bath, 60, 5) == fresh
}

test "with no field and no flow, a rich spot spreads equally each way" {
  var bath = Bath(Rig(:blank).tank())
  fresh = held_at(bath, 60, 5)
  bath.dissolve(0, cell_near(vec2(80, 30)), 100_000)
  for _ in 0..30 {
    spread(edit bath, List.filled(cell_count, 0.0), Flow(bath.tank), 2, 0, 1.0 / 60)
  }

  around = [
    held_at(bath, 79, 30),
    held_at(bath, 81, 30),
    held_at(bath, 80, 29),
    held_at(bath, 80, 31),
  ]
  expect around.all(grains => grains == around[0] and grains > fresh + 5000)
}
