import math
import ./designs { middle }

fn stuff_near(rig: Rig, at: Vec2) -> Stuff { rig.tank().layout[cell_near(at)] }

test "a bar can't be put on the pendant, a shield or another bar, or out of the tank" {
  var rig = Rig(:star)
  rig.draw_plastic(vec2(105, 10), vec2(105, 30))
  for center in [middle, vec2(105, 20), rig.bars[1].center] {
    expect not rig.move_bar(0, Bar { center })
  }

  expect rig.move_bar(0, Bar { center: vec2(500, 500) })
  expect rig.bars[0].center == vec2(115.5, 60)
}

test "a drawing keeps clear of the bars and the glass" {
  var rig = Rig(:blank)
  rig.draw_metal(vec2(-20, 27), vec2(22, 27))
  expect [1.5, 4.5, 7.5, 10.5, 13.5, 16.5].map(x => stuff_near(rig, vec2(F32(x), 27)))
    == [:liquid, :metal, :liquid, :bar, :liquid, :metal]
}

type Reach = Int where 8 <= it <= 28
type Laps = Int where -4 <= it <= 4 and it != 0

test "all that a line goes round is filled, whichever way and however often" (
  laps: Laps,
  reaches: [Reach; 13],
) {
  set_time_limit(3m)
  var rig = Rig(:blank)
  corners = List.filled_by(
    13,
    k => middle + shading.direction(F32(k * laps) / 13 * math.tau) * F32(reaches[k]),
  )
  rig.fill_metal(corners)
  for corner in corners {
    for tenths in 0..=10 {
      expect rig.metal.covers(cell_near(middle.mix(corner, F32(tenths) / 10)))
    }
  }

  expect not rig.metal.covers(cell_near(middle + vec2(31, 0)))
  expect not rig.metal.covers(cell_near(middle - vec2(31, 0)))
}

test "each ready-made pendant fits the room for metal, so it hangs untrimmed" {
  design = each(Design.all)
  expect Rig(design).metal == design.shape()
}

test "a shield can't break the surface" {
  var rig = Rig(:blank)
  rig.draw_plastic(vec2(1.5, -5), vec2(1.5, 5))
  expect stuff_near(rig, vec2(1, 1)) is :liquid and stuff_near(rig, vec2(1, 2)) is :plastic
}

test "a shield from the floor to the top doesn't shut off the side that has no bar" {
  var rig = Rig(:blank)
  rig.draw_plastic(vec2(60, -5), vec2(60, 80))
  tank = rig.tank()
  expect tank.layout[cell_near(vec2(60, 2))] is :plastic and tank.is_open[cell_near(vec2(100, 60))]
}

test "erasing leaves no trace of the metal, and takes its wire" {
  var rig = Rig(:blank)
  rig.draw_metal(vec2(60, 30), vec2(80, 30))
  rig.toggle_clip(vec2(79, 30))
  rig.erase(vec2(70, 30), vec2(82, 30))
  expect rig.clips.is_empty() and rig.metal.covers(cell_near(vec2(62, 30)))
  expect (rig.metal.distances[cell_near(vec2(75.5, 30))] - 8).abs() < 0.5
}

test "a seventh wire leaves the other six on" {
  var rig = Rig(:blank)
  rig.draw_metal(vec2(50, 30), vec2(90, 30))
  places = List.filled_by(7, k => vec2(50 + 5 * F32(k), 30))
  for at in places { rig.toggle_clip(at) }
  expect rig.clips == places.map(at => cell_near(at))
}

test "a wire only clips onto metal, and a second touch takes it off" {
  var rig = Rig(:star)
  rig.toggle_clip(vec2(110, 10))
  expect rig.clips.size == 1
  rig.toggle_clip(middle)
  expect rig.clips.size == 2
  rig.toggle_clip(middle + 1)
  expect rig.clips == Rig(:star).clips
}

test "each ready-made pendant's rig can be put together again from its parts" {
  rig = Rig(each(Design.all))
  expect Rig.of(rig.parts()) == rig
}

fn dot_at(place: Vec2) -> Shape {
  var shape = Shape()
  shape.add(at => (at - place).length() - 0.6)
  shape
}

fn filled_with(distance: F32) -> Shape {
  var shape = Shape()
  shape.trim(_ => distance)
  shape
}

test "parts that the tank's rules forbid make no rig" {
  fair = Parts { ..Rig(:blank).parts(), metal: dot_at(vec2(72.5, 37.5)) }
  others = fair.bars[1..].list()
  expect Rig.of(fair) is not none
  forbidden: List<Parts> = [
    Parts { ..fair, bars: others },
    Parts { ..fair, bars: fair.bars + [Bar { center: vec2(100, 30) }] },
    Parts { ..fair, bars: others + [others[0]] },
    Parts { ..fair, bars: others + [Bar { center: vec2(100, 5) }] },
    Parts { ..fair, bars: others + [Bar { center: vec2(F32.nan(), 30) }] },
    Parts { ..fair, bars: others + [Bar { center: middle }] },
    Parts { ..fair, bars: others + [Bar { center: middle + vec2(3.5, 0) }] },
    Parts { ..fair, clips: [cell_near(vec2(100, 30))] },
    Parts { ..fair, metal: dot_at(vec2(0.5, 30.5)) },
    Parts { ..fair, metal: dot_at(vec2(60.5, 2.5)) },
    Parts { ..fair, metal: filled_with(F32.nan()) },
    Parts { ..fair, plastic: dot_at(vec2(60.5, 1.5)) },
    Parts { ..fair, plastic: dot_at(vec2(10.5, 27.5)) },
    Parts { ..fair, plastic: filled_with(F32.infinity()) },
  ]
  expect forbidden.find_where(parts => Rig.of(parts) is not none) is none
}

test "a rig whose bars stand right at their margins is allowed" {
  var rig = Rig(:blank)
  rig.draw_metal(vec2(72.5, 37.5), vec2(72.5, 37.5))
  expect rig.move_bar(0, Bar { center: vec2(77.5, 37) })
  expect not rig.move_bar(0, Bar { center: vec2(77.4, 37) })
  expect rig.move_bar(1, Bar { center: vec2(500, -500), is_upright: false })
  rig.draw_plastic(vec2(-5, 2), vec2(125, 3))
  expect Rig.of(rig.parts()) == rig
}

// In eighths of a cell. These reach a little past the tank on every side.
type Across = Int where -40 <= it <= 1000
type Down = Int where -40 <= it <= 616
type Place = (Across, Down)

type Edit =
  | metal(Place, Place)
  | fill([Place; 3])
  | plastic(Place, Place)
  | erase(Place, Place)
  | wire(Place)
  | bar(id: BarId, toward: Place, is_upright: Bool)

fn vec_of(place: Place) -> Vec2 { vec2(F32(place.0), F32(place.1)) / 8 }

test "no rig that the tools can make is refused when it's read back" (edits: [Edit; 6]) {
  set_time_limit(3m)
  var rig = Rig(:moon)
  for step in edits {
    match step {
      :metal(from, to) => rig.draw_metal(vec_of(from), vec_of(to))
      :fill(corners) => rig.fill_metal(corners.map(place => vec_of(place)))
      :plastic(from, to) => rig.draw_plastic(vec_of(from), vec_of(to))
      :erase(from, to) => rig.erase(vec_of(from), vec_of(to))
      :wire(at) => rig.toggle_clip(vec_of(at))

      // It's dragged until it's right up against something.
      :bar(id, toward, is_upright) => for _ in 0..40 {
        center = rig.bars[id].center + (vec_of(toward) - rig.bars[id].center) / 16
        if not rig.move_bar(id, Bar { center, is_upright }) { break }
      }
    }

    expect Rig.of(rig.parts()) == rig
  }
}
