// Air from the pipe on the floor, which stirs the bath, and hydrogen from overdriven metal.
import shading { Vec2, sin, vec2 }
import ../rig/geometry { cell_near }
import ../rig/outline { Point }
import ../rig/rig { Rig }
import ../rig/shape { Shape }
import ./cathode { Cathode }
import ./chance { Chance }
import ./flow { Flow }

pub const pipe_y: F32 = 70.3
pub const nozzles: [F32; _] = [42, 58, 72.5, 87, 103]

const most_bubbles = 500
pub const lifetime: F32 = 20

pub data Bubble { at: Vec2, radius: F32, age: F32 = 0 }

pub type Bubbles { pub readonly all: List<Bubble> = [], chance: Chance = Chance(2) }

pub fn Bubbles.new() -> Bubbles { Bubbles {} }

// `air` runs from 0 to 1.
pub fn Bubbles.blow(edit self, air: F64, seconds: F64) {
  for x in nozzles {
    if @chance.happens(air * 7 * seconds) {
      @add(vec2(x + @chance.next() - 0.5, pipe_y - 0.5), 0.35 + @chance.next().powi(2) * 0.55)
    }
  }
}

pub fn Bubbles.fizz(edit self, outline: [Point], cathode: Cathode, seconds: F64) {
  for point in outline {
    if @chance.happens(cathode.growth[point.face].strain * 0.8 * seconds) {
      @add(point.at + point.normal * (1 + @chance.next() * 2), 0.14 + @chance.next() * 0.12)
    }
  }
}

fn Bubbles.add(edit self, at: Vec2, radius: F32) {
  if @all.size < most_bubbles { @all.push(Bubble { at, radius }) }
}

// A bubble wobbles upward, and drags the solution with it. One that's trapped soon dissolves.
pub fn Bubbles.rise(edit self, edit flow: Flow, rig: Rig, seconds: F32) {
  for edit bubble in @all {
    before = bubble.at
    wobble = sin(bubble.age * 6 + bubble.radius * 300) * bubble.radius * 3
    bubble.at += (flow.velocity(bubble.at) * 0.8 + vec2(wobble, -3 - bubble.radius * 12)) * seconds
    bubble.slide_around(rig.metal)
    bubble.slide_around(rig.plastic)
    is_trapped = before.y - bubble.at.y < seconds
    bubble.age += if is_trapped { seconds * 20 } else { seconds }
    flow.push(bubble.at, 2.2, vec2(0, -22), bubble.radius.powi(2) * 5 * seconds)
  }

  @all.retain(bubble => bubble.at.y > 1 and bubble.age < lifetime)
}

fn Bubble.slide_around(edit self, shape: Shape) {
  cell = cell_near(@at)
  outward = shape.slope(cell)
  distance = shape.distances[cell] + outward.dot(@at - geometry.center_of(cell))
  @at += outward.normalize_or_zero() * shading.clamp(@radius + 0.3 - distance, 0, 0.6)
}
