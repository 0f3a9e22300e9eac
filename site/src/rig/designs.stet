// Ready-made pendants.
import math { tau }
import shading { Vec2, direction, vec2 }
import ./geometry { distance_to_box, distance_to_polygon, distance_to_segment }
import ./shape { Shape }

pub const middle = vec2(72.5, 37)

// `hook` is where the wire is clipped, measured from the middle.
pub table Design | label: Str | hook: Vec2 {
  star           | "Star"     | vec2(0, -18)
  maple          | "Maple"    | vec2(0, -17)
  heart          | "Heart"    | vec2(0, -6)
  key            | "Key"      | vec2(0, -23)
  moon           | "Moon"     | vec2(-7, -17)
  blank          | "Blank"    | vec2(0, 0)
}

// Corners are rounded by this much. A finer point would break up into cells that only meet at their
// corners, and those carry no current.
const rounding: F32 = 0.9

pub fn Design.shape(self) -> Shape {
  var shape = Shape()
  match self {
    :star => add_polygon(edit shape, star_corners(vec2(0, 1), 23))
    :maple => add_maple(edit shape)
    :heart => add_polygon(edit shape, heart_corners())
    :key => shape.add(at => distance_to_key(at - middle))
    :moon => add_moon_and_star(edit shape)
    :blank => {}
  }

  shape
}

fn add_polygon(edit shape: Shape, corners: [Vec2]) {
  shape.add(at => distance_to_polygon(at - middle, corners) - rounding)
}

fn star_corners(center: Vec2, radius: F32) -> List<Vec2> {
  List.filled_by(10, k => {
    reach = if k % 2 == 0 { radius } else { radius * 0.38 }
    center + direction((F32(k) / 10 - 0.25) * tau) * reach
  })
}

fn heart_corners() -> List<Vec2> {
  List.filled_by(60, k => {
    t = F32(k) / 60 * tau
    height = 13 * t.cos() - 5 * (2 * t).cos() - 2 * (3 * t).cos() - (4 * t).cos()
    vec2(16 * t.sin().powi(3), -height - 2) * 1.25
  })
}

// The right half of a leaf, from its tip down to its stalk.
const half_a_maple: [Vec2; _] = [
  vec2(0, -23), vec2(3.5, -15.5), vec2(8, -17.5), vec2(5, -3), vec2(13, -11), vec2(14, -6.5),
  vec2(21, -8), vec2(18, 0), vec2(21.5, 2.5), vec2(9.5, 10.5), vec2(11, 15), vec2(0.6, 12.5),
  vec2(0.6, 22),
]

fn add_maple(edit shape: Shape) {
  left_half = half_a_maple[1..].reversed().map(corner => vec2(-corner.x, corner.y))
  add_polygon(edit shape, half_a_maple.list() + left_half)
}

fn distance_to_key(at: Vec2) -> F32 {
  bow = ((at - vec2(0, -15)).length() - 7.5).abs() - 2.6
  shaft = distance_to_segment(at, vec2(0, -7), vec2(0, 22)) - 2.4
  teeth =
    min(distance_to_box(at, vec2(5, 8), vec2(4, 1)), distance_to_box(at, vec2(6, 20), vec2(5, 1)))
  min(min(bow, shaft), teeth - rounding)
}

// The star doesn't touch the moon, so it stays bare until it has a wire of its own.
fn add_moon_and_star(edit shape: Shape) {
  outer = List.filled_by(31, k => direction((0.135 + F32(k) / 30 * 0.73) * tau) * 21)
  inner =
    List.filled_by(29, k => vec2(8, 0) + direction((0.805 - F32(k + 1) / 30 * 0.61) * tau) * 16.8)
  add_polygon(edit shape, outer + inner)
  add_polygon(edit shape, star_corners(vec2(12, 0), 7))
}
