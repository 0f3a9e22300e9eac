// The copper bars, and the rails and wires that everything hangs from.
import shading { Quad, Rgb, Rgba, Vec2, fract, noise, rgb, smoothstep, vec2 }
import ../hand { Hand }
import ../physics/bubbles { nozzles, pipe_y }
import ../rig/bar { Bar, half_length, half_width }
import ../rig/geometry { center_of, distance_to_box, share_along, tank_size }
import ../rules/bath { fresh_bar }
import ../world { World, rod_radius }
import ./lens { Lens }
import ./light { brass, copper, polished, rounded, silver }

const red = rgb(0.62, 0.03, 0.025)
const black = rgb(0.05, 0.05, 0.06)
const positive_rail: F32 = -9.5
const negative_rail: F32 = -6

// A straight piece with round ends.
pub data Rod { from: Vec2, to: Vec2, radius: F32, color: Rgb }

// The rods, from the back to the front.
pub fn rods(world: World, hand: Hand) -> List<Rod> {
  var rods = air_pipe() + rail(positive_rail, red)
  for bar in world.rig.bars {
    rods.extend(wire(positive_rail, bar.center - vec2(0, bar.half_size().y + 0.2), red))
  }

  rods.extend(rail(negative_rail, black))
  for clip in world.rig.clips { rods.extend(wire(negative_rail, center_of(clip), black)) }
  if hand.grip is :rod(held) { rods.extend(stirring_rod(held.at)) }
  rods
}

fn stirring_rod(at: Vec2) -> List<Rod> {
  glass = rgb(0.55, 0.85, 0.85)
  [
    Rod { from: at - vec2(0, 400), to: at, radius: 0.6, color: glass },
    Rod { from: at, to: at, radius: rod_radius, color: glass },
  ]
}

fn air_pipe() -> List<Rod> {
  (color, corner) = (rgb(0.2, 0.42, 0.6), vec2(tank_size.x - 1.7, pipe_y))
  bend = vec2(corner.x, -3.7)
  [
    Rod { from: bend, to: bend + vec2(400, 0), radius: 0.4, color },
    Rod { from: bend, to: corner, radius: 0.4, color },
    Rod { from: corner, to: vec2(nozzles[0], pipe_y), radius: 0.4, color },
  ].list()
    + nozzles.map(x => Rod {
      from: vec2(x - 1, pipe_y),
      to: vec2(x + 1, pipe_y),
      radius: 0.7,
      color: silver,
    })
}

// A brass rail, with a lead of its own color that runs off to the supply.
fn rail(y: F32, color: Rgb) -> List<Rod> {
  (left, right) = (vec2(-1, y), vec2(tank_size.x + 1, y))
  [
    Rod { from: right, to: right + vec2(400, 0), radius: 0.4, color },
    Rod { from: left, to: right, radius: 0.55, color: brass },
    Rod { from: right - vec2(2, 0), to: right + vec2(1, 0), radius: 1, color },
    Rod { from: left - vec2(1, 0), to: left, radius: 1, color },
  ]
}

// A wire is insulated all the way down to its clip, so it takes no copper itself.
fn wire(rail_y: F32, end: Vec2, color: Rgb) -> List<Rod> {
  top = vec2(end.x, rail_y)
  [
    Rod { from: top, to: end, radius: 0.24, color },
    Rod { from: top - vec2(0, 0.5), to: top + vec2(0, 1.1), radius: 0.7, color },
    Rod { from: end - vec2(0, 1.8), to: end - vec2(0, 0.6), radius: 0.45, color },
    Rod { from: end, to: end, radius: 0.65, color: brass },
  ]
}

pub fn Rod.quad(self, lens: Lens) -> Quad {
  Quad {
    center: (@from + @to) / 2,
    across: vec2((@to.x - @from.x).abs() / 2 + @radius + lens.pixel, 0),
    down: vec2(0, (@to.y - @from.y).abs() / 2 + @radius + lens.pixel),
  }
}

pub fn Rod.color_at(self, at: Vec2, lens: Lens) -> Rgba {
  offset = at - @from.mix(@to, share_along(at, @from, @to))
  polished(@color, rounded(offset / @radius)).with_alpha(lens.cover(offset.length() - @radius))
}

// A bar in its mesh basket. `left` is the share of its copper that it still has.
pub data Ingot { bar: Bar, left: F32, seed: F32 }

pub fn ingots(world: World) -> List<Ingot> {
  List.filled_by(world.rig.bars.size, id => Ingot {
    bar: world.rig.bars[id],
    left: F32(world.bath.bars[id]) / fresh_bar,
    seed: F32(id) * 17,
  })
}

// The quad's uv.x runs across the bar, whichever way it's turned.
pub fn Ingot.quad(self) -> Quad {
  along = if @bar.is_upright { vec2(0, 1) } else { vec2(1, 0) }
  Quad {
    center: @bar.center,
    across: vec2(along.y, along.x) * (half_width + 1),
    down: along * (half_length + 1),
  }
}

pub fn Ingot.color_at(self, uv: Vec2, lens: Lens) -> Rgba {
  at = (uv * 2 - 1) * vec2(half_width + 1, half_length + 1)
  to_basket = distance_to_box(at, Vec2.zero(), vec2(half_width, half_length) - 0.3) - 0.45
  mesh = min((fract(at.x + at.y) - 0.5).abs(), (fract(at.x - at.y) - 0.5).abs())
  frame = max(lens.cover(mesh - 0.05) * 0.6, lens.cover(-to_basket - 0.16))
  basket = rgb(0.01, 0.03, 0.08).mix(rgb(0.25, 0.3, 0.38), frame)

  // A bar is eaten away unevenly, and gets pitted as it goes.
  wear = shading.saturate(1 - @left)
  pits = noise(at * 1.3 + @seed) - 0.5 + (noise(at * 3.7) - 0.5) * 0.5
  width = half_width * (1 - wear) * (1 + pits * wear * 1.2)
  cover = lens.cover(distance_to_box(at, Vec2.zero(), vec2(width, half_length - wear * 2)))
    * smoothstep(0, 0.01, @left)
  tilt = rounded(vec2(at.x / max(width, 0.01), 0)) * 0.8
    + vec2(pits * wear.sqrt() * 0.7, pits * wear.sqrt() - 0.3)
  basket.mix(polished(copper, tilt), cover)
    .with_alpha(lens.cover(to_basket) * max(max(frame, cover), 0.45))
}
