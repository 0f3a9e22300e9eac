// The solution, which is lit from behind.
import shading { Rgb, Rgba, Vec2, exp, fract, noise, rgb, sin, smoothstep, vec2 }
import ../rig/geometry { tank_size }
import ./cells { Blended, slope }
import ./room

const clear = rgb(0.72, 0.9, 0.95)

// Copper takes the red out of light, and then the green.
const absorption = rgb(4.6, 2.15, 0.8)

// The distance to the edge of the solution, whose surface ripples a little.
fn distance_to(at: Vec2, time: F32) -> F32 {
  level = 0.8 + sin(at.x * 0.31 + time * 1.7) * 0.09 + sin(at.x * 0.53 - time * 2.3) * 0.06
  max(room.to_inside(at), level - at.y)
}

pub fn color(at: Vec2, cells: Blended, volts: F32) -> Rgba {
  outside = distance_to(at, cells.lens.time)
  cover = cells.lens.cover(outside)
  if cover == 0 { return shading.transparent }

  tinted = clear * (absorption * -heightened(cells.strength(at))).map(exp)
  lit = tinted * shadow(at, cells) * backlight(at, cells.lens.time)
  lines = rgb(0.03, 0.07, 0.1) * contour(at, cells, volts)
  meniscus = rgb(0.25, 0.45, 0.55) * (exp(min(outside, 0) * 3) * smoothstep(2.5, 1, at.y))
  (lit + lines + meniscus).with_alpha(cover)
}

// Small differences from full strength are exaggerated, so that a faint plume can be followed.
fn heightened(strength: F32) -> F32 {
  change = strength - 1
  1 + change * 0.65 + 0.4 * change / (change.abs() + 0.15)
}

fn backlight(at: Vec2, time: F32) -> F32 {
  lamp = exp(-((at - tank_size * vec2(0.52, 0.38)) / vec2(70, 55)).length_squared())
  shafts = noise(vec2((at.x - at.y * 0.35) * 0.13 + time * 0.12, time * 0.25)) * exp(-at.y / 25)
  0.4 + lamp * 0.65 + shafts * 0.3
}

// The pendant throws a soft shadow on the back of the tank.
fn shadow(at: Vec2, cells: Blended) -> Rgb {
  rgb(0.5, 0.64, 0.8).mix(shading.white, smoothstep(-2, 2.5, cells.to_metal(at - vec2(1.8, 2.4))))
}

// There's a faint line at each tenth of a volt. They crowd together where the current is strong.
fn contour(at: Vec2, cells: Blended, volts: F32) -> F32 {
  steepness = slope(at, 0.7, place => cells.potential(place)).length() * volts * 10
  distance = (fract(cells.potential(at) * volts * 10) - 0.5).abs() / max(steepness, 0.001)
  cells.lens.cover(distance - 0.06) * smoothstep(0.03, 0.2, steepness)
    * smoothstep(2.5, 1, steepness)
}
