// The wall, the bench and the glass of the tank.
import shading { Rgb, Vec2, exp, noise, rgb, smoothstep, vec2 }
import ../rig/geometry { distance_to_box, tank_size }
import ./lens { Lens }

const bench_top: F32 = 72.4
const rim: F32 = -3
const blue_glow = rgb(0.004, 0.035, 0.12)

// The distance to the inside of the glass, which is open at the top.
pub fn to_inside(at: Vec2) -> F32 {
  distance_to_box(at, vec2(tank_size.x / 2, 0), vec2(tank_size.x / 2 - 2, tank_size.y - 2)) - 1
}

pub fn color(at: Vec2, lens: Lens) -> Rgb {
  behind = wall(at).mix(bench(at), lens.cover(bench_top - at.y))
  through_glass = behind * 1.2 + rgb(0.008, 0.016, 0.024)
  edge = to_inside(at)
  is_below_rim = lens.cover(rim - at.y)
  rim_light = rgb(0.1, 0.16, 0.2) * exp(-(at.y - rim).abs() * 5)
  (behind.mix(through_glass + rim_light, lens.cover(edge) * is_below_rim)).mix(
    glass_wall(at, edge),
    lens.cover((edge - 0.6).abs() - 0.7) * is_below_rim,
  )
}

fn wall(at: Vec2) -> Rgb {
  lamp = exp(-((at - vec2(35, -22)) / vec2(75, 45)).length_squared())
  plaster = 0.9 + noise(at * 0.7) * 0.08 + noise(at * 3.1) * 0.08
  spill = exp(-max(distance_to_box(at, tank_size / 2, tank_size / 2), 0) / 5)
  (rgb(0.005, 0.006, 0.01) + rgb(0.022, 0.017, 0.014) * lamp + blue_glow * (spill * 0.5)) * plaster
}

fn bench(at: Vec2) -> Rgb {
  nearness = at.y - bench_top
  grain = noise(vec2(at.x * 0.035, at.y * 1.3 + noise(at * 0.06) * 3)) * 0.6
    + noise(vec2(at.x * 0.2, at.y * 6)) * 0.4
  wood = rgb(0.035, 0.014, 0.006).mix(rgb(0.1, 0.045, 0.018), grain)
  pool = smoothstep(68, 52, (at.x - tank_size.x / 2).abs()) * exp(-nearness / 3.5)
  wood * (0.2 + 0.8 * exp(-nearness / 12)) + blue_glow * (pool * (0.4 + grain))
}

// Glass that's seen edge on is green, and bright along both of its faces.
fn glass_wall(at: Vec2, edge: F32) -> Rgb {
  faces = smoothstep(0.3, 0.7, (edge - 0.6).abs())
  rgb(0.015, 0.085, 0.13) + rgb(0.2, 0.36, 0.42) * (faces * (0.3 + noise(at * 0.05) * 0.7))
}
