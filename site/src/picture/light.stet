// The one lamp that every shiny thing reflects.
import shading { Rgb, Vec2, Vec3, rgb, saturate, smoothstep, vec3 }

pub const copper = rgb(0.9, 0.27, 0.095)
pub const silver = rgb(0.66, 0.69, 0.76)
pub const brass = rgb(0.85, 0.58, 0.2)
pub const lime_plastic = rgb(0.5, 0.6, 0.12)

const blue_bath = rgb(0.02, 0.12, 0.4)

// Polished metal, whose surface leans away from the viewer by `tilt`. It catches the lamp above on
// the left, and the bath from below.
pub fn polished(color: Rgb, tilt: Vec2) -> Rgb {
  normal = Vec3.of(tilt, 1).normalize_or_zero()
  facing = saturate(normal.dot(vec3(-0.48, -0.62, 0.62)))
  gleam = smoothstep(0.9, 1, facing)
  color * (0.05 + facing.powi(4) * 1.15 + smoothstep(0.3, 0.9, normal.x) * 0.1)
    + (color + 0.5) * (gleam * gleam * 0.45)
    + blue_bath * (smoothstep(0.3, 0.95, normal.y + normal.x * 0.4) * 0.35)
}

// The tilt of a round rod or a ball, where `offset` goes from its middle to 1 at its edge.
pub fn rounded(offset: Vec2) -> Vec2 { offset / max(1 - offset.length_squared(), 0.04).sqrt() }
