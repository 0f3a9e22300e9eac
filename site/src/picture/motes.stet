// The small things that drift through the solution.
import shading { Quad, Rgba, Vec2, rgb, saturate, smoothstep, vec2 }
import ../physics/bubbles { Bubble }
import ../physics/ions { Ion }
import ./lens { Lens }

// An ion is a streak, which is longer and brighter where the field is strong.
pub fn ion_quad(ion: Ion) -> Quad {
  tail = ion.velocity.normalize_or_zero() * min(ion.velocity.length() * 0.2 + 0.2, 3.5)
  Quad.stroke(ion.at - tail, ion.at, 0.2)
}

pub fn ion_color(ion: Ion, uv: Vec2) -> Rgba {
  streak = uv.x * smoothstep(1, 0.88, uv.x) * smoothstep(0.5, 0, (uv.y - 0.5).abs())
  fade = saturate(ion.age * 2) * saturate((ions.lifetime - ion.age) / 3)
  vigor = min(0.3 + ion.velocity.length() * 0.07, 1.4)
  rgb(1, 0.62, 0.26).with_alpha(saturate(streak * fade * vigor))
}

pub fn bubble_quad(bubble: Bubble, lens: Lens) -> Quad {
  Quad.square(bubble.at, bubble.radius + lens.pixel)
}

// A bubble is clear in the middle, with a bright rim and a glint of the lamp.
pub fn bubble_color(bubble: Bubble, at: Vec2, lens: Lens) -> Rgba {
  radius = bubble.radius * saturate(bubble.age * 5 + 0.2) * saturate(bubbles.lifetime - bubble.age)
  offset = (at - bubble.at) / max(radius, 0.01)
  glint = smoothstep(0.35, 0.1, (offset + vec2(0.35, 0.4)).length())
  shine = 0.08 + offset.length_squared().powi(2) * 0.6 + glint
  rgb(0.75, 0.92, 1).with_alpha(saturate(shine) * lens.cover((offset.length() - 1) * radius))
}
