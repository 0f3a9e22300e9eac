// The small things that drift through the solution.
import shading { Quad, Rgba, Vec2, rgb, saturate, smoothstep }
import ../physics/ions { Ion, lifetime }

// An ion is a streak, which is longer and brighter where the field is strong.
pub fn ion_quad(ion: Ion) -> Quad {
  tail = ion.velocity.normalize_or_zero() * min(ion.velocity.length() * 0.2 + 0.2, 3.5)
  Quad.stroke(ion.at - tail, ion.at, 0.2)
}

pub fn ion_color(ion: Ion, uv: Vec2) -> Rgba {
  streak = uv.x * smoothstep(1, 0.88, uv.x) * smoothstep(0.5, 0, (uv.y - 0.5).abs())
  fade = saturate(ion.age * 2) * saturate((lifetime - ion.age) / 3)
  vigor = min(0.3 + ion.velocity.length() * 0.07, 1.4)
  rgb(1, 0.62, 0.26).with_alpha(saturate(streak * fade * vigor))
}
