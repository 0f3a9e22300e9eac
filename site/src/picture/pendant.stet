// The jeweler's own work: the silver of the pendant, and plastic shields.
import shading { Rgba, Vec2, noise, rgb, smoothstep, vec2 }
import ./cells { Blended, slope }
import ./light { lime_plastic, polished, silver }

// The silver rises to a ridge along its middle, and has a raised lip.
pub fn metal(at: Vec2, cells: Blended) -> Rgba {
  depth = -cells.to_metal(at)
  cover = cells.lens.cover(-depth)
  if cover == 0 { return shading.transparent }

  outward = slope(at, 0.3, place => cells.to_metal(place))
  lean = 0.42 + smoothstep(0.5, 0, depth) * 0.9 - smoothstep(0.45, 0, (depth - 1).abs()) * 0.8
  brushing = (noise(vec2(at.x + at.y, (at.y - at.x) * 14) * 0.5) - 0.5) * 0.05
  seam = 0.35 + 0.65 * smoothstep(0, 0.2, depth)
  (polished(silver, outward * lean + brushing) * seam).with_alpha(cover)
}

pub fn plastic(at: Vec2, cells: Blended) -> Rgba {
  depth = -cells.to_plastic(at)
  cover = cells.lens.cover(-depth)
  if cover == 0 { return shading.transparent }

  edge = smoothstep(0.6, 0, depth)
  outward = slope(at, 0.3, place => cells.to_plastic(place))
  color = lime_plastic + polished(rgb(0.4, 0.45, 0.2), outward * (edge * 1.4)) * (0.3 + edge)
  color.with_alpha(cover * (0.8 + edge * 0.2))
}
