// The lumps that grow where copper has gone on rough.
import shading { Quad, Rgba, Vec2, direction, fract, noise, random, rgb, saturate, smoothstep }
import ../rig/outline { Point }
import ../rules/gauge
import ../world { World }
import ./coat
import ./lens { Lens }
import ./light { copper, polished, rounded }

const lumps_per_face = 20

pub data Lump { at: Vec2, radius: F32, strain: F32 }

// Each face grows a crooked column of lumps, and the newest are drawn last.
pub fn all(world: World) -> List<Lump> {
  rough = world.outline.filter(point => world.cathode.growth[point.face].roughness > 0)
  var lumps = List<Lump>()
  for layer in 0..lumps_per_face {
    lumps.extend(rough.filter_map(point => lump_on(world, point, layer)))
  }

  lumps
}

fn lump_on(world: World, point: Point, layer: Int) -> Lump? {
  growth = world.cathode.growth[point.face]
  seed = (point.face * lumps_per_face + layer) * 2

  // Some faces get ahead of their neighbors, which is what makes a lump and not just a bulge.
  vigor = 0.45 + random(-point.face).powi(2) * 0.55
  ripeness = saturate((F32(growth.roughness) / 1500).sqrt() * vigor - F32(layer))
  if ripeness == 0 { return none }

  // At a tip the normals fan out, and the lumps spread to fill the gap between them.
  next = world.outline[point.next]
  across = fract(random(-point.face) * 9 + F32(layer) * 0.618)
  heading = point.normal.mix(next.normal, across).normalize_or_zero()
  base = coat.depth_of(F32(gauge.thickness(world.bath, point.face)) / 1000)
  height = base + (F32(layer) + ripeness - 2.5) * 0.3
  Lump {
    at: point.at.mix(next.at, across)
      + heading.rotate(direction(random(seed) * 0.2 - 0.1)) * height,
    radius: (0.35 + base * 0.2) * (0.6 + random(seed + 1) * 0.6) * ripeness.sqrt(),
    strain: F32(growth.strain),
  }
}

pub fn Lump.quad(self, lens: Lens) -> Quad { Quad.square(@at, @radius * 1.4 + lens.pixel) }

// A lump is knobbly, and is darker while it's being starved. It shades what's just behind it.
pub fn Lump.color_at(self, at: Vec2, lens: Lens) -> Rgba {
  offset = (at - @at) / @radius
  knobs = noise(offset * 2.2 + @radius * 0.1 + 40) - 0.5
  reach = offset.length() + knobs * 0.22
  cover = lens.cover((reach - 1) * @radius)
  color = copper.mix(rgb(0.55, 0.12, 0.05), @strain * 0.6)
  lit = polished(color, rounded(offset * 0.85) + knobs * 0.6) + color * 0.1
  shade = smoothstep(1.4, 0.9, reach) * 0.4
  rgb(0.04, 0.008, 0.004).mix(lit, cover).with_alpha(max(cover, shade))
}
