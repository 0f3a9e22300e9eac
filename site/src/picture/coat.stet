// The coat, magnified so that it can be seen around the outline.
import gpu
import graphics { Frame, Texture }
import shading { Quad, Rgba, Vec2, fract, mix, rgba, smoothstep, transparent }
import ../rig/geometry { share_along }
import ../rules/gauge
import ../world { World }
import ./cells { Blended, slope }
import ./lens { Lens }
import ./light { copper, polished }

// A thin coat is drawn a cell deep for every 10 microns. A thick one is squeezed, and never gets
// deeper than `deepest`.
const deepest: F32 = 6

pub fn depth_of(microns: F32) -> F32 { deepest * microns / (microns + deepest * 10) }
fn microns_at(depth: F32) -> F32 { deepest * 10 * depth / max(deepest - depth, 0.01) }

expect (microns_at(depth_of(35)) - 35).abs() < 0.01

// The coat between one point of the outline and the next.
pub data Stretch { from: Vec2, to: Vec2, normal: Vec2, from_depth: F32, to_depth: F32 }

pub fn stretches(world: World) -> List<Stretch> {
  depths = world.outline.map(point => depth_of(F32(gauge.thickness(world.bath, point.face)) / 1000))
  all = List.filled_by(depths.size, k => {
    point = world.outline[k]
    Stretch {
      from: point.at,
      to: world.outline[point.next].at,
      normal: point.normal,
      from_depth: depths[k],
      to_depth: depths[point.next],
    }
  })

  all.filter(stretch => stretch.from_depth + stretch.to_depth > 0)
}

// The texture holds how far inside the coat each pixel is, plus this, so that it can say "outside".
const margin: F32 = 1

// Joins the stretches into one skin.
pub fn skin(edit frame: Frame, all: gpu.Buffer<Stretch>, lens: Lens) -> Texture {
  frame.render_to_texture(frame.width, frame.height, transparent, (edit pass) => {
    pass.camera = lens.camera
    pass.draw_quads(
      all,
      :max,
      stretch => stretch.quad(),
      (pixel, stretch) => stretch.inside_at(pixel.position_2d()),
    )
  })
}

fn Stretch.quad(self) -> Quad {
  Quad.square(@from, max(@from_depth, @to_depth) + 1.5 + margin)
}

// It stops just behind the outline, or a thick coat would show through to a thin piece's bare side.
fn Stretch.inside_at(self, at: Vec2) -> Rgba {
  along = share_along(at, @from, @to)
  depth = mix(@from_depth, @to_depth, along)
  offset = at - @from.mix(@to, along)
  rgba(min(depth - offset.length(), (offset.dot(@normal) + 1.5) * 3) + margin, 0, 0, 0)
}

// The coat has a growth ring at every 10 microns, by which its thickness can be read.
pub fn color(at: Vec2, joined: Texture, cells: Blended) -> Rgba {
  lens = cells.lens
  inside = joined.sample(lens.uv_of(at)).r - margin
  cover = lens.cover(-inside)
  if cover == 0 { return transparent }

  height = max(cells.to_metal(at), 0)
  outward = -slope(at, 0.25, place => joined.sample(lens.uv_of(place)).r)
  lean = 1.7 * (height / (height + max(inside, 0) + 0.02)).powi(2) - 0.1
  ring = (fract(microns_at(height) / 10 + 0.5) - 0.5).abs() * (1 - height / deepest).powi(2)
  rings = 1 - lens.cover(ring - 0.025) * 0.4 * smoothstep(0.3, 0.5, height)
  ((polished(copper, outward * lean) + copper * 0.16) * rings).with_alpha(cover)
}
