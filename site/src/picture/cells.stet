// The cells' values, blended into a texture so that the grid doesn't show.
import gpu
import graphics { Frame, Texture }
import shading { Rgba, Vec2, rgba, transparent, vec2 }
import ../rules/bath { full_strength }
import ../rules/grid { cell_count }
import ../world { World }
import ./lens { Lens }
import ./likeness { Likeness, tap }

// `wet` is 1 or 0, and `metal` and `plastic` are distances.
pub data CellValues { wet: F32, strength: F32, potential: F32, metal: F32, plastic: F32 }
pub CellValues is vector

pub fn upload(world: World, drawn: Likeness) -> gpu.Buffer<CellValues> {
  potentials = world.field.potentials()
  gpu.Buffer.of(List.filled_by(cell_count, cell => CellValues {
    wet: if world.bath.tank.is_wet(cell) { 1 } else { 0 },
    strength: F32(world.bath.dissolved[cell]) / full_strength,
    potential: F32(potentials[cell]),
    metal: drawn.metal[cell],
    plastic: drawn.plastic[cell],
  }))
}

// The values at any place that the lens shows.
pub type Blended { texture: Texture, pub readonly lens: Lens }

pub fn blend(edit frame: Frame, cells: gpu.Buffer<CellValues>, lens: Lens) -> Blended {
  (width, height) = (frame.width / 2 + 1, frame.height / 2 + 1)
  texture = frame.render_to_texture(width, height, transparent, (edit pass) => {
    pass.camera = lens.camera
    pass.fill_with_alpha(:replace, pixel => blend_at(cells, pixel.position_2d()))
  })

  Blended { texture, lens }
}

// A dry cell has no strength or potential, so those are averaged over the wet ones alone.
fn blend_at(cells: gpu.Buffer<CellValues>, at: Vec2) -> Rgba {
  var sum = CellValues { wet: 0.0001, strength: 0.0001, potential: 0, metal: 0, plastic: 0 }
  for k in 0..16 {
    (cell, weight) = tap(at, k)
    sum += cells.items()[cell] * weight
  }

  rgba(sum.strength / sum.wet, sum.potential / sum.wet, sum.metal, sum.plastic)
}

fn Blended.texel(self, at: Vec2) -> Rgba { @texture.sample(@lens.uv_of(at)) }

pub fn Blended.strength(self, at: Vec2) -> F32 { @texel(at).r }
pub fn Blended.potential(self, at: Vec2) -> F32 { @texel(at).g }
pub fn Blended.to_metal(self, at: Vec2) -> F32 { @texel(at).b }
pub fn Blended.to_plastic(self, at: Vec2) -> F32 { @texel(at).a }

// How fast f grows to the right and downward.
pub inline fn slope(at: Vec2, step: F32, f: fn(Vec2) -> F32) -> Vec2 {
  (across, down) = (vec2(step, 0), vec2(0, step))
  vec2(f(at + across) - f(at - across), f(at + down) - f(at - down)) / (2 * step)
}
