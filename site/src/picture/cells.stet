// The cells' values, blended into a texture so that the grid doesn't show.
import gpu
import graphics { Frame, Texture }
import shading { Rgba, Vec2, floor, rgba, transparent, vec2 }
import ../rig/shape { Shape }
import ../rules/bath { full_strength }
import ../rules/grid { Cell, cell_count, columns, rows }
import ../world { World }
import ./lens { Lens }

// `wet` is 1 or 0, and `metal` and `plastic` are distances.
pub data CellValues { wet: F32, strength: F32, potential: F32, metal: F32, plastic: F32 }
pub CellValues is vector

pub fn upload(world: World) -> gpu.Buffer<CellValues> {
  potentials = world.field.potentials()
  (metal, plastic) =
    (with_slivers_swollen(world.rig.metal), with_slivers_swollen(world.rig.plastic))
  gpu.Buffer.of(List.filled_by(cell_count, cell => CellValues {
    wet: if world.bath.tank.is_wet(cell) { 1 } else { 0 },
    strength: F32(world.bath.dissolved[cell]) / full_strength,
    potential: F32(potentials[cell]),
    metal: metal[cell],
    plastic: plastic[cell],
  }))
}

// The middle of a sliver is drawn this far inside its edge, which makes it about a cell across.
const sliver_depth: F32 = 0.3

// Blending would wipe out a sliver that the eraser has left, though it still counts in the tank. So
// a solid cell is deepened if it wouldn't show plainly, and touches none that would.
fn with_slivers_swollen(shape: Shape) -> List<F32> {
  var distances = copy shape.distances
  for cell in 0..cell_count {
    if not shape.covers(cell) or shows(shape, cell) { continue }
    if [cell - columns, cell + 1, cell + columns, cell - 1].any(other => shows(shape, other)) {
      continue
    }

    distances[cell] -= (blended_at(shape, cell) + sliver_depth) / own_weight.powi(2)
  }

  distances
}

fn shows(shape: Shape, cell: Cell) -> Bool {
  shape.covers(cell) and blended_at(shape, cell) < -sliver_depth / 2
}

// How much a cell's own value counts at its center, and how much the next one's does.
const own_weight = spline(0)
const next_weight = spline(1)

// The distance that blending gives to the center of a cell that's inside the glass.
fn blended_at(shape: Shape, cell: Cell) -> F32 {
  blended_across(shape, cell) * own_weight
    + (blended_across(shape, cell - columns) + blended_across(shape, cell + columns)) * next_weight
}

fn blended_across(shape: Shape, cell: Cell) -> F32 {
  shape.distances[cell] * own_weight
    + (shape.distances[cell - 1] + shape.distances[cell + 1]) * next_weight
}

// The values at any place that the lens shows.
pub type Blended { texture: Texture, pub readonly lens: Lens }

pub fn blend(edit frame: Frame, cells: gpu.Buffer<CellValues>, lens: Lens) -> Blended {
  (width, height) = (frame.width / 2 + 1, frame.height / 2 + 1)
  texture = frame.render_to_texture(width, height, transparent, (edit pass) => {
    pass.camera = lens.camera
    pass.fill_with_alpha(:replace, pixel => blend_at(cells, pixel.position_2d()))
  })

  Blended { texture, lens }
}

// A dry cell has no strength or potential, so those are averaged over the wet ones alone.
fn blend_at(cells: gpu.Buffer<CellValues>, at: Vec2) -> Rgba {
  corner = (at - 1.5).map(floor)
  var sum = CellValues { wet: 0.0001, strength: 0.0001, potential: 0, metal: 0, plastic: 0 }
  for k in 0..16 {
    place = corner + vec2(F32(k % 4), F32(k / 4))
    index = place.y.to_int_clamped(0, rows - 1) * columns + place.x.to_int_clamped(0, columns - 1)
    sum += cells.items()[index] * (spline(at.x - place.x - 0.5) * spline(at.y - place.y - 0.5))
  }

  rgba(sum.strength / sum.wet, sum.potential / sum.wet, sum.metal, sum.plastic)
}

// A cubic B-spline's weight for a cell that's this far away.
fn spline(offset: F32) -> F32 {
  (max(2 - offset.abs(), 0).powi(3) - 4 * max(1 - offset.abs(), 0).powi(3)) / 6
}

fn Blended.texel(self, at: Vec2) -> Rgba { @texture.sample(@lens.uv_of(at)) }

pub fn Blended.strength(self, at: Vec2) -> F32 { @texel(at).r }
pub fn Blended.potential(self, at: Vec2) -> F32 { @texel(at).g }
pub fn Blended.to_metal(self, at: Vec2) -> F32 { @texel(at).b }
pub fn Blended.to_plastic(self, at: Vec2) -> F32 { @texel(at).a }

// How fast f grows to the right and downward.
pub inline fn slope(at: Vec2, step: F32, f: fn(Vec2) -> F32) -> Vec2 {
  (across, down) = (vec2(step, 0), vec2(0, step))
  vec2(f(at + across) - f(at - across), f(at + down) - f(at - down)) / (2 * step)
}
