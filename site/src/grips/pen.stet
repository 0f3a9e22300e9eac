// The pen, which draws in silver. Lengths are in cells.
import shading { Vec2 }
import ../rig/geometry { cell_near }
import ../world { World }

// A line is filled in if it ends nearer than this to where it began.
const closing_gap: F32 = 5

// A loop that's no longer than this stays open, as an eye.
const longest_eye: F32 = 20

// The line is remembered by corners that are more than this far apart.
const corner_spacing: F32 = 1

pub type Pen { path: List<Vec2> }

pub fn Pen.new(at: Vec2) -> Pen { Pen { path: [at] } }

pub fn Pen.draw(edit self, edit world: World, from: Vec2, to: Vec2) {
  if (to - @path[@path.size - 1]).length() > corner_spacing { @path.push(to) }
  world.change_rig((edit rig) => rig.draw_metal(from, to))
}

// A line that ends where it began is filled in. If nothing has a wire yet, the drawing gets one.
pub fn Pen.lift(self, edit world: World, length: F32) {
  is_closed = length > longest_eye and (@path[0] - @path[@path.size - 1]).length() < closing_gap
  world.change_rig((edit rig) => {
    if is_closed { rig.fill_metal(@path) }
    top = @path.filter(at => rig.metal.covers(cell_near(at))).min_by(at => at.y)
    if rig.clips.is_empty() and top is some(at) { rig.toggle_clip(at) }
  })
}
