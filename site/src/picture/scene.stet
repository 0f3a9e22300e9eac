// Draws the world from the back to the front.
import browser
import gpu
import graphics { Frame, RenderPass, Texture }
import shading { Camera2d }
import ../hand { Hand, Tool }
import ../physics/bubbles { Bubble }
import ../physics/ions { Ion }
import ../rules/gauge { Survey }
import ../world { World }
import ./cells { Blended, CellValues }
import ./coat { Stretch }
import ./hardware { Ingot, Rod }
import ./lens { Lens }
import ./likeness { Likeness }
import ./lumps { Lump }
import ./motes
import ./pendant
import ./rings { Ring }
import ./room
import ./water

// One moment of the world, as the GPU needs it. It's made afresh for each frame, so nothing is lost
// if the GPU is.
pub type Scene {
  time: F32,
  volts: F32,
  cells: gpu.Buffer<CellValues>,
  ions: gpu.Buffer<Ion>,
  bubbles: gpu.Buffer<Bubble>,
  stretches: gpu.Buffer<Stretch>,
  lumps: gpu.Buffer<Lump>,
  ingots: gpu.Buffer<Ingot>,
  rods: gpu.Buffer<Rod>,
  rings: gpu.Buffer<Ring>,
}

pub fn Scene.new(world: World, drawn: Likeness, hand: Hand, tool: Tool, survey: Survey?) -> Scene {
  var marks = if survey is some(found) { rings.for_survey(world, found) } else { [] }
  if rings.for_pointer(world, hand, tool) is some(ring) { marks.push(ring) }
  Scene {
    time: F32(world.time),
    volts: F32(world.drive()),
    cells: cells.upload(world, drawn),
    ions: gpu.Buffer.of(world.ions.all),
    bubbles: gpu.Buffer.of(world.bubbles.all),
    stretches: gpu.Buffer.of(coat.stretches(world)),
    lumps: gpu.Buffer.of(lumps.all(world)),
    ingots: gpu.Buffer.of(hardware.ingots(world)),
    rods: gpu.Buffer.of(hardware.rods(world, hand)),
    rings: gpu.Buffer.of(marks),
  }
}

pub fn Scene.draw(self, canvas: HTMLCanvasElement, camera: Camera2d) {
  var frame = Frame.new(canvas)
  lens = Lens { camera, pixel: camera.size.y / F32(frame.height), time: @time }
  blended = cells.blend(edit frame, @cells, lens)
  skin = coat.skin(edit frame, @stretches, lens)
  frame.render_to_screen(shading.black, (edit pass) => {
    pass.camera = camera
    @draw_solution(edit pass, blended)
    @draw_pendant(edit pass, blended, skin)
    @draw_foreground(edit pass, lens)
  })
}

fn Scene.draw_solution(self, edit pass: RenderPass, blended: Blended) {
  lens = blended.lens
  pass.fill(pixel => room.color(pixel.position_2d(), lens))
  pass.fill_with_alpha(:alpha, pixel => water.color(pixel.position_2d(), blended, @volts))
  pass.draw_quads(
    @ions,
    :alpha,
    ion => motes.ion_quad(ion),
    (pixel, ion) => motes.ion_color(ion, pixel.uv),
  )
  pass.draw_quads(
    @bubbles,
    :alpha,
    bubble => motes.bubble_quad(bubble, lens),
    (pixel, bubble) => motes.bubble_color(bubble, pixel.position_2d(), lens),
  )
}

fn Scene.draw_pendant(self, edit pass: RenderPass, blended: Blended, skin: Texture) {
  lens = blended.lens
  pass.fill_with_alpha(:alpha, pixel => coat.color(pixel.position_2d(), skin, blended))
  pass.draw_quads(
    @lumps,
    :alpha,
    lump => lump.quad(lens),
    (pixel, lump) => lump.color_at(pixel.position_2d(), lens),
  )
  pass.fill_with_alpha(:alpha, pixel => pendant.plastic(pixel.position_2d(), blended))
  pass.fill_with_alpha(:alpha, pixel => pendant.metal(pixel.position_2d(), blended))
}

fn Scene.draw_foreground(self, edit pass: RenderPass, lens: Lens) {
  pass.draw_quads(
    @ingots,
    :alpha,
    ingot => ingot.quad(),
    (pixel, ingot) => ingot.color_at(pixel.uv, lens),
  )
  pass.draw_quads(
    @rods,
    :alpha,
    rod => rod.quad(lens),
    (pixel, rod) => rod.color_at(pixel.position_2d(), lens),
  )
  pass.draw_quads(
    @rings,
    :alpha,
    ring => ring.quad(lens),
    (pixel, ring) => ring.color_at(pixel.position_2d(), lens),
  )
}
