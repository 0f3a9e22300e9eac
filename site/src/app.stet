// The page: it passes input to the world, steps it 60 times a second, and draws it on each frame.
import browser
import gpu
import graphics
import shading
import ./pond { World }

const step_seconds = 1.0 / 60.0

var screen: HTMLCanvasElement? = none
var has_gpu: Bool? = none
var scatters = false
var pointer: Pointer? = none

// `at` runs from (0, 0) to (1, 1) across the window.
data Pointer { at: shading.Vec2, is_pressed: Bool }

fn follow(event: PointerEvent, is_pressed: Bool) {
  at = shading.vec2(F32(event.x / max(event.width, 1.0)), F32(event.y / max(event.height, 1.0)))
  @pointer = Pointer { at, is_pressed }
}

// A browser may take its GPU away, as after a long sleep, and then have none for a while.
task find_gpu {
  loop {
    @has_gpu = await gpu.start()
    if @has_gpu == true {
      await gpu.lost()
      @has_gpu = none
    }

    await sleep(2s)
  }
}

task play {
  run while @has_gpu == true and @screen is some(canvas)

  var world = World.new(1)
  var last_frame = await Window.next_frame(), unspent = step_seconds / 4.0
  loop {
    now = await Window.next_frame()

    // Steps are all the same length. A hidden tab gets no frames, so the gap is limited.
    unspent = min(unspent + (now - last_frame) / 1000.0, 4.25 * step_seconds)
    last_frame = now
    graphics.resize_to_display(canvas)
    world.resize(F32(canvas.width) / F32(max(canvas.height, 1)))
    if @pointer is some(seen) { world.point(seen.at.x, seen.at.y, seen.is_pressed) }

    if replace(edit @scatters, false) { world.scatter() }
    while unspent >= step_seconds {
      world.step(F32(step_seconds))
      unspent -= step_seconds
    }

    world.draw(canvas)
  }
}

view Page() {
  <main>
    <canvas
      role="img"
      aria-label="Fireflies over a pond at night. Touch the water to make ripples, or press Space to scatter the fireflies."
      on.mount={@screen = element}
      tabindex="0"
      on.keydown={if event.key == " " { @scatters = true }}
      on.pointerdown={follow(event, true)}
      on.pointermove={follow(event, @pointer?.is_pressed == true)}
      on.pointerup={follow(event, false)}
      on.pointercancel={follow(event, false)}
    ></canvas>
    if @has_gpu == false { <p>"This page needs WebGPU."</p> }
  </main>
}
