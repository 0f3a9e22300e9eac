// The canvases that show the tank and its two loupes.
import browser
import gpu
import graphics
import ../picture/lens
import ../picture/loupe { Loupe }
import ../picture/scene { Scene }
import ./controls
import ./input { place_of }
import ./trouble { SaveAlert }

pub table End | class: Literal {
  thinnest    | "thinnest"
  thickest    | "thickest"
}

var screen: HTMLCanvasElement? = none
var loupe_screens: [HTMLCanvasElement?; 2] = [none, none]
pub var has_gpu: Bool? = none

// A browser may take its GPU away, as after a long sleep, and then have none for a while.
task find_gpu {
  loop {
    @has_gpu = await gpu.start()
    if @has_gpu == true {
      await gpu.lost()
      @has_gpu = none
    }

    await sleep(2s)
  }
}

pub fn draw(scene: Scene, loupes: [Loupe]) {
  for k, loupe in loupes {
    glass = @loupe_screens[k] else continue
    graphics.resize_to_display(glass)
    scene.draw(glass, loupe.camera())
  }

  canvas = @screen else return
  graphics.resize_to_display(canvas, most_pixels: 2_500_000)
  scene.draw(canvas, lens.whole_scene(F32(canvas.width) / F32(canvas.height)))
}

pub view Stage() {
  <div class="stage">
    <canvas
      id="tank"
      class="with-{controls.tool.name}"
      role="application"
      tabindex="0"
      aria-label="A pendant hangs in a blue bath with four copper bars. The arrow keys move the tool, and Space presses it."
      on.mount={@screen = element}
      on.pointerdown={if event.button == 0 { input.press(event.id, place_of(event)) }}
      on.pointermove={input.move(event.id, place_of(event))}
      on.pointerup={input.release(event.id)}
      on.pointercancel={input.release(event.id)}
      on.pointerleave={input.leave()}
      on.keydown={input.steer(event)}
      on.keydown.space.prevent={input.press_space()}
      on.keyup={if event.key == " " { input.release_space() }}
      on.blur={input.release_space()}
    ></canvas>
    if @has_gpu == false {
      <p class="alert">"This page needs WebGPU to show the tank."</p>
    }
    <SaveAlert/>
  </div>
}

pub view LoupeCanvas(end: End, label: Str) {
  <canvas role="img" aria-label={label} on.mount={@loupe_screens[Int(end)] = element}></canvas>
}
