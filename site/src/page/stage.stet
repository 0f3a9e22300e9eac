// The tank on the page. It steps the world 60 times a second, and draws it on each frame.
import browser
import gpu
import graphics
import widgets/toasts
import ../hand { Hand }
import ../notebook/entry { Silver }
import ../picture/lens
import ../picture/likeness { Likeness }
import ../picture/loupe { Loupe }
import ../picture/scene { Scene }
import ../readings { Readings }
import ../verdict { Judge, rank_for }
import ../world { World, step_seconds }
import ./bench
import ./book
import ./controls
import ./input { place_of }
import ./orders { obey }
import ./trouble { SaveAlert }

const fast_forward = 3
const reading_gap_ms = 120

pub table End | class: Literal {
  thinnest    | "thinnest"
  thickest    | "thickest"
}

pub var latest: Readings? = none
pub var has_work = bench.kept.is_altered
pub var can_undo = false
pub var silver: Silver = []
var screen: HTMLCanvasElement? = none
var loupe_screens: [HTMLCanvasElement?; 2] = [none, none]
var has_gpu: Bool? = none

// A browser may take its GPU away, as after a long sleep, and then have none for a while.
task find_gpu {
  loop {
    @has_gpu = await gpu.start()
    if @has_gpu == true {
      await gpu.lost()
      @has_gpu = none
    }

    await sleep(2s)
  }
}

task play {
  var world = World.resume(bench.kept.setup, bench.kept.is_altered)
  var hand = Hand(), judge = Judge(), loupes = [Loupe(), Loupe()]
  var drawn = Likeness(world)
  var last_frame = await Window.next_frame(), last_reading = 0.0, unspent = step_seconds / 4
  loop {
    now = await Window.next_frame()
    for order in orders.take_all() { obey(order, edit world, edit hand, controls.tool) }
    (@has_work, @can_undo) = (world.is_altered, world.can_undo())

    // This can't wait for a reading, or new silver would be shown with the old one's best.
    @silver = world.rig.metal.cells()

    // Steps are all the same length. A hidden tab gets no frames, so the gap is limited.
    unspent = min(unspent + (now - last_frame) / 1000, 4.25 * step_seconds)
    last_frame = now
    while unspent >= step_seconds {
      if step(edit world, edit hand, edit judge, edit loupes) { last_reading = now }
      unspent -= step_seconds
    }

    if @latest is none or now - last_reading >= reading_gap_ms {
      @latest = readings.read(world)
      last_reading = now
    }

    if @has_gpu == true {
      drawn.follow(world)
      draw(Scene(world, drawn, hand, controls.tool, @latest?.survey), loupes)
    }
  }
}

// Returns whether there was a verdict, which comes with a reading of its own.
fn step(edit world: World, edit hand: Hand, edit judge: Judge, edit loupes: [Loupe; 2]) -> Bool {
  hand.step(edit world)
  var has_verdict = false
  for _ in 0..if controls.is_fast { fast_forward } else { 1 } {
    evenness = judge.step(edit world) else continue
    announce(world, evenness)
    has_verdict = true
  }

  if @latest?.survey is some(survey) {
    loupes[Int(End.thinnest)].follow(world, survey.thinnest, step_seconds)
    loupes[Int(End.thickest)].follow(world, survey.thickest, step_seconds)
  }

  has_verdict
}

fn announce(world: World, evenness: Int) {
  book.write(world, evenness)
  @latest = readings.read(world)
  toasts.show(
    "Covered all over, and {evenness}% even: {rank_for(evenness)}.",
    kind: :success,
    duration: 12s,
  )
}

fn draw(scene: Scene, loupes: [Loupe]) {
  for k, loupe in loupes {
    glass = @loupe_screens[k] else continue
    graphics.resize_to_display(glass)
    scene.draw(glass, loupe.camera())
  }

  canvas = @screen else return
  graphics.resize_to_display(canvas, most_pixels: 2_500_000)
  scene.draw(canvas, lens.whole_scene(F32(canvas.width) / F32(canvas.height)))
}

pub view Stage() {
  <div class="stage">
    <canvas
      id="tank"
      class="with-{controls.tool.name}"
      role="application"
      tabindex="0"
      aria-label="A pendant hangs in a blue bath with four copper bars. The arrow keys move the tool, and Space presses it."
      on.mount={@screen = element}
      on.pointerdown={if event.button == 0 { input.press(event.id, place_of(event)) }}
      on.pointermove={input.move(event.id, place_of(event))}
      on.pointerup={input.release(event.id)}
      on.pointercancel={input.release(event.id)}
      on.pointerleave={input.leave()}
      on.keydown={input.steer(event)}
      on.keydown.space.prevent={input.press_space()}
      on.keyup={if event.key == " " { input.release_space() }}
      on.blur={input.release_space()}
    ></canvas>
    if @has_gpu == false {
      <p class="alert">"This page needs WebGPU to show the tank."</p>
    }
    <SaveAlert/>
  </div>
}

pub view LoupeCanvas(end: End, label: Str) {
  <canvas role="img" aria-label={label} on.mount={@loupe_screens[Int(end)] = element}></canvas>
}
