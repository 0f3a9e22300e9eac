// The tank on the page. It steps the world 60 times a second, and draws it on each frame.
import browser
import gpu
import graphics
import shading { Vec2, vec2 }
import widgets/toasts
import ../hand { Hand }
import ../notebook/entry { Silver }
import ../picture/lens
import ../picture/likeness { Likeness }
import ../picture/loupe { Loupe }
import ../picture/scene { Scene }
import ../readings { Readings }
import ../rig/designs
import ../rig/geometry { tank_size }
import ../verdict { Judge, rank_for }
import ../world { World, step_seconds }
import ./bench
import ./book
import ./controls
import ./orders { Order }
import ./trouble { SaveAlert }

const fast_forward = 3
const reading_gap_ms = 120

pub table End | class: Literal {
  thinnest    | "thinnest"
  thickest    | "thickest"
}

pub var latest: Readings? = none
pub var has_work = bench.kept.is_altered
pub var can_undo = false
pub var silver: Silver = []
var screen: HTMLCanvasElement? = none
var loupe_screens: [HTMLCanvasElement?; 2] = [none, none]
var has_gpu: Bool? = none

// Only one finger works the tank at a time. The keyboard counts as one, by an id that no pointer
// has.
var pressed_pointer: Int? = none
const keyboard = -2

// Where the tool last was, which is where the arrow keys move it from.
var aim = designs.middle

// A browser may take its GPU away, as after a long sleep, and then have none for a while.
task find_gpu {
  loop {
    @has_gpu = await gpu.start()
    if @has_gpu == true {
      await gpu.lost()
      @has_gpu = none
    }

    await sleep(2s)
  }
}

task play {
  var world = World.resume(bench.kept.setup, bench.kept.is_altered)
  var hand = Hand(), judge = Judge(), loupes = [Loupe(), Loupe()]
  var drawn = Likeness(world)
  var last_frame = await Window.next_frame(), last_reading = 0.0, unspent = step_seconds / 4
  loop {
    now = await Window.next_frame()
    for order in orders.take_all() { obey(order, edit world, edit hand) }
    (@has_work, @can_undo) = (world.is_altered, world.can_undo())

    // This can't wait for a reading, or new silver would be shown with the old one's best.
    @silver = world.rig.metal.cells()

    // Steps are all the same length. A hidden tab gets no frames, so the gap is limited.
    unspent = min(unspent + (now - last_frame) / 1000, 4.25 * step_seconds)
    last_frame = now
    while unspent >= step_seconds {
      if step(edit world, edit hand, edit judge, edit loupes) { last_reading = now }
      unspent -= step_seconds
    }

    if @latest is none or now - last_reading >= reading_gap_ms {
      @latest = readings.read(world)
      last_reading = now
    }

    if @has_gpu == true {
      drawn.follow(world)
      draw(Scene(world, drawn, hand, controls.tool, @latest?.survey), loupes)
    }
  }
}

// Returns whether there was a verdict, which comes with a reading of its own.
fn step(edit world: World, edit hand: Hand, edit judge: Judge, edit loupes: [Loupe; 2]) -> Bool {
  hand.step(edit world)
  var has_verdict = false
  for _ in 0..if controls.is_fast { fast_forward } else { 1 } {
    evenness = judge.step(edit world) else continue
    announce(world, evenness)
    has_verdict = true
  }

  if @latest?.survey is some(survey) {
    loupes[Int(End.thinnest)].follow(world, survey.thinnest, step_seconds)
    loupes[Int(End.thickest)].follow(world, survey.thickest, step_seconds)
  }

  has_verdict
}

fn announce(world: World, evenness: Int) {
  book.write(world, evenness)
  @latest = readings.read(world)
  toasts.show(
    "Covered all over, and {evenness}% even: {rank_for(evenness)}.",
    kind: :success,
    duration: 12s,
  )
}

fn obey(order: Order, edit world: World, edit hand: Hand) {
  // No gesture goes on into a rig that it didn't begin on. The world refuses an undo during one.
  claim match order {
    :press(_) | :move(_) | :undo => true
    :release | :hang(_) | :set_up(_) =>
      hand.grip is :nothing and world.history.before_gesture is none
    else => identical(world.rig, (old world).rig)
  }

  match order {
    :press(at) => hand.press(edit world, controls.tool, at)
    :move(at) => hand.move(edit world, at)
    :release => hand.release(edit world)
    :leave => hand.leave()
    :undo => if not world.undo() { return }
    :hang(design) => {
      hand.let_go()
      world.hang(design)
    }
    :set_up(setup) => {
      // A finger that's still down mustn't go on to change it.
      hand.leave()
      world.set_up(setup)
    }
    :strip => world.strip()
    :turn(knobs) => world.turn(knobs)
    :set_supply(is_on) => world.set_supply(is_on)
    :write_down => if book.write(world, none) {
      toasts.show("Written down in the notebook.", duration: 2s)
    }
  }

  match order {
    :release | :undo => bench.keep_if_changed(world)
    :hang(_) | :set_up(_) => bench.keep(world)
    :turn(knobs) => bench.keep_knobs(knobs)
    :press(_) | :move(_) | :leave | :strip | :set_supply(_) | :write_down => {}
  }
}

fn draw(scene: Scene, loupes: [Loupe]) {
  for k, loupe in loupes {
    glass = @loupe_screens[k] else continue
    graphics.resize_to_display(glass)
    scene.draw(glass, loupe.camera())
  }

  canvas = @screen else return
  graphics.resize_to_display(canvas, most_pixels: 2_500_000)
  scene.draw(canvas, lens.whole_scene(F32(canvas.width) / F32(canvas.height)))
}

fn place_of(event: PointerEvent) -> Vec2 {
  size = vec2(F32(max(event.width, 1)), F32(max(event.height, 1)))
  camera = lens.whole_scene(size.x / size.y)
  camera.top_left + vec2(F32(event.x), F32(event.y)) / size * camera.size
}

fn press(pointer: Int, at: Vec2) {
  if @pressed_pointer is not none { return }
  @pressed_pointer = pointer
  orders.send(:press(at))
}

fn move(pointer: Int, to: Vec2) {
  if (@pressed_pointer else pointer) != pointer { return }
  @aim = to
  orders.send(:move(to))
}

fn release(pointer: Int) {
  if @pressed_pointer != pointer { return }
  @pressed_pointer = none
  orders.send(:release)
}

fn steer(event: KeyEvent) {
  if event.ctrl or event.alt or event.meta { return }
  heading = match event.key {
    "ArrowLeft" => vec2(-1, 0)
    "ArrowRight" => vec2(1, 0)
    "ArrowUp" => vec2(0, -1)
    "ArrowDown" => vec2(0, 1)
    else => return
  }

  event.prevent_default()
  cells: F32 = if event.shift { 5 } else { 1 }
  move(keyboard, (@aim + heading * cells).max(Vec2.zero()).min(tank_size))
}

pub view Stage() {
  <div class="stage">
    <canvas
      id="tank"
      class="with-{controls.tool.name}"
      role="application"
      tabindex="0"
      aria-label="A pendant hangs in a blue bath with four copper bars. The arrow keys move the tool, and Space presses it."
      on.mount={@screen = element}
      on.pointerdown={if event.button == 0 { press(event.id, place_of(event)) }}
      on.pointermove={move(event.id, place_of(event))}
      on.pointerup={release(event.id)}
      on.pointercancel={release(event.id)}
      on.pointerleave={if @pressed_pointer is none { orders.send(:leave) }}
      on.keydown={steer(event)}
      on.keydown.space.prevent={press(keyboard, @aim)}
      on.keyup={if event.key == " " { release(keyboard) }}
      on.blur={release(keyboard)}
    ></canvas>
    if @has_gpu == false {
      <p class="alert">"This page needs WebGPU to show the tank."</p>
    }
    <SaveAlert/>
  </div>
}

pub view LoupeCanvas(end: End, label: Str) {
  <canvas role="img" aria-label={label} on.mount={@loupe_screens[Int(end)] = element}></canvas>
}
