// Turns the pointer and the keys that work the tank into orders.
import browser
import shading { Vec2, vec2 }
import ../picture/lens
import ../rig/designs
import ../rig/geometry { tank_size }
import ./orders

// Only one finger works the tank at a time. The keyboard counts as one, by an id that no pointer
// has.
var pressed_pointer: Int? = none
const keyboard = -2

// Where the tool last was, which is where the arrow keys move it from.
var aim = designs.middle

pub fn place_of(event: PointerEvent) -> Vec2 {
  size = vec2(F32(max(event.width, 1)), F32(max(event.height, 1)))
  camera = lens.whole_scene(size.x / size.y)
  camera.top_left + vec2(F32(event.x), F32(event.y)) / size * camera.size
}

pub fn press(pointer: Int, at: Vec2) {
  if @pressed_pointer is not none { return }
  @pressed_pointer = pointer
  orders.send(:press(at))
}

pub fn move(pointer: Int, to: Vec2) {
  if (@pressed_pointer else pointer) != pointer { return }
  @aim = to
  orders.send(:move(to))
}

pub fn release(pointer: Int) {
  if @pressed_pointer != pointer { return }
  @pressed_pointer = none
  orders.send(:release)
}

// A pointer that's held down goes on working the tank from outside it.
pub fn leave() {
  if @pressed_pointer is none { orders.send(:leave) }
}

pub fn press_space() { press(keyboard, @aim) }

pub fn release_space() { release(keyboard) }

pub fn steer(event: KeyEvent) {
  if event.ctrl or event.alt or event.meta { return }
  heading = match event.key {
    "ArrowLeft" => vec2(-1, 0)
    "ArrowRight" => vec2(1, 0)
    "ArrowUp" => vec2(0, -1)
    "ArrowDown" => vec2(0, 1)
    else => return
  }

  event.prevent_default()
  cells: F32 = if event.shift { 5 } else { 1 }
  move(keyboard, (@aim + heading * cells).max(Vec2.zero()).min(tank_size))
}
