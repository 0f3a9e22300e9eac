// What the visitor has asked for since the last frame. Handlers add to it, and the world takes it.
import shading { Vec2 }
import ../knobs { Knobs }
import ../rig/designs { Design }
import ../setup { Setup }

pub type Order =
  | press(Vec2)
  | move(Vec2)
  | release
  | leave
  | undo
  | hang(Design)
  | set_up(Setup)
  | strip
  | turn(Knobs)
  | set_supply(is_on: Bool)
  | write_down

var waiting: List<Order> = []

pub fn send(order: Order) { @waiting.push(order) }

pub fn take_all() -> List<Order> {
  if @waiting.is_empty() { [] } else { replace(edit @waiting, []) }
}
