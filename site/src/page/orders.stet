// What the visitor has asked for since the last frame. Handlers send orders, and each frame obeys
// them.
import shading { Vec2 }
import widgets/toasts
import ../hand { Hand, Tool }
import ../knobs { Knobs }
import ../rig/designs { Design }
import ../setup { Setup }
import ../world { World }
import ./bench
import ./book

pub type Order =
  | press(Vec2)
  | move(Vec2)
  | release
  | leave
  | undo
  | hang(Design)
  | set_up(Setup)
  | strip
  | turn(Knobs)
  | set_supply(is_on: Bool)
  | write_down

var waiting: List<Order> = []

pub fn send(order: Order) { @waiting.push(order) }

pub fn take_all() -> List<Order> {
  if @waiting.is_empty() { [] } else { replace(edit @waiting, []) }
}

// Carries out an order, and saves whatever of it a reload should bring back.
pub fn obey(order: Order, edit world: World, edit hand: Hand, tool: Tool) {
  // No gesture goes on into a rig that it didn't begin on. The world refuses an undo during one.
  spec ends_gesture = order is :release | :hang(_) | :set_up(_)
  claim if ends_gesture {
    hand.grip is :nothing and world.history.before_gesture is none
  }

  claim ends_gesture
    or order is :press(_) | :move(_) | :undo
    or identical(world.rig, (old world).rig)

  match order {
    :press(at) => hand.press(edit world, tool, at)
    :move(at) => hand.move(edit world, at)
    :release => {
      hand.release(edit world)
      bench.keep_if_changed(world)
    }
    :leave => hand.leave()
    :undo => if world.undo() { bench.keep_if_changed(world) }
    :hang(design) => {
      // This ends any gesture, and leaves the tool's ring where it is.
      hand.let_go()
      world.hang(design)
      bench.keep(world)
    }
    :set_up(setup) => {
      // This ends any gesture too, but also hides the ring until the tool next moves, since the
      // visitor has left the tank for the notebook.
      hand.leave()
      world.set_up(setup)
      bench.keep(world)
    }
    :strip => world.strip()
    :turn(knobs) => {
      world.turn(knobs)
      bench.keep_knobs(knobs)
    }
    :set_supply(is_on) => world.set_supply(is_on)
    :write_down => if book.write(world, none) {
      toasts.show("Written down in the notebook.", duration: 2s)
    }
  }
}
