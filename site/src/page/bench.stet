// What a reload brings back to the tank. It's read only as the page opens, so no tab changes
// another's.
import bytes { Bytes }
import json
import widgets/toasts
import ../knobs { Knobs }
import ../sealed { Sealed, seal }
import ../setup { Setup }
import ../world { World }

const key = "tank"

pub data Bench is Bytes { setup: Setup, is_altered: Bool }

var found = read_saved()

// The rig as the last finished gesture or undo left it, and the knobs as they are now.
pub var kept = match @found {
  :saved(bench) => bench
  :nothing | :damaged => Bench { setup: Setup(:star), is_altered: false }
}

pub var has_failed = false

type Found = nothing | damaged | saved(Bench)

fn read_saved() -> Found {
  text = Storage.get(:local, key) else return :nothing
  :saved(json.try_decode<Sealed>(text)?.open<Bench>() else return :damaged)
}

task report_damage {
  if @found is :damaged {
    toasts.show(
      "The saved tank couldn't be read, so here's the Star.",
      kind: :warning,
      duration: 12s,
    )
  }
}

pub fn keep(world: World) {
  @kept = Bench { setup: world.setup(), is_altered: world.is_altered }
  save()
}

// A stir or a stray tap mustn't save this rig over one that another tab has drawn since.
pub fn keep_if_changed(world: World) {
  if not world.rig.looks_like(@kept.setup.rig) or world.is_altered != @kept.is_altered {
    keep(world)
  }
}

// A knob can be turned while the other hand is drawing, so this leaves the rig alone.
pub fn keep_knobs(knobs: Knobs) {
  @kept.setup.knobs = knobs
  save()
}

fn save() {
  @has_failed = not Storage.set(:local, key, json.encode(seal(@kept)))
}
