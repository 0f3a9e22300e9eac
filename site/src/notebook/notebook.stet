// The order of the notebook's entries, and the best verdict on each shape of silver.
import ../rules/grid { Cell }
import ../rules/tank { Tank }
import ../world { World }
import ./entry { Entry, Percent, Silver }

// Each is under an id that no other tab will choose.
pub type Entries = Map<Text, Entry>

// The stamp for a new entry. It goes by the time, unless the device's clock has been put back.
pub fn next_stamp(entries: Entries, now: Int) -> Int {
  claim every _, entry in entries { entry.facts.stamp < result }

  var stamp = now
  for _, entry in entries { stamp = max(stamp, entry.facts.stamp + 1) }
  stamp
}

// The highest verdict on just this silver, or none if it has none.
pub fn best_for(entries: Entries, silver: Silver) -> Percent? {
  claim every _, entry in entries {
    if entry.silver == silver and entry.evenness() is some(evenness) {
      result is some(best) and evenness <= best
    }
  }

  claim result is none
    or any _, entry in entries { entry.silver == silver and entry.evenness() == result }

  var best: Percent? = none
  for _, entry in entries {
    evenness = entry.evenness() else continue
    if evenness > (best else -1) and entry.silver == silver { best = evenness }
  }

  best
}

// An entry has the silver that's in the tank just when the same cells are silver.
pub proof fn silver_goes_by_its_cells(entry: Entry, world: World) {
  claim (entry.silver == world.rig.metal.cells()) == every cell: Cell {
    entry.facts.setup.rig.metal.covers(cell) == (world.bath.tank.layout[cell] is :metal)
  }
}
