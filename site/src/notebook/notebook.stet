// The order of the notebook's entries, and the best verdict on each shape of silver.
import ../rules/grid { Cell }
import ../world { World }
import ./entry { Entry, Percent, Silver }

// Each is under an id that no other tab will choose.
pub type Entries = Map<Text, Entry>

// The stamp for a new entry. It goes by the time, unless the device's clock has been put back.
pub fn next_stamp(entries: Entries, now: Int) -> Int {
  claim every _, entry in entries { entry.facts.stamp < result }

  var stamp = now
  for _, entry in entries { stamp = max(stamp, entry.facts.stamp + 1) }
  stamp
}

// Two tabs could give the same stamp, so the id settles a tie.
fn is_earlier(entries: Entries, a: Str, b: Str) -> Bool {
  (entries[a].facts.stamp, a) < (entries[b].facts.stamp, b)
}

// The ids of all the entries, or of those that have just this silver.
pub fn newest_first(entries: Entries, only: Silver?) -> List<Text> {
  claim is_permutation(
    result,
    entries.keys().filter(id => only is none or only == entries[id].silver),
  )
  claim every k in 1..result.size { not is_earlier(entries, result[k - 1], result[k]) }

  entries.keys()
    .filter(id => only is none or only == entries[id].silver)
    .sorted_by(id => (entries[id].facts.stamp, id))
    .reversed()
}

// Whether an entry is the highest verdict on its silver, and the earliest of any that tie.
pub fn is_best(entries: Entries, id: Str) -> Bool {
  entry = entries.get(id) else return false
  evenness = entry.evenness() else return false
  not entries.any(
    (other_id, other) => other.evenness() is some(rival)
      and (rival > evenness or (rival == evenness and is_earlier(entries, other_id, id)))
      and other.silver == entry.silver
  )
}

// The mark agrees with the panel, and no shape has two.
pub proof fn a_shape_has_one_best(entries: Entries, a: Text, b: Text) {
  require is_best(entries, a) and is_best(entries, b)
  claim best_for(entries, entries[a].silver) == entries[a].evenness()
  claim a == b or entries[a].silver != entries[b].silver
}

// The highest verdict on just this silver, or none if it has none.
pub fn best_for(entries: Entries, silver: Silver) -> Percent? {
  claim every _, entry in entries {
    if entry.silver == silver and entry.evenness() is some(evenness) {
      result is some(best) and evenness <= best
    }
  }

  claim result is none
    or any _, entry in entries { entry.silver == silver and entry.evenness() == result }

  var best: Percent? = none
  for _, entry in entries {
    evenness = entry.evenness() else continue
    if evenness > (best else -1) and entry.silver == silver { best = evenness }
  }

  best
}

// An entry has the silver that's in the tank just when the same cells are silver.
pub proof fn silver_goes_by_its_cells(entry: Entry, world: World) {
  claim (entry.silver == world.rig.metal.cells()) == every cell: Cell {
    entry.facts.setup.rig.metal.covers(cell) == (world.bath.tank.layout[cell] is :metal)
  }
}
