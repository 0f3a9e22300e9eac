// The order of the notebook's entries, and the best verdict on each shape of silver.
import ../rig/shape
import ../rules/grid { Cell }
import ../world { World }
import ./entry { Entry, Percent, Silver }

// Each is under an id that no other tab will choose.
pub type Entries = Map<Text, Entry>

// The stamp for a new entry. It goes by the time, unless the device's clock has been put back.
pub fn next_stamp(entries: Entries, now: Int) -> Int {
  claim every _, entry in entries { entry.facts.stamp < result }

  var stamp = now
  for _, entry in entries { stamp = max(stamp, entry.facts.stamp + 1) }
  stamp
}

// Two tabs could give the same stamp, so the id settles a tie.
fn is_earlier(entries: Entries, a: Str, b: Str) -> Bool {
  (entries[a].facts.stamp, a) < (entries[b].facts.stamp, b)
}

// The ids of all the entries, or of those that have just this silver.
pub fn newest_first(entries: Entries, only: Silver?) -> List<Text> {
  claim is_permutation(
    result,
    entries.keys().filter(id => only is none or only == entries[id].silver),
  )
  claim every k in 1..result.size { not is_earlier(entries, result[k - 1], result[k]) }

  entries.keys()
    .filter(id => only is none or only == entries[id].silver)
    .sorted_by(id => (entries[id].facts.stamp, id))
    .reversed()
}

// The id of the highest verdict on just this silver, which is the earliest of any that tie.
fn find_best(entries: Entries, silver: Silver) -> Text? {
  claim if result is some(id) {
    entries.has(id) and entries[id].silver == silver and entries[id].evenness() is not none
  }

  claim every id, entry in entries {
    if entry.silver == silver and entry.evenness() is not none {
      result is some(best) and not beats(entries, id, best)
    }
  }

  var best: Text? = none
  for id, entry in entries {
    if entry.evenness() is none or (best is some(so_far) and not beats(entries, id, so_far)) {
      continue
    }

    if entry.silver == silver { best = id }
  }

  best
}

fn beats(entries: Entries, a: Str, b: Str) -> Bool {
  (own, rival) = (entries[a].evenness() else -1, entries[b].evenness() else -1)
  own > rival or (own == rival and is_earlier(entries, a, b))
}

// Whether an entry is marked "Best".
pub fn is_best(entries: Entries, id: Str) -> Bool {
  claim result
    == (entries.get(id) is some(entry)
      and entry.evenness() is some(evenness)
      and every other_id, other in entries {
        if other_id != id and other.silver == entry.silver and other.evenness() is some(rival) {
          rival < evenness or (rival == evenness and is_earlier(entries, id, other_id))
        }
      })

  entries.get(id) is some(entry) and find_best(entries, entry.silver) == id
}

// The highest verdict on just this silver, or none if it has none.
pub fn best_for(entries: Entries, silver: Silver) -> Percent? {
  claim every _, entry in entries {
    if entry.silver == silver and entry.evenness() is some(evenness) {
      result is some(best) and evenness <= best
    }
  }

  claim result is none
    or any _, entry in entries { entry.silver == silver and entry.evenness() == result }

  entries[try find_best(entries, silver)].evenness()
}

// An entry has the silver that's in the tank just when the same cells are silver.
pub proof fn silver_goes_by_its_cells(entry: Entry, world: World) {
  claim (entry.silver == world.rig.metal.cells()) == every cell: Cell {
    entry.facts.setup.rig.metal.covers(cell) == (world.bath.tank.layout[cell] is :metal)
  }

  shape.cells_go_by_what_is_covered(entry.facts.setup.rig.metal, world.rig.metal)
}
