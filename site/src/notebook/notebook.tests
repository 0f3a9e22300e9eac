import random
import shading { vec2 }
import ../rig/bar { Bar }
import ../rig/rig { Rig }
import ../setup { Setup }
import ./entry { Facts }

// A dot in one place or another, or a dot in each.
type Dots = left | right | both

fn rig_of(dots: Dots) -> Rig {
  var rig = Rig(:blank)
  if dots != :right { rig.draw_metal(vec2(60, 37), vec2(60, 37)) }
  if dots != :left { rig.draw_metal(vec2(90, 37), vec2(90, 37)) }
  rig
}

fn entry_of(rig: Rig, evenness: Percent?, stamp: Int = 0) -> Entry {
  Entry(Facts {
    stamp,
    setup: Setup { ..Setup(:blank), rig },
    outcome: if evenness is some(percent) { :verdict(percent) } else { :by_hand(100) },
    thinnest: 0,
    thickest: 0,
    seconds: 0,
    milligrams: 0,
    is_hands_on: false,
  })
}

fn notebook_of(entries: List<Entry>) -> Entries {
  Map.of(List.filled_by(entries.size, k => k), k => ("{k}", entries[k]))
}

test "a best goes by the cells of silver, and not by plastic, wires or bars" {
  entries = notebook_of([entry_of(rig_of(:left), 25), entry_of(rig_of(:right), none)])
  var same = rig_of(:left)
  same.draw_plastic(vec2(55, 37), vec2(70, 37))
  same.toggle_clip(vec2(60, 37))
  same.draw_metal(vec2(60.01, 37), vec2(60.01, 37))
  expect same.move_bar(0, Bar { center: vec2(100, 30) }) and same.metal != rig_of(:left).metal
  expect best_for(entries, same.metal.cells()) == 25
  for other in [Rig(:blank), rig_of(:right), rig_of(:both)] {
    expect best_for(entries, other.metal.cells()) is none
  }
}

test "a new entry is the newest, even if the clock has been put back" {
  entries = notebook_of([entry_of(rig_of(:left), 25, stamp: 500)])
  expect [400, 500, 600].map(now => next_stamp(entries, now)) == [501, 501, 600]
}

type Evenness = Int where 30 <= it <= 32
data Written { dots: Dots, evenness: Evenness? }
type Tries = List<Written> where it.size <= 8

// The model has the tries in the order that they were written, and the notebook has them shuffled.
test "the order, the marks and the bests agree with a plain list" (tries: Tries, seed: u8) {
  set_time_limit(2m)
  var places = List.filled_by(tries.size, k => k), rng = random.new(seed)
  rng.shuffle(edit places)
  entries =
    Map.of(places, k => ("{k}", entry_of(rig_of(tries[k].dots), tries[k].evenness, stamp: k)))
  expect newest_first(entries, none) == places.sorted().reversed().map(k => "{k}")

  for dots in Dots.all {
    silver = rig_of(dots).metal.cells()
    own = places.sorted().filter(k => tries[k].dots == dots)
    best = own.filter_map(k => tries[k].evenness).max()
    marked = own.first_where(k => best is not none and tries[k].evenness == best)
    expect newest_first(entries, silver) == own.reversed().map(k => "{k}")
    expect best_for(entries, silver) == best
    for k in own { expect is_best(entries, "{k}") == (k == marked) }
  }
}

test "of two verdicts that two tabs wrote at one moment, just the lower in the list is marked" {
  entries = notebook_of([entry_of(rig_of(:left), 25), entry_of(rig_of(:left), 25)])
  expect newest_first(entries, none).map(id => is_best(entries, id)) == [false, true]
}
