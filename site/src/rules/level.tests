import ./sketch { at, tank_of }

type Grains = Int where 0 <= it <= 200_000

// One cell of a row, in which plastic comes and goes.
data Place { was_wet: Bool, is_wet: Bool, grains: Grains }

fn row_of(is_wet: [Bool]) -> Tank {
  tank_of([is_wet.map(wet => if wet { "." } else { "=" }).join("")])
}

test "whatever makes way, the cells that stay wet keep their proportions" (places: [Place; 16]) {
  set_time_limit(3m)
  before = row_of(places.map(place => place.was_wet))
  var dissolved = List.filled(cell_count, Size(100_000))
  for k, place in places {
    dissolved[at(k, 0)] = if place.was_wet { place.grains } else { 0 }
  }

  displace(edit dissolved, before, row_of(places.map(place => place.is_wet)))
  for k, place in places {
    if not place.was_wet or not place.is_wet { continue }
    in_proportion = place.grains * dissolved[at(50, 30)] / 100_000
    expect (dissolved[at(k, 0)] - in_proportion).abs() <= 5
  }
}
