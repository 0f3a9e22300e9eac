// The pendant, which is plated.
import shading { smoothstep }
import ../rig/outline { Point, smoothed }
import ../rules/bath { Bath, Demand, full_strength, is_connected }
import ../rules/gauge { grains_per_nanometer }
import ../rules/grid { Face, face_count }
import ./field { Contact, Field }

// How many grains a second one unit of current carries, at one volt.
pub const grains_per_volt = 1_000_000.0

// At one volt, the metal's surface resists as much as this many cells of solution do. That's what
// lets any copper reach a hollow. It falls as the voltage rises, so a slow coat is a more even one.
const surface_resistance = 10.0

// Copper begins to go on rough when it's laid at this many nanometers a second from full-strength
// solution, or at half that from solution that's spent.
const rough_rate: F32 = 1100

// From a cell that holds fewer grains than this, a face takes only in proportion to what's left.
// So the walls at the mouth of a notch always let some copper by.
pub const starving_strength = full_strength / 8

// How one face is getting on. `rate` is in nanometers a second. `strain` runs from 0, where copper
// goes on smooth, to 1, where it's all rough, and `roughness` is how many nanometers have. `owed`
// is the fraction of a grain that it hasn't asked for yet.
pub data Growth { rate: F64 = 0.0, strain: F64 = 0.0, roughness: F64 = 0.0, owed: F64 = 0.0 }

// `growth` goes by face.
pub type Cathode { pub readonly growth: List<Growth> } where growth.size == face_count

pub fn Cathode.new() -> Cathode { Cathode { growth: List.filled(face_count, Growth {}) } }

// How strong the solution is in front of each point.
fn strengths(bath: Bath, points: [Point]) -> List<F64> {
  smoothed(
    points,
    bath.tank,
    points.map(point => F64(bath.dissolved[point.outside]) / full_strength),
  )
}

fn area_of(bath: Bath, point: Point) -> F64 { F64(bath.areas[point.face]) / 100 }

// Weak solution passes less current. A rough patch has more surface, so it passes more, and grows
// rougher still.
pub fn Cathode.contacts(self, bath: Bath, points: [Point], volts: F64) -> List<Contact> {
  supplies = strengths(bath, points)
  List.filled_by(points.size, k => {
    point = points[k]
    roughness = @growth[point.face].roughness
    surface = if bath.tank.is_wired[grid.owner(point.face)] {
      1 + 2 * roughness / (roughness + 30_000)
    } else {
      0.0
    }

    ease = max(supplies[k], 0).sqrt() * surface * volts * volts / surface_resistance
    Contact {
      cell: point.outside,
      conductance: area_of(bath, point) * ease / (F64(point.gap) * ease + 1),
    }
  })
}

// The current into each point, for each unit of its area.
fn Cathode.densities(self, bath: Bath, points: [Point], field: Field, volts: F64) -> List<F64> {
  contacts = @contacts(bath, points, volts)
  raw = List.filled_by(points.size, k => field.current_into(contacts[k]) / area_of(bath, points[k]))
  smoothed(points, bath.tank, raw)
}

// Plates the outline for a moment, and returns how many grains settled.
pub fn Cathode.plate(
  edit self,
  edit bath: Bath,
  points: [Point],
  field: Field,
  volts: F64,
  seconds: F64,
) -> Size {
  claim every face: Face {
    bath.coat[face] == (old bath).coat[face] or is_connected(old bath, face)
  }

  claim every face: Face { bath.coat[face] >= (old bath).coat[face] }

  (densities, supplies) = (@densities(bath, points, field, volts), strengths(bath, points))
  wanted = List.filled_by(points.size, k => {
    grains = densities[k] * area_of(bath, points[k]) * volts * grains_per_volt * seconds
    grains * min(F64(bath.dissolved[points[k].outside]) / starving_strength, 1)
  })

  var demands = List<Demand>()
  for k, point in points {
    demands.push(Demand { face: point.face, grains: @growth[point.face].ask_for(wanted[k]) })
  }

  settled = bath.settle(demands)
  for k, point in points {
    // Going by whole grains would make a slow face's rate flicker.
    grains = if settled[k] < demands[k].grains { F64(settled[k]) } else { wanted[k] }
    @growth[point.face].add(
      grains / area_of(bath, point) / grains_per_nanometer,
      supplies[k],
      seconds,
    )
  }

  settled.sum()
}

// Returns whole grains, and keeps the fraction for next time. If it were rounded off, then of two
// walls that share a trickle, the one that wants a little more would get it all.
fn Growth.ask_for(edit self, grains: F64) -> Size {
  due = @owed + grains
  @owed = due - due.floor()
  due.floor().to_int_clamped(0, 10 * full_strength)
}

fn Growth.add(edit self, nanometers: F64, strength: F64, seconds: F64) {
  @rate = nanometers / seconds
  @strain = F64(smoothstep(rough_rate, rough_rate * 2, F32(@rate / (0.5 + strength / 2))))
  @roughness += nanometers * @strain
}

// Coat that's put back is as rough as it was in an earlier bath. `returned` is how many grains each
// face got back, and if that's only part of them, it gets that part of its lumps.
pub fn Cathode.put_back(edit self, earlier: Cathode, earlier_bath: Bath, returned: [Size]) {
  require returned.size == face_count
  claim every face: Face {
    if returned[face] == 0 {
      identical(@growth[face], (old @growth)[face])
    } else if returned[face] >= earlier_bath.coat[face] {
      identical(@growth[face], earlier.growth[face])
    }
  }

  for face, grains in returned {
    if grains == 0 { continue }
    @growth[face] = earlier.growth[face]
    if grains < earlier_bath.coat[face] {
      @growth[face].roughness *= F64(grains) / F64(earlier_bath.coat[face])
    }
  }
}

// Lumps go when the coat that they're part of does.
pub fn Cathode.forget_bare_faces(edit self, bath: Bath) {
  claim every face: Face {
    bath.coat[face] == 0 or identical(@growth[face], (old @growth)[face])
  }

  for face in 0..face_count {
    if bath.coat[face] == 0 { @growth[face] = Growth {} }
  }
}
