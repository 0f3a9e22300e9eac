// Specks that show the way that copper travels. They're only markers: the copper itself is counted
// in the cells, and they move faster than it does.
import shading { Vec2, vec2 }
import ../rig/geometry { cell_near, center_of }
import ../rules/grid { Cell, columns }
import ../rules/tank { Tank }
import ./anodes { Anode }
import ./chance { Chance }
import ./field { Field }
import ./flow { Flow }

const most_ions = 2000
pub const lifetime: F32 = 24

// How many set out each second for each unit of current, and how fast a unit of field moves them.
const ions_per_current = 48.0
const mobility: F32 = 260

pub data Ion { at: Vec2, velocity: Vec2 = Vec2.zero(), age: F32 = 0 }

pub type Ions { pub readonly all: List<Ion> = [], chance: Chance = Chance(1) }

pub fn Ions.new() -> Ions { Ions {} }

// Each part of a bar sends out ions in proportion to its current.
pub fn Ions.release(edit self, anodes: [Anode], volts: F64, seconds: F64) {
  for anode in anodes {
    if @all.size < most_ions
        and @chance.happens(anode.current * volts * ions_per_current * seconds) {
      offset = vec2(@chance.next(), @chance.next()) - 0.5
      @all.push(Ion { at: center_of(anode.cell) + offset })
    }
  }
}

pub fn Ions.drift(edit self, tank: Tank, field: Field, flow: Flow, volts: F64, seconds: F64) {
  for edit ion in @all {
    ion.velocity =
      field.pull_at(ion.at, tank) * (F32(volts) * mobility) + flow.velocity(ion.at) * 0.35
    ion.at += ion.velocity * F32(seconds)
    ion.age += F32(seconds)
  }

  @all.retain(ion => ion.age < lifetime and not has_landed(cell_near(ion.at), tank))
}

fn has_landed(cell: Cell, tank: Tank) -> Bool {
  not tank.is_wet(cell)
    or tank.is_wired[cell - 1]
    or tank.is_wired[cell + 1]
    or tank.is_wired[cell - columns]
    or tank.is_wired[cell + columns]
}
