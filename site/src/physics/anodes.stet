// The bars, which dissolve.
import ../rig/geometry { center_of }
import ../rig/rig { Rig }
import ../rules/bath { Bath, BarId }
import ../rules/grid { Cell, face_count }
import ../rules/tank { Tank }
import ./field { Contact, Field }

// A bar stops dissolving into solution that's this many times as strong as the mixed bath.
const saturation = 2.4

// A cell of solution that touches a bar, and the current that it last took from it.
pub data Anode { bar: BarId, cell: Cell, current: F64 = 0.0 }

pub fn find(rig: Rig, tank: Tank) -> List<Anode> {
  var anodes = List<Anode>()
  for face in 0..face_count {
    if tank.layout[grid.owner(face)] is not :bar { continue }
    cell = grid.beyond(face) else continue
    bar = rig.bar_near(center_of(grid.owner(face)), 0) else continue
    if tank.is_wet(cell) { anodes.push(Anode { bar, cell }) }
  }

  anodes
}

pub fn contacts(anodes: [Anode], bath: Bath) -> List<Contact> {
  saturated = saturation * F64(bath.mixed_strength())
  anodes.map(anode => {
    room = max(1 - F64(bath.dissolved[anode.cell]) / saturated, 0)
    Contact {
      cell: anode.cell,
      conductance: if bath.bars[anode.bar] > 0 { 0.5 * room } else { 0.0 },
    }
  })
}

// The same current runs through the whole circuit, so the bars give up as many grains as the
// pendant has just taken. The field says how much each part of them gives.
pub fn dissolve(edit anodes: List<Anode>, edit bath: Bath, field: Field, grains: Size) {
  claim bath.coat == (old bath).coat

  for k, contact in contacts(anodes, bath) { anodes[k].current = field.current_from(contact) }
  total = max(anodes.sum(anode => anode.current), 1e-9)
  for anode in anodes {
    share = F64(grains) * anode.current / total
    bath.dissolve(anode.bar, anode.cell, share.round().to_int_clamped(0, grains))
  }
}
