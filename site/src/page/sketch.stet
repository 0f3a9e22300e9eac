// A small picture of a rig, in which each cell is one square.
import ../rig/geometry { center_of }
import ../rig/rig { Rig }
import ../rig/shape { Shape }
import ../rules/grid { columns, rows }

pub view Sketch(rig: Rig) {
  <svg class="sketch" viewBox="0 0 {columns} {rows}" role="img" aria-label="The rig">
    <path class="wires" d={wires_of(rig)}/>
    <path class="plastic" d={path_of(rig.plastic)}/>
    <path class="silver" d={path_of(rig.metal)}/>
    for k, bar in rig.bars key k {
      (corner, size) = (bar.center - bar.half_size(), bar.half_size() * 2)
      <rect x="{corner.x}" y="{corner.y}" width="{size.x}" height="{size.y}" rx="0.6"/>
    }
    for k, clip in rig.clips key k {
      <circle cx="{center_of(clip).x}" cy="{center_of(clip).y}" r="0.8"/>
    }
  </svg>
}

// A box for each run of cells. No run goes past the end of its row, where there's glass.
fn path_of(shape: Shape) -> Text {
  var path = "", length = 0
  for cell in shape.cells() {
    length += 1
    if shape.covers(cell + 1) { continue }
    path.add("M{grid.column_of(cell) + 1} {grid.row_of(cell)}v1h-{length}v-1z")
    length = 0
  }

  path
}

fn wires_of(rig: Rig) -> Text {
  rig.clips.map(cell => "M{center_of(cell).x} {center_of(cell).y}V0").join("")
}
