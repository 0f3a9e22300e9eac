// Small tanks for tests, drawn as text: `#` is metal, `@` is metal with a wire clipped to it, `=`
// is plastic and `B` is a bar.
import ./bath { Bath, Demand }
import ./grid { Cell, Face, cell_at, cell_count, face_count }
import ./reach { Stuff }
import ./tank { Area, Tank }

// The cell at this column and row of a sketch.
pub fn at(column: Int, row: Int) -> Cell { cell_at(10 + column, 10 + row) }

pub fn tank_of(lines: [Str], area: Area = 100) -> Tank {
  var layout = List.filled(cell_count, Stuff.liquid), clips = List<Cell>()
  for row, line in lines {
    for column, mark in line.bytes {
      layout[at(column, row)] = stuff_of(mark)
      if mark == '@' { clips.push(at(column, row)) }
    }
  }

  Tank(layout, List.filled(face_count, area), clips)
}

table stuff_of(mark: u8) -> Stuff {
  '#' or '@' => :metal
  '='        => :plastic
  'B'        => :bar
  else       => :liquid
}

// Asks for copper for one face alone, and returns how much settled.
pub fn settle_on(edit bath: Bath, face: Face, grains: Size) -> Size {
  bath.settle([Demand { face, grains }])[0]
}
