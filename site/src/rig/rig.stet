// What the jeweler has put in the tank, and how that becomes cells.
import shading { Vec2, vec2 }
import ../rules/bath { BarId }
import ../rules/grid { Cell, Face, cell_count, columns, face_count, rows }
import ../rules/reach { Stuff }
import ../rules/tank { Area, Tank }
import ./bar { Bar }
import ./designs { Design }
import ./geometry { cell_near, center_of }
import ./shape { Shape }

pub type Rig {
  pub readonly metal: Shape,
  pub readonly plastic: Shape,
  pub readonly bars: List<Bar>,
  pub readonly clips: List<Cell>,
}

pub fn Rig.new(design: Design) -> Rig {
  metal = design.shape()
  centers = [vec2(25.5, 15), vec2(10.5, 27), vec2(15.5, 48), vec2(30.5, 58)]
  Rig {
    metal,
    plastic: Shape(),
    bars: centers.map(center => Bar { center }),
    clips: [cell_near(designs.middle + design.hook)].filter(cell => metal.covers(cell)),
  }
}

pub fn Rig.tank(self) -> Tank {
  layout = List.filled_by(cell_count, cell => @stuff_at(cell))
  areas = List.filled_by(face_count, face => @area_of(face))
  Tank(layout, areas, @clips)
}

fn Rig.stuff_at(self, cell: Cell) -> Stuff {
  (column, row) = (grid.column_of(cell), grid.row_of(cell))
  if column == 0 or column == columns - 1 or row == 0 or row == rows - 1 { return :glass }
  if @metal.covers(cell) { return :metal }
  if @plastic.covers(cell) { return :plastic }
  at = center_of(cell)
  if @bars.any(bar => bar.distance_to(at) < 0) { :bar } else { :liquid }
}

fn Rig.area_of(self, face: Face) -> Area {
  if not @metal.covers(grid.owner(face)) { return 100 }
  normal = @normal_of(face)
  (100 / max(normal.x.abs() + normal.y.abs(), 1)).round().to_int_clamped(70, 100)
}

// The way that the drawing's smooth edge looks, at a face of metal.
pub fn Rig.normal_of(self, face: Face) -> Vec2 {
  inside = grid.owner(face)
  outside = grid.beyond(face) else panic("metal is kept clear of the glass")
  straight_out = center_of(outside) - center_of(inside)
  (@metal.slope(inside) + @metal.slope(outside) + straight_out * 0.05).normalize_or_zero()
}

// The nearest bar, if it's within `reach` of a place.
pub fn Rig.bar_near(self, at: Vec2, reach: F32) -> BarId? {
  ids = List.filled_by(@bars.size, id => BarId(id))
  nearest = try ids.min_by(id => @bars[id].distance_to(at))
  if @bars[nearest].distance_to(at) <= reach { nearest } else { none }
}
