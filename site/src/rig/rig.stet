// What the jeweler has put in the tank, and how that becomes cells.
import bytes { Bytes }
import shading { Vec2, vec2 }
import ../rules/bath { BarId, bar_count }
import ../rules/grid { Cell, Face, cell_count, face_count }
import ../rules/reach { Stuff }
import ../rules/tank { Area, Tank }
import ../sealed { seal }
import ./bar { Bar }
import ./designs { Design }
import ./geometry {
  cell_near, center_of, distance_to_box, distance_to_polygon, distance_to_segment, tank_size,
}
import ./shape { Shape }

part parts
part submerged

// Metal is kept this far from the bars, or it would short the supply.
const clearance: F32 = 2.5

// Plastic and other bars are kept this far from a bar.
const bar_gap: F32 = 1.2

pub const metal_radius: F32 = 1.7
pub const plastic_radius: F32 = 0.9
pub const eraser_radius: F32 = 2.6

pub type Rig {
  pub readonly metal: Shape,
  pub readonly plastic: Shape,
  pub readonly bars: List<Bar>,
  pub readonly clips: List<Cell>,
}
  claim @bars.size == bar_count
  claim every cell in @clips { @metal.covers(cell) }
  claim every cell: Cell {
    if @metal.covers(cell) or @plastic.covers(cell) { is_submerged(cell) }
  }
  claim every bar in @bars {
    every cell: Cell {
      if bar.covers(cell) {
        is_submerged(cell) and not @metal.covers(cell) and not @plastic.covers(cell)
      }
    }
  }

// Inside the glass, and below the top row of the solution.
spec fn is_submerged(cell: Cell) -> Bool { not grid.is_edge(cell) and grid.row_of(cell) > 1 }

pub fn Rig.new(design: Design) -> Rig {
  var metal = design.shape()
  centers = [vec2(25.5, 15), vec2(10.5, 27), vec2(15.5, 48), vec2(30.5, 58)]
  bars = centers.map(center => Bar { center }.kept_in_tank())
  prove every center in centers { stays_submerged(Bar { center }.kept_in_tank()) } by {
    a_kept_bar_is_submerged(Bar { center })
  }

  proof room_for_metal_is_free(bars)
  metal.trim(at => to_room_for_metal(at, bars))
  Rig {
    metal,
    plastic: Shape(),
    bars,
    clips: [cell_near(designs.middle + design.hook)].filter(cell => metal.covers(cell)),
  }
}

// ## Changing it

// How far a cell is outside the stroke of a round tool.
spec fn past_stroke(cell: Cell, from: Vec2, to: Vec2, radius: F32) -> F32 {
  distance_to_segment(center_of(cell), from, to) - radius
}

pub fn Rig.draw_metal(edit self, from: Vec2, to: Vec2) {
  claim identical(self, Rig { ..old self, metal: @metal })
  claim every cell: Cell {
    @metal.covers(cell)
      == ((old @metal).covers(cell)
        or (past_stroke(cell, from, to, metal_radius) < 0
          and to_room_for_metal(center_of(cell), @bars) < 0))
  }

  proof room_for_metal_is_free(@bars)
  @metal.add(
    at => max(distance_to_segment(at, from, to) - metal_radius, to_room_for_metal(at, @bars))
  )
}

pub fn Rig.fill_metal(edit self, corners: [Vec2]) {
  claim identical(self, Rig { ..old self, metal: @metal })
  claim every cell: Cell {
    at = center_of(cell)
    @metal.covers(cell)
      == ((old @metal).covers(cell)
        or (distance_to_polygon(at, corners) - metal_radius < 0
          and to_room_for_metal(at, @bars) < 0))
  }

  proof room_for_metal_is_free(@bars)
  @metal.add(
    at => max(distance_to_polygon(at, corners) - metal_radius, to_room_for_metal(at, @bars))
  )
}

pub fn Rig.draw_plastic(edit self, from: Vec2, to: Vec2) {
  claim identical(self, Rig { ..old self, plastic: @plastic })
  claim every cell: Cell {
    @plastic.covers(cell)
      == ((old @plastic).covers(cell)
        or (past_stroke(cell, from, to, plastic_radius) < 0
          and to_room_for_plastic(center_of(cell), @bars) < 0))
  }

  proof room_for_plastic_is_free(@bars)
  @plastic.add(
    at => max(distance_to_segment(at, from, to) - plastic_radius, to_room_for_plastic(at, @bars))
  )
}

// A shield may reach the walls and the floor, but stops short of the surface.
fn to_room_for_plastic(at: Vec2, bars: [Bar]) -> F32 {
  max(to_room(at, bars, 1, bar_gap), 2.2 - at.y)
}

fn to_room_for_metal(at: Vec2, bars: [Bar]) -> F32 { to_room(at, bars, 3.5, clearance) }

// The distance to the part of the tank that's this far from its edges and from the bars.
fn to_room(at: Vec2, bars: [Bar], from_edges: F32, from_bars: F32) -> F32 {
  claim if result < 0 {
    distance_to_box(at, tank_size / 2, tank_size / 2 - from_edges) < 0
      and every bar in bars { from_bars - bar.distance_to(at) < 0 }
  }

  var distance = distance_to_box(at, tank_size / 2, tank_size / 2 - from_edges)
  for bar in bars { distance = max(distance, from_bars - bar.distance_to(at)) }
  distance
}

pub fn is_under_eraser(cell: Cell, from: Vec2, to: Vec2) -> Bool {
  claim result == not (past_stroke(cell, from, to, eraser_radius) > 0)

  not (to_eraser(center_of(cell), from, to) > 0)
}

fn to_eraser(at: Vec2, from: Vec2, to: Vec2) -> F32 {
  distance_to_segment(at, from, to) - eraser_radius
}

// This takes plastic from behind the metal too.
pub fn Rig.erase_plastic(edit self, from: Vec2, to: Vec2) {
  claim identical(self, Rig { ..old self, plastic: @plastic })
  claim every cell: Cell {
    @plastic.covers(cell) == ((old @plastic).covers(cell) and not is_under_eraser(cell, from, to))
  }

  @plastic.cut(at => to_eraser(at, from, to))
}

// A wire goes when the metal under its clip does.
pub fn Rig.erase(edit self, from: Vec2, to: Vec2) {
  claim identical(@bars, old @bars)
  claim every cell: Cell {
    is_missed = past_stroke(cell, from, to, eraser_radius) > 0
    @metal.covers(cell) == ((old @metal).covers(cell) and is_missed)
      and @plastic.covers(cell) == ((old @plastic).covers(cell) and is_missed)
      and @clips.has(cell) == ((old @clips).has(cell) and is_missed)
  }

  @erase_plastic(from, to)
  @metal.cut(at => to_eraser(at, from, to))
  @clips.retain(cell => @metal.covers(cell))
}

fn is_tapped(clip: Cell, at: Vec2) -> Bool { (center_of(clip) - at).length() < 2.5 }

// Takes off the wire that's near a place, or else clips one on if there's metal there.
pub fn Rig.toggle_clip(edit self, at: Vec2) {
  claim identical(self, Rig { ..old self, clips: @clips })
  claim every cell in @clips { (old @clips).has(cell) or cell == cell_near(at) }
  claim every cell in old @clips { @clips.has(cell) or is_tapped(cell, at) }
  claim if (old @clips).any(cell => is_tapped(cell, at)) {
    @clips.size == (old @clips).size - 1
  } else {
    @clips.has(cell_near(at)) == @metal.covers(cell_near(at))
  }

  if @clips.find_where(cell => is_tapped(cell, at)) is some(index) {
    _ = @clips.remove(index)
  } else if @metal.covers(cell_near(at)) {
    @clips.push(cell_near(at))
  }
}

// Returns false, and leaves the bar where it was, if something is in the way.
pub fn Rig.move_bar(edit self, id: BarId, wanted: Bar) -> Bool {
  claim identical(self, Rig { ..old self, bars: @bars })
  claim every other: BarId {
    identical(
      @bars[other],
      if result and other == id { wanted.kept_in_tank() } else { (old @bars)[other] },
    )
  }

  bar = wanted.kept_in_tank()
  for other_id, other in @bars {
    if other_id != id and bar.gap_to(other) < bar_gap { return false }
  }

  for cell in 0..cell_count {
    if @metal.covers(cell) and bar.distance_to(center_of(cell)) < clearance { return false }
    if @plastic.covers(cell) and bar.distance_to(center_of(cell)) < bar_gap { return false }
  }

  proof a_kept_bar_is_submerged(wanted)
  @bars[id] = bar
  true
}

// ## Reading it

// Whether two rigs have the same cells, edges, bars and wires. Ask this to learn whether the rig
// has changed, and not `==`, which also compares distances that are far from any edge.
pub fn Rig.looks_like(self, other: Rig) -> Bool {
  claim if self == other { result }
  claim if result {
    @bars == other.bars and @clips == other.clips and every cell: Cell {
      @metal.covers(cell) == other.metal.covers(cell)
        and @plastic.covers(cell) == other.plastic.covers(cell)
    }
  }

  @metal.looks_like(other.metal)
    and @plastic.looks_like(other.plastic)
    and @bars == other.bars
    and @clips == other.clips
}

// Whether a tank has just what's in this rig, cell for cell and wire for wire. Where plastic has
// been drawn across metal, it passes behind.
pub spec fn Rig.is_shown_by(self, tank: Tank) -> Bool {
  tank.clips == @clips
    and (every cell: Cell { @holds(cell, tank.layout[cell]) })
    and (every face: Face { tank.areas[face] == @area_of(face) })
}

spec fn Rig.holds(self, cell: Cell, stuff: Stuff) -> Bool {
  (stuff is :metal) == @metal.covers(cell)
    and (stuff is :plastic) == (@plastic.covers(cell) and not @metal.covers(cell))
    and (stuff is :bar) == (any bar in @bars { bar.covers(cell) })
    and (stuff is :glass) == grid.is_edge(cell)
}

pub fn Rig.tank(self) -> Tank {
  claim @is_shown_by(result)

  layout = List.filled_by(cell_count, cell => @stuff_at(cell))
  areas = List.filled_by(face_count, face => @area_of(face))
  Tank(layout, areas, @clips)
}

fn Rig.stuff_at(self, cell: Cell) -> Stuff {
  if grid.is_edge(cell) { return :glass }
  if @metal.covers(cell) { return :metal }
  if @plastic.covers(cell) { return :plastic }
  at = center_of(cell)
  if @bars.any(bar => bar.distance_to(at) < 0) { :bar } else { :liquid }
}

fn Rig.area_of(self, face: Face) -> Area {
  if not @metal.covers(grid.owner(face)) { return 100 }
  normal = @normal_of(face)
  (100 / max(normal.x.abs() + normal.y.abs(), 1)).round().to_int_clamped(70, 100)
}

// The way that the drawing's smooth edge looks, at a face of metal.
pub fn Rig.normal_of(self, face: Face) -> Vec2 {
  inside = grid.owner(face)
  outside = grid.beyond(face) else panic("metal is kept clear of the glass")
  straight_out = center_of(outside) - center_of(inside)
  (@metal.slope(inside) + @metal.slope(outside) + straight_out * 0.05).normalize_or_zero()
}

// The nearest bar, if it's within `reach` of a place.
pub fn Rig.bar_near(self, at: Vec2, reach: F32) -> BarId? {
  ids = List.filled_by(@bars.size, id => BarId(id))
  nearest = try ids.min_by(id => @bars[id].distance_to(at))
  if @bars[nearest].distance_to(at) <= reach { nearest } else { none }
}
