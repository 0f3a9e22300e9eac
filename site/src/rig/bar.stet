// Where a copper bar hangs.
import shading { Vec2, vec2 }
import ../rules/grid { Cell }
import ./geometry { center_of, distance_to_box }

pub const half_length: F32 = 9
pub const half_width: F32 = 1.5

pub data Bar { center: Vec2, is_upright: Bool = true }

pub fn Bar.half_size(self) -> Vec2 {
  if @is_upright { vec2(half_width, half_length) } else { vec2(half_length, half_width) }
}

pub fn Bar.distance_to(self, at: Vec2) -> F32 { distance_to_box(at, @center, @half_size()) }

pub spec fn Bar.covers(self, cell: Cell) -> Bool { @distance_to(center_of(cell)) < 0 }

pub fn Bar.gap_to(self, other: Bar) -> F32 {
  distance_to_box(other.center, @center, @half_size() + other.half_size())
}

// The nearest place where the bar is under the surface and clear of the glass.
pub fn Bar.kept_in_tank(self) -> Bar {
  margin = @half_size() + 3
  Bar { ..self, center: @center.max(margin).min(geometry.tank_size - margin) }
}
