// A magnifying glass that follows one spot of the outline.
import shading { Camera2d, Vec2, vec2 }
import ../rig/designs
import ../rules/gauge { Spot }
import ../world { World }
import ./coat

// It shows a square that's `width` cells across.
pub type Loupe { center: Vec2 = designs.middle, width: F32 = 30 }

pub fn Loupe.new() -> Loupe { Loupe {} }

// It glides to the spot, and backs away as far as it must to show the whole depth of the coat.
pub fn Loupe.follow(edit self, world: World, spot: Spot, seconds: F32) {
  point = world.point_on(spot.face) else return
  depth = coat.depth_of(F32(spot.nanometers) / 1000)
  pace = min(seconds * 6, 1)
  @center = @center.mix(point.at + point.normal * (depth * 0.7), pace)
  @width = shading.mix(@width, 7 + depth * 2.4, pace)
}

pub fn Loupe.camera(self) -> Camera2d {
  Camera2d { top_left: @center - @width / 2, size: vec2(@width, @width) }
}
