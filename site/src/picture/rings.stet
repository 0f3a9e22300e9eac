// Rings that are drawn over the scene, to point things out.
import shading { Quad, Rgb, Rgba, Vec2, black, srgb, white }
import ../grips/held_bar { bar_under }
import ../hand { Hand, Tool }
import ../rig/rig { eraser_radius, metal_radius, plastic_radius }
import ../rules/gauge { Survey }
import ../world { World }
import ./lens { Lens }
import ./light { lime_plastic }

pub data Ring { at: Vec2, radius: F32, color: Rgb }

// Shows where the tool is and how wide, that a bar can be picked up, or that silver is safe from
// the eraser.
pub fn for_pointer(world: World, pointer: Hand, tool: Tool) -> Ring? {
  at = try pointer.at
  radius: F32 = match tool {
    :move => if pointer.grip is :bar(..) or bar_under(world, at) is not none { 3.2 } else { 0.6 }
    :draw => metal_radius
    :shield => plastic_radius
    :erase => eraser_radius
    :wire => 1.2
  }

  Ring {
    at,
    radius,
    color: if pointer.takes_only_plastic(world, tool) { lime_plastic } else { white },
  }
}

// These have the colors of the two loupes' rims.
pub fn for_survey(world: World, survey: Survey) -> List<Ring> {
  [(survey.thinnest, srgb(0x7df0d0)), (survey.thickest, srgb(0xff7ab0))].filter_map(
    ((spot, color)) => {
      world.point_on(spot.face).map(point => Ring { at: point.at, radius: 1.5, color })
    }
  )
}

pub fn Ring.quad(self, lens: Lens) -> Quad { Quad.square(@at, @radius + lens.pixel * 4) }

// A dark edge keeps the ring clear against pale solution.
pub fn Ring.color_at(self, at: Vec2, lens: Lens) -> Rgba {
  distance = ((at - @at).length() - @radius).abs()
  line = lens.cover(distance - lens.pixel * 1.1)
  black.mix(@color, line).with_alpha(max(line, lens.cover(distance - lens.pixel * 2.4) * 0.4))
}
