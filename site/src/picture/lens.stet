// What a picture shows of the world.
import shading { Camera2d, Vec2, smoothstep, vec2 }

// The tank, with its rails above and a strip of bench below.
const scene = Camera2d { top_left: vec2(-4, -13), size: vec2(128, 91) }

// `pixel` is the width of one pixel, in cells.
pub data Lens { camera: Camera2d, pixel: F32, time: F32 }

// The smallest view that has the whole scene in it. `aspect` is its width over its height.
pub fn whole_scene(aspect: F32) -> Camera2d {
  height = max(scene.size.y, scene.size.x / aspect)
  size = vec2(height * aspect, height)
  Camera2d { top_left: scene.top_left + (scene.size - size) / 2, size }
}

// How much of a pixel a solid covers, given the distance to its edge.
pub fn Lens.cover(self, distance: F32) -> F32 { smoothstep(@pixel * 0.7, @pixel * -0.7, distance) }

pub fn Lens.uv_of(self, at: Vec2) -> Vec2 { (at - @camera.top_left) / @camera.size }

expect whole_scene(2).size == vec2(182, 91) and whole_scene(2).top_left == vec2(-31, -13)
expect whole_scene(1).size == vec2(128, 128)
