import shading { vec2 }

test "a shape is drawn as the runs of its cells, and a wire from its clip up" {
  var rig = Rig(:blank)
  rig.draw_metal(vec2(60, 30), vec2(60, 30))
  rig.toggle_clip(vec2(60, 30))
  expect path_of(rig.metal) == "M61 28v1h-2v-1zM62 29v1h-4v-1zM62 30v1h-4v-1zM61 31v1h-2v-1z"
  expect path_of(rig.plastic) == "" and wires_of(rig) == "M60.5 30.5V0"
}
