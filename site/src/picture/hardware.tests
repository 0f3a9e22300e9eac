test "the bars that are nearest the pendant are drawn the most worn" {
  var world = World(:star)
  for _ in 0..60 { world.step() }
  left = ingots(world).map(ingot => ingot.left)
  expect 0.99 < left[3] < left[1] < 1
}

test "a wire is drawn from the negative rail to each clip, and to nothing else" {
  var world = World(:moon), rig = copy world.rig
  rig.toggle_clip(vec2(84.5, 37))
  world.rearrange(rig)
  wires = rods(world, Hand()).filter(rod => rod.from.y == negative_rail and rod.to.y > 0)
  expect wires.map(rod => rod.to) == [vec2(65.5, 20.5), vec2(84.5, 37.5)]
  expect wires.map(rod => geometry.cell_near(rod.to)) == world.bath.tank.clips
}
