test "the bars that are nearest the pendant are drawn the most worn" {
  var world = World(:star)
  for _ in 0..60 { world.step() }
  left = ingots(world).map(ingot => ingot.left)
  expect 0.99 < left[3] < left[1] < 1
}
