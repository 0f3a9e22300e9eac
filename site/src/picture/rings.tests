import shading { vec2 }

fn shielded_star() -> World {
  var world = World(:star)
  world.change_rig((edit rig) => rig.draw_plastic(vec2(60, 24), vec2(85, 24)))
  world
}

fn color_of(world: World, pointer: Hand, tool: Tool = :erase) -> Rgb? {
  for_pointer(world, pointer, tool)?.color
}

test "the eraser hovers in the plastic's color just where a press would take only plastic" {
  var world = shielded_star(), pointer = Hand()
  pointer.move(edit world, vec2(55, 24))
  expect color_of(world, pointer) == white
  pointer.move(edit world, vec2(72.5, 24))
  expect color_of(world, pointer) == white
  pointer.move(edit world, vec2(67, 24))
  expect Tool.all.filter(tool => color_of(world, pointer, tool: tool) == lime_plastic)
    == [Tool.erase]

  // A tap leaves only silver in the ring.
  pointer.press(edit world, :erase, vec2(67, 24))
  pointer.release(edit world)
  expect color_of(world, pointer) == white
}

test "a stroke has the plastic's color from when it reaches plastic until it's lifted" {
  var world = shielded_star(), pointer = Hand()
  pointer.press(edit world, :erase, vec2(55, 24))
  expect color_of(world, pointer) == white
  for at in [vec2(60, 24), vec2(72.5, 37), vec2(110, 37)] {
    pointer.move(edit world, at)
    expect color_of(world, pointer) == lime_plastic
  }

  pointer.release(edit world)
  expect color_of(world, pointer) == white
}

test "a stroke that began on silver keeps its usual color among plastic" {
  var world = shielded_star(), pointer = Hand()
  pointer.press(edit world, :erase, vec2(72.5, 24))
  pointer.move(edit world, vec2(80, 24))
  expect color_of(world, pointer) == white
}
