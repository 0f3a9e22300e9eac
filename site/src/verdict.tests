import shading { vec2 }
import ./jeweler {
  careful_rig, change_rig, plate_to_verdict, point_at, run_for, star_tip, survey_of,
}
import ./rig/designs { Design }
import ./rules/sketch { at, settle_on, tank_of }
import ./world { World }

// Gives a speck of metal the thinnest coat on its left side, and the thickest on its other three.
fn coat_speck(edit bath: Bath, speck: grid.Cell, thinnest: Size, thickest: Size) {
  for side in 0..4 {
    face = grid.face_of(speck, side)
    grains = gauge.grains_per_nanometer * if side == grid.west { thinnest } else { thickest }
    bath.dissolve(0, grid.beyond(face) else panic("no cell"), grains)
    _ = settle_on(edit bath, face, grains)
  }
}

fn coat_of(thinnest: Size, thickest: Size) -> Bath {
  var bath = Bath(tank_of(["", ".@"]))
  coat_speck(edit bath, at(1, 1), thinnest, thickest)
  bath
}

test "each try is judged once, when its thinnest spot gets to 10 microns" {
  var judge = Judge()
  expect judge.inspect(Bath(tank_of([]))) is none and judge.inspect(coat_of(9_999, 40_000)) is none
  expect judge.inspect(coat_of(10_000, 40_000)) == 25
  expect judge.inspect(coat_of(11_000, 41_000)) is none
  expect judge.inspect(coat_of(0, 0)) is none
  expect judge.inspect(coat_of(10_000, 20_000)) == 50
}

expect [14, 15, 35, 55].map(evenness => rank_for(evenness))
  == ["a lumpy keepsake", "apprentice work", "journeyman work", "a masterpiece"]

// Plates to a verdict. All the while, the advice has to speak of plastic if `is_hiding`, and
// otherwise mustn't.
fn verdict_within(edit world: World, seconds: Int, is_hiding: Bool = false) -> Int? {
  plate_to_verdict(edit world, seconds, check: now => {
    expect (readings.read(now).advice is :hidden) == is_hiding
  })
}

test "with the careful rig, each pendant gets its verdict within six minutes" {
  set_time_limit(40m)
  design = each(Design.star, :maple, :heart, :key, :moon)
  var world = careful_rig(design)
  expect verdict_within(edit world, 360) is not none
  expect readings.read(world).progress == goal_nanometers

  // Only the key's sealed hole is left bare.
  expect world.outline.any(point => world.bath.coat[point.face] == 0) == (design == :key)
}

test "a heart with plastic in its notch gets no verdict" {
  set_time_limit(10m)
  var world = careful_rig(:heart)
  change_rig(edit world, (edit rig) => rig.draw_plastic(vec2(72.5, 22.5), vec2(72.5, 25)))
  world.strip()
  expect verdict_within(edit world, 120, is_hiding: true) is none
  expect survey_of(world).thinnest.nanometers > 0 and readings.read(world).progress == 0
}

test "a star with plastic on all but one arm gets no verdict" {
  set_time_limit(5m)
  var world = careful_rig(:star)
  masked = world.outline.filter(point => (point.at - star_tip(4)).length() > 12)
  change_rig(edit world, (edit rig) => {
    for point in masked { rig.draw_plastic(point.at, point.at + point.normal) }
  })

  world.strip()
  expect verdict_within(edit world, 50, is_hiding: true) is none
  expect survey_of(world).thinnest.nanometers > goal_nanometers
  expect readings.read(world).progress == 0
}

test "a tip that's masked once it has its coat is fair, and counts toward the evenness" {
  set_time_limit(10m)
  var world = careful_rig(:star)
  run_for(edit world, 35)
  tip = point_at(world, star_tip(4))
  change_rig(edit world, (edit rig) => rig.draw_plastic(tip.at, tip.at + tip.normal))
  masked = world.outline.filter(point => not world.bath.tank.is_exposed(point.face))
  expect masked.size > 0
    and masked.all(point => thickness(world.bath, point.face) > goal_nanometers)
  expect readings.read(world).progress < goal_nanometers

  evenness = verdict_within(edit world, 60)
  coats = world.outline.map(point => thickness(world.bath, point.face)).sorted()
  expect goal_nanometers <= coats[0] < goal_nanometers + 200
  expect evenness == coats[0] * 100 / coats[coats.size - 1]
}

test "the evenness counts a thinnest or a thickest spot that's under plastic" {
  var bath = coat_of(10_000, 40_000), judge = Judge()
  bath.rearrange(tank_of(each(["...", "=@.", "..."], [".=.", ".@=", ".=."], ["===", "=@=", "==="])))
  expect judge.inspect(bath) == 25
}

test "there's a verdict on the silver that's left, once a spare piece has been erased" {
  var bath = coat_of(10_000, 40_000), judge = Judge()
  bath.rearrange(tank_of(["", ".@.@"]))
  expect judge.inspect(bath) is none
  bath.rearrange(tank_of(["", ".@"]))
  expect judge.inspect(bath) == 25
}

test "silver that's left when a judged piece is erased whole needs a try of its own" {
  var bath = coat_of(10_000, 40_000), judge = Judge()
  bath.rearrange(tank_of(["", ".@.@"]))
  coat_speck(edit bath, at(3, 1), 10_000, 50_000)
  expect judge.inspect(bath) == 20
  bath.rearrange(tank_of(["", ".@"]))
  expect judge.inspect(bath) is none
  expect judge.inspect(coat_of(0, 0)) is none and judge.inspect(coat_of(10_000, 40_000)) == 25
}

test "following the world gives the verdict at the very step where a survey would" {
  var world = World(:blank), quick = Judge(), slow = Judge(), verdicts = 0
  change_rig(edit world, (edit rig) => {
    rig.draw_metal(vec2(72, 37), vec2(72, 37))
    rig.toggle_clip(vec2(72, 37))
  })

  for tick in 0..1200 {
    if tick == 600 { world.strip() }
    verdict = quick.step(edit world)
    expect verdict == slow.inspect(world.bath)
    if verdict is not none { verdicts += 1 }
  }

  expect verdicts == 2
}
