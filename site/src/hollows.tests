// How hollows fare once their solution has gone pale.
import shading { vec2 }
import ./jeweler { are_within_a_fifth, careful_rig, coat_at, run_for, star_tip, survey_of }
import ./readings { goal_nanometers }

test "the heart's notch keeps gaining, on both of its walls" {
  set_time_limit(8m)
  var world = careful_rig(:heart), before = 0
  for _ in 0..3 {
    run_for(edit world, 30)
    thinnest = survey_of(world).thinnest.nanometers
    expect thinnest > before or before >= goal_nanometers
    expect are_within_a_fifth(coat_at(world, vec2(72.2, 24.5)), coat_at(world, vec2(72.8, 24.5)))
    before = thinnest
  }
}

test "with no air, the walls of the star's lower hollow lag behind the tips together" {
  set_time_limit(15m)
  var world = careful_rig(:star)
  world.air = 0
  run_for(edit world, 180)
  (left, right) = (coat_at(world, vec2(71.6, 48.5)), coat_at(world, vec2(73.4, 48.5)))
  expect are_within_a_fifth(left, right)
  for k in 0..5 { expect max(left, right) < coat_at(world, star_tip(k)) }
}

test "the maple's notches get to the goal within six minutes" {
  set_time_limit(20m)
  var world = careful_rig(:maple)
  while survey_of(world).thinnest.nanometers < goal_nanometers and world.time < 360 {
    run_for(edit world, 1)
  }

  expect survey_of(world).thinnest.nanometers >= goal_nanometers
}
