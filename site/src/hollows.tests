// How hollows fare once their solution has gone pale.
import math { tau }
import shading { direction, vec2 }
import ./jeweler {
  are_within_a_fifth, careful_rig, coat_at, point_at, run_for, set_air, set_voltage, star_tip,
  survey_of,
}
import ./readings { goal_nanometers }
import ./rig/bar { Bar }
import ./rig/designs { middle }
import ./rules/bath { full_strength }
import ./world { World }

test "the heart's notch keeps gaining, on both of its walls" {
  set_time_limit(8m)
  var world = careful_rig(:heart), before = 0
  for _ in 0..3 {
    run_for(edit world, 30)
    thinnest = survey_of(world).thinnest.nanometers
    expect thinnest > before or before >= goal_nanometers
    expect are_within_a_fifth(coat_at(world, vec2(72.2, 24.5)), coat_at(world, vec2(72.8, 24.5)))
    before = thinnest
  }
}

test "with no air, the walls of the star's lower hollow lag behind the tips together" {
  set_time_limit(15m)
  var world = careful_rig(:star)
  set_air(edit world, 0)
  run_for(edit world, 180)
  (left, right) = (coat_at(world, vec2(71.6, 48.5)), coat_at(world, vec2(73.4, 48.5)))
  expect are_within_a_fifth(left, right)
  for k in 0..5 { expect max(left, right) < coat_at(world, star_tip(k)) }
}

fn is_finished_in_six_minutes(edit world: World) -> Bool {
  for _ in 0..360 {
    run_for(edit world, 1)
    if survey_of(world).thinnest.nanometers >= goal_nanometers { return true }
  }

  false
}

// With an odd number of teeth, each notch crosses the grid in a way of its own.
test "a drawing with sharp notches that open every way can be finished" {
  set_time_limit(30m)
  teeth = each(7, 11, 13)
  var world = careful_rig(:blank)
  world.change_rig((edit rig) => {
    rig.fill_metal(List.filled_by(2 * teeth, k => {
      middle + direction(F32(k) / F32(2 * teeth) * tau) * if k % 2 == 0 { 19 } else { 7 }
    }))

    rig.toggle_clip(middle)
  })

  expect is_finished_in_six_minutes(edit world)
}

const left_notch = vec2(65.5, 30.7)
const right_notch = vec2(79.5, 30.7)

test "with no air a deep notch lags badly but never stops, and stirring it helps" {
  set_time_limit(8m)
  var world = careful_rig(:maple)
  set_air(edit world, 0)
  run_for(edit world, 45)
  (left, right) = (coat_at(world, left_notch), coat_at(world, right_notch))
  for tick in 0..30 * 60 {
    turn = direction(F32(tick) / 30 * tau)
    world.stir(left_notch + vec2(-2, -4) + turn * 2, turn.perpendicular() * 24)
    world.step()
  }

  expect coat_at(world, left_notch) - left > 3 * (coat_at(world, right_notch) - right) > 60
}

test "full air doesn't stop a notch from paling, or the tips from outrunning it and going rough" {
  set_time_limit(4m)
  var world = careful_rig(:maple)
  run_for(edit world, 30)
  tip = point_at(world, vec2(50, 39.5))
  expect world.bath.dissolved[point_at(world, left_notch).outside] < full_strength / 2
  expect coat_at(world, tip.at) > 3 * coat_at(world, left_notch)

  set_voltage(edit world, 40)
  run_for(edit world, 3)
  expect world.cathode.growth[tip.face].roughness > 3000
}

test "shaking a bar on the far side of the tank doesn't feed a pale notch" {
  set_time_limit(4m)
  var world = careful_rig(:maple)
  set_air(edit world, 0)
  run_for(edit world, 30)
  notch = point_at(world, right_notch).outside
  before = world.bath.dissolved[notch]
  for k in 0..20 {
    world.change_rig((edit rig) => {
      expect rig.move_bar(2, Bar { center: vec2(10.5 + F32(k % 2) * 5, 56) })
    })
  }

  expect before < full_strength / 10 and are_within_a_fifth(world.bath.dissolved[notch], before)
}
