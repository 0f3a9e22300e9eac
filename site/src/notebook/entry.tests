import shading { vec2 }
import ../jeweler { careful_rig, plate_to_verdict, run_for, survey_of }
import ../knobs { Knobs }

test "an entry that's written by hand goes by the whole outline, and has no verdict" {
  var world = World(:star)
  world.change_rig((edit rig) => rig.draw_plastic(vec2(60, 24), vec2(85, 24)))
  world.strip()
  run_for(edit world, 10)
  entry = Entry.of(world, none, 7) else panic("no entry")
  expect entry.facts.outcome == :by_hand(0) and entry.evenness() is none
  expect entry.facts.thinnest == 0 and 50 <= survey_of(world).thinnest.nanometers < 150
  expect entry.facts.thickest == survey_of(world).thickest.nanometers
  expect entry.facts.seconds == 10 and not entry.facts.is_hands_on
  expect entry.facts.setup.knobs == Knobs { tenths_of_a_volt: 20, percent_air: 0 }
  expect entry.silver.size == 748
  expect json.try_decode<Entry>(json.encode(entry)) == entry
}

test "any silver can be written down, even if plastic hides it all, but an empty tank can't" {
  var world = World(:blank)
  expect Entry.of(world, none, 0) is none
  world.change_rig((edit rig) => {
    rig.draw_metal(vec2(72, 37), vec2(72, 37))
    for y in 33..=41 { rig.draw_plastic(vec2(66, F32(y)), vec2(78, F32(y))) }
  })

  expect gauge.survey(world.bath) is none and Entry.of(world, none, 0) is not none
}

test "a pause of the supply leaves the careful Star's figures about as they were, but is hands-on" {
  set_time_limit(10m)
  var world = careful_rig(:star)
  run_for(edit world, 30)
  world.set_supply(false)
  run_for(edit world, 30)
  world.set_supply(true)
  evenness = plate_to_verdict(edit world, 60)

  facts = Entry.of(world, evenness, 0)?.facts else panic("no entry")
  expect facts.outcome == :verdict(38) and facts.is_hands_on
  expect 10_000 <= facts.thinnest < 10_010 and 25_600 < facts.thickest < 26_200
  expect 66 <= facts.seconds <= 68 and 147 <= facts.milligrams <= 149
}
