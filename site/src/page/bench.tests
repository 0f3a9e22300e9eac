import shading { vec2 }
import test_tabs { css, wait }
import ../rig/bar { Bar }
import ../rig/rig { Parts, Rig }
import ../rig/designs { Design }
import ../visitor {
  drag, knobs_in, lit_pendant, open_without_gpu, point_to, reload, saved_in, start_over,
  tap_where_nothing_fits,
}

with test_tabs

test "a reload brings back the rig, the knobs and the button, with a stripped coat" {
  set_time_limit(2m)
  tab = open_without_gpu()
  tab.click("Blank")
  drag(tab, [vec2(72, 37)])
  drag(tab, [vec2(115, 37)])
  tab.click("Move")
  drag(tab, [vec2(10.5, 27)])
  tab.type("Voltage", "15")
  tab.type("Air", "35")
  wait(2s)
  before = saved_in(tab)
  expect before.setup.rig.clips.size == 1 and not before.setup.rig.bars[1].is_upright

  reload(tab)
  expect tab.browser_messages() == [] and lit_pendant(tab) == "Blank"
  expect knobs_in(tab) == ["1.5 V", "35%"] and tab.texts(css("#clock")) == ["0:00"]
  expect tab.value("Voltage") == "15" and tab.value("Air") == "35"
  expect tab.has_text(css(".ledger"), "Coat 0")

  // Turning a bar and turning it back saves the tank afresh, from the world that was brought back.
  tab.store(:local, key, none)
  for _ in 0..2 { drag(tab, [vec2(30.5, 58)]) }
  expect saved_in(tab) == before
  tab.click("Star")
  expect tab.is_visible("Keep mine")
}

test "a pendant that's only been picked is still unchanged after a reload" {
  set_time_limit(2m)
  tab = open_without_gpu()
  tab.click("Key")
  wait(100ms)
  reload(tab)
  expect lit_pendant(tab) == "Key"
  tab.click("Heart")
  expect lit_pendant(tab) == "Heart"
}

test "a gesture isn't saved until it's finished, though a knob is turned during it" {
  set_time_limit(2m)
  tab = open_without_gpu()
  tab.click("Draw")
  point_to(tab, vec2(110, 30))
  tab.pointer_down()
  wait(100ms)
  tab.press_in("Voltage", "right")
  wait(100ms)
  expect saved_in(tab)
    == Bench { setup: Setup(:star, knobs: Knobs { tenths_of_a_volt: 21 }), is_altered: false }
  tab.pointer_up()
  wait(100ms)
  expect saved_in(tab).is_altered and saved_in(tab).setup.knobs.tenths_of_a_volt == 21
}

test "two tabs keep their own tanks, and a reload gets the one that was saved last" {
  set_time_limit(2m)
  (first, second) = (open_without_gpu(), open_without_gpu())
  first.click("Key")
  wait(100ms)
  second.click("Heart")
  second.type("Air", "50")
  wait(300ms)
  drag(first, [vec2(100, 20), vec2(100, 30)])
  expect lit_pendant(first) == "Key" and knobs_in(first) == ["2.0 V", "0%"]
  reload(first)
  expect lit_pendant(first) == "Heart" and knobs_in(first) == ["2.0 V", "50%"]
}

test "a tap that draws nothing leaves another tab's drawing saved, even after a save has failed" {
  set_time_limit(3m)
  (first, second) = (open_without_gpu(), open_without_gpu())
  if each(false, true) {
    second.set_storage_full(true)
    drag(second, [vec2(30.5, 58)])
    expect second.has_text(css("body"), "couldn't save")
    second.set_storage_full(false)
  }

  start_over(first, "Blank")
  drag(first, [vec2(50, 20), vec2(90, 20), vec2(90, 50)])
  tap_where_nothing_fits(second)
  reload(first)
  expect lit_pendant(first) == "Blank" and saved_in(first).setup.rig.metal.cells().size == 291
}

// These are written as a Bench is, but can hold what no rig can.
data LooseSetup { design: Design, rig: Parts, knobs: Knobs }
data LooseBench is Bytes { setup: LooseSetup, is_altered: Bool }

fn heart_with_bar_at(x: F32) -> Text {
  var rig = Rig(:heart).parts()
  rig.bars[0] = Bar { center: vec2(x, 37) }
  setup = LooseSetup { design: :heart, rig, knobs: Knobs {} }
  json.encode(seal(LooseBench { setup, is_altered: true }))
}

test "a tank that's damaged or forbidden is reported, and the star is hung" {
  set_time_limit(3m)
  tab = open_without_gpu()
  fair = heart_with_bar_at(110)
  tab.store(:local, key, fair)
  reload(tab)
  expect lit_pendant(tab) == "Heart" and not tab.has_text(css("body"), "couldn't be read")

  for text in [
    "", fair.first_bytes(5000), fair.replace_first("AAB", "AAC"), heart_with_bar_at(72),
  ] {
    tab.store(:local, key, text)
    reload(tab)
    expect lit_pendant(tab) == "Star" and tab.has_text(css("body"), "couldn't be read")
  }

  tab.click("Key")
  wait(100ms)
  reload(tab)
  expect lit_pendant(tab) == "Key" and not tab.has_text(css("body"), "couldn't be read")
}

test "while the tank can't be saved, the page says so and the browser asks before a reload" {
  set_time_limit(2m)
  tab = open_without_gpu()
  tab.set_storage_full(true)
  drag(tab, [vec2(10.5, 27)])
  expect tab.has_text(css("body"), "couldn't save")

  is_mended = each(false, true)
  if is_mended {
    tab.set_storage_full(false)
    tab.type("Air", "50")
    wait(100ms)
    expect not tab.has_text(css("body"), "couldn't save") and saved_in(tab).is_altered
  }

  tab.reload()
  expect tab.browser_messages() == if is_mended { [] } else { ["Leave site?"] }
}
