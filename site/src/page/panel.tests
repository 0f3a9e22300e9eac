import shading { vec2 }
import test_tabs { BrowserTab, becomes_true, css, wait }
import ../jeweler { set_voltage }
import ../readings
import ../visitor {
  drag, is_covered, open_without_gpu, shown_best, start_over, strip, use_tool, verdict_of,
  wait_for_panel,
}
import ../world { World }

with test_tabs

fn number_in(tab: BrowserTab, selector: Str) -> F64 {
  text = tab.texts(css(selector))[0].replace(",", "").replace("%", "")
  text.split(' ').list().filter_map(word => word.to_float()).first()
    else panic("no number in {text}")
}

fn readings_after(steps: Int) -> readings.Readings {
  var world = World(:star)
  set_voltage(edit world, 10)
  for _ in 0..steps { world.step() }
  readings.read(world)
}

fn is_between(shown: F64, early: Spot?, late: Spot?) -> Bool {
  early is some(low)
    and late is some(high)
    and F64(low.nanometers - 10) <= shown * 1000 <= F64(high.nanometers)
}

test "the panel reports what the same world has when it's run by itself" {
  set_time_limit(2m)
  tab = open_without_gpu(frames_a_second: 60)
  tab.type("Voltage", "10")
  wait(10s)
  (early, late) = (readings_after(570), readings_after(630))
  expect is_between(number_in(tab, ".thinnest b"), early.survey?.thinnest, late.survey?.thinnest)
  expect is_between(number_in(tab, ".thickest b"), early.survey?.thickest, late.survey?.thickest)
  expect number_in(tab, "#evenness") == F64(late.survey?.evenness() else -1)
  expect F64(early.tally.coat) <= number_in(tab, ".ledger li.coat") <= F64(late.tally.coat)
  expect number_in(tab, ".ledger li.solution") == 760
  expect number_in(tab, ".ledger li.bars") + number_in(tab, ".ledger li.coat") == 2000
  expect tab.texts(css(".ledger b")) == ["2,760 mg"]
}

test "the coat stands still while the supply is off, and stripping clears it" {
  tab = open_without_gpu(frames_a_second: 60)
  wait(1s)
  tab.click("Supply")
  wait(300ms)
  thickest = number_in(tab, ".thickest b")
  wait(1s)
  expect number_in(tab, ".thickest b") == thickest > 1
  expect tab.is_visible("The supply is off, so no copper settles.")

  tab.click("Strip the coat and try again")
  wait(300ms)
  expect tab.texts(css(".loupes b")) == ["0.00 µm", "0.00 µm"]
  expect tab.texts(css(".ledger li")) == ["Bars 2,000", "Bath 760", "Coat 0"]
}

test "an empty tank has no figures, and says what to do" {
  tab = open_without_gpu(frames_a_second: 60)
  tab.click("Blank")
  wait(1s)
  expect tab.texts(css(".loupes b")) == ["–", "–"]
    and tab.texts(css("#evenness")) == ["no coat yet"]
  expect tab.is_visible("Nothing is exposed to the bath. Draw a pendant, or pick one above.")
  expect tab.is_visible("This page needs WebGPU to show the tank.")
}

test "a bead that's covered all over is judged, and the best is kept for that shape alone" {
  set_time_limit(4m)
  tab = open_without_gpu()
  tab.click("Blank")
  tab.type("Voltage", "10")
  tab.click(css("#tank"))
  expect becomes_true(20s, () => number_in(tab, ".target b") == 100)
  expect 10 <= number_in(tab, ".thinnest b") < 10.5

  evenness = number_in(tab, "#evenness").to_int_clamped()
  expect tab.is_visible("Covered all over, and {evenness}% even: a masterpiece.")
  expect tab.is_visible("Your best is {evenness}% even: a masterpiece.")

  tab.click("Key")
  tab.click("Start over")
  expect tab.texts(css("#best")) == ["The more even it is by then, the better."]
}

test "on the way to the goal, its bar and its percentage follow the thinnest spot" {
  set_time_limit(4m)
  tab = open_without_gpu()
  tab.click("Blank")
  tab.type("Voltage", "10")
  tab.click(css("#tank"))
  expect becomes_true(20s, () => number_in(tab, ".thinnest b") > 4)

  bar = tab.attribute(css("progress"), "value")?.to_int() else panic("no value")
  expect 4000 < bar < 5000 and tab.attribute(css("progress"), "max") == "10000"
  expect tab.texts(css(".thinnest b")) == [readings.microns(bar)]
  expect tab.texts(css(".target b")) == ["{bar / 100}%"]
  expect not tab.has_text(css("body"), "Covered all over")
}

fn start_again_at(tab: BrowserTab, tenths_of_a_volt: Str) {
  tab.type("Voltage", tenths_of_a_volt)
  strip(tab)
  expect not is_covered(tab)
}

test "a better try becomes the best, and a worse one doesn't" {
  set_time_limit(4m)
  tab = open_without_gpu()
  tab.click("Blank")
  tab.click(css("#tank"))
  start_again_at(tab, "20")
  first = verdict_of(tab, within: 30s)
  start_again_at(tab, "10")
  better = verdict_of(tab, within: 30s)
  expect better > first and shown_best(tab) == better
  start_again_at(tab, "30")
  expect verdict_of(tab, within: 30s) < better and shown_best(tab) == better
}

test "a bead with a bare patch under plastic makes no progress, and isn't judged" {
  set_time_limit(4m)
  tab = open_without_gpu()
  tab.click("Blank")
  tab.type("Voltage", "10")
  tab.click("Supply")
  drag(tab, [vec2(60.5, 32.5)])
  tab.click("Shield")
  drag(tab, [vec2(62.5, 31), vec2(62.5, 34)])
  tab.click("Supply")
  expect becomes_true(20s, () => number_in(tab, ".thinnest b") > 10.5)

  expect tab.texts(css(".target b")) == ["0%"] and tab.attribute(css("progress"), "value") == "0"
  expect number_in(tab, "#evenness") > 0 and not tab.has_text(css("body"), "Covered all over")
  expect tab.has_text(css(".advice"), "Plastic is hiding outline that's short of the goal.")
  expect tab.texts(css("#best")) == ["The more even it is by then, the better."]
}

test "the advice drops the voltage as soon as that's at its lowest, and not before" {
  set_time_limit(2m)
  tab = open_without_gpu(frames_a_second: 60)
  tab.type("Voltage", "8")
  wait(2s)
  expect tab.is_visible("The tips are ahead of the hollows. Try shields, and a gentler voltage.")
  tab.type("Voltage", "7")
  expect tab.is_visible("The tips are ahead of the hollows. Try shields.")
}

test "the advice drops the air as soon as that's full, and not before" {
  set_time_limit(4m)
  tab = open_without_gpu()
  tab.click("Heart")
  tab.type("Voltage", "14")
  tab.click("Fast forward")
  expect becomes_true(20s, () => tab.has_text(css(".advice"), "run out"))
  tab.type("Air", "95")
  expect tab.has_text(css(".advice"), "Stir it there, or turn up the air.")
  tab.type("Air", "100")
  expect tab.is_visible("The solution has run out where it's palest. Stir it there.")
}

test "once a bead is drawn, the advice stops saying that nothing is exposed" {
  set_time_limit(2m)
  tab = open_without_gpu()
  tab.click("Blank")
  wait(1s)
  expect tab.has_text(css(".advice"), "Nothing is exposed")
  drag(tab, [vec2(72.5, 37)])
  wait(600ms)
  expect number_in(tab, ".thinnest b") > 1
    and not tab.has_text(css(".advice"), "Nothing is exposed")
}

test "new advice has to hold for 0.6 seconds before it's shown" {
  set_time_limit(2m)
  tab = open_without_gpu()
  wait(1s)
  tab.click("Supply")
  wait(590ms)
  expect tab.has_text(css(".advice"), "getting almost nothing")
  wait_for_panel()
  expect tab.has_text(css(".advice"), "The supply is off")
}

// Expects the advice to have some words, and to drop them at the first reading after a remedy.
fn expect_dropped(tab: BrowserTab, words: Str, remedy: fn()) {
  expect becomes_true(3s, () => tab.has_text(css(".advice"), words))
  remedy()
  wait_for_panel()
  expect not tab.has_text(css(".advice"), words)
}

test "the advice drops each obstacle as soon as it's gone" {
  set_time_limit(4m)
  tab = open_without_gpu()
  tab.click("Blank")
  expect_dropped(tab, "Nothing is exposed", () => drag(tab, [vec2(60.5, 32.5)]))
  tab.click("Supply")
  expect_dropped(tab, "The supply is off", () => tab.click("Supply"))
  drag(tab, [vec2(80.5, 32.5)])
  tab.click("Wire")
  expect_dropped(tab, "has no wire", () => drag(tab, [vec2(80.5, 32.5)]))
  tab.click("Shield")
  drag(tab, [vec2(82.5, 32.5)])
  tab.click("Erase")
  expect_dropped(tab, "Plastic is hiding", () => drag(tab, [vec2(84.5, 32.5)]))
}

test "with the bars shut in, the advice says that no current gets through, until that's undone" {
  set_time_limit(2m)
  tab = open_without_gpu()
  use_tool(tab, "Shield", [vec2(0, 3), vec2(40, 3), vec2(40, 72)])
  wait(5s)
  expect tab.texts(css(".advice")) == ["No current is getting through to the pendant."]
  wait(5s)
  expect tab.texts(css(".ledger li.coat")) == ["Coat 0"]

  tab.click("Undo")
  expect becomes_true(
    3s,
    () => tab.texts(css(".advice"))
      == ["Part of the outline is getting almost nothing. Drag some bars round to face it."],
  )
}

test "a dot with a gentle voltage and full air is said to be going on nicely" {
  set_time_limit(2m)
  tab = open_without_gpu()
  start_over(tab, "Blank")
  tab.type("Voltage", "7")
  tab.type("Air", "100")
  drag(tab, [vec2(72, 37)])
  wait(5s)
  expect tab.texts(css(".advice"))
    == ["It's going on nicely. Strip the coat for a clean try with this rig."]
}

test "the help opens and closes" {
  tab = open_without_gpu(frames_a_second: 60)
  tab.click("How it works")
  expect tab.has_text(css("dialog"), "Strip the coat") and tab.has_text(css("dialog"), "notebook")
  for words in ["supply back on", "stirs nothing", "ends any gesture", "has had none"] {
    expect tab.has_text(css("dialog"), words)
  }

  tab.click("Back to the bath")
  expect tab.count(css("dialog")) == 0
}

// Each point of one of the chart's lines, as its x and y.
fn points_of(tab: BrowserTab, line: Str) -> List<List<F64>> {
  text = tab.attribute(css(line), "points") else panic("no line")
  text.split(' ').list().map(pair => pair.split(',').list().filter_map(part => part.to_float()))
}

// The coat in nanometers, as it would be read off the chart against the line at 10 µm.
fn charted_coat(tab: BrowserTab) -> List<F64> {
  (corners, goal) = (points_of(tab, "polygon.coat"), points_of(tab, "polyline.goal")[0][1])
  floor = corners[0][1]
  corners[1..corners.size - 1].map(corner => (floor - corner[1]) / (floor - goal) * 10_000)
}

test "the chart draws each sample in its turn, to the scale of the goal's line" {
  set_time_limit(2m)
  tab = open_without_gpu(frames_a_second: 60)
  tab.type("Voltage", "10")
  wait(10s)
  (early, late, charted) = (readings_after(570), readings_after(630), charted_coat(tab))
  expect charted.size == late.samples.size > 100

  // A tenth of a pixel is 18 nm.
  for k, nanometers in charted {
    expect F64(early.samples[k].nanometers - 18)
      <= nanometers
      <= F64(late.samples[k].nanometers + 18)
  }
}

test "the chart leaves out the key's sealed hole, which stays bare" {
  tab = open_without_gpu(frames_a_second: 60)
  tab.click("Key")
  wait(2s)
  charted = charted_coat(tab)
  expect 100 < charted.size < World(:key).outline.size and charted.all(nanometers => nanometers > 0)
}

// How far along the chart a line is highest, in percent.
fn peak_of(tab: BrowserTab, line: Str) -> F64 {
  top = points_of(tab, line).min_by(point => point[1]) else panic("no points")
  top[0] / 3.2
}

test "the chart peaks at the star's left tip, four fifths of the way round" {
  tab = open_without_gpu(frames_a_second: 60)
  wait(2s)
  expect 78 < peak_of(tab, "polygon.coat") < 84 and 78 < peak_of(tab, "polyline.arriving") < 84
}
