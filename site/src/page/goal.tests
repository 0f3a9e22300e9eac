import random
import shading { vec2 }
import test_tabs { BrowserTab, css, wait }
import ../rig/designs { Design }
import ../visitor {
  drag, open_without_gpu, point_to, reload, set_up_carefully, shown_best, start_over, strip,
  use_tool, verdict_of,
}

with test_tabs

const dot = vec2(72, 37)

// Begins in the middle of a ready-made pendant, and goes back and forth over all that it covers.
fn erase_pendant(tab: BrowserTab) {
  rows = List.filled_by(28, k => vec2(if k % 4 is 0 | 3 { 45 } else { 100 }, 10 + 4 * F32(k / 2)))
  use_tool(tab, "Erase", [dot].list() + rows)
  expect tab.texts(css(".loupes b")) == ["–", "–"]
}

test "on every pendant, the goal asks for 10 microns all over" {
  set_time_limit(2m)
  tab = open_without_gpu()
  tab.click("Supply")
  for design in Design.all {
    start_over(tab, design.label)
    expect tab.texts(css(".target h2")) == ["Get 10 µm all over 0%"]
  }
}

test "a dot that's plated in the star's place earns the star no best" {
  set_time_limit(4m)
  tab = open_without_gpu()
  erase_pendant(tab)
  use_tool(tab, "Draw", [dot])
  expect verdict_of(tab) == shown_best(tab)
  start_over(tab, "Star")
  expect shown_best(tab) is none
}

test "the star's best outlasts other work, and is back whenever the star is" {
  set_time_limit(15m)
  tab = open_without_gpu()
  set_up_carefully(tab)
  tab.click("Fast forward")
  first = verdict_of(tab)
  expect 37 <= first <= 39 and shown_best(tab) == first

  // With no coat, nothing that follows can earn the star a new verdict.
  tab.click("Supply")
  strip(tab)
  use_tool(tab, "Shield", [vec2(60, 24), vec2(85, 24)])
  use_tool(tab, "Move", [vec2(41, 16), vec2(20, 16)])
  use_tool(tab, "Wire", [dot])
  expect shown_best(tab) == first
  use_tool(tab, "Draw", [vec2(115, 37)])
  expect shown_best(tab) is none
  use_tool(tab, "Erase", [vec2(115, 37)])
  expect shown_best(tab) == first

  erase_pendant(tab)
  use_tool(tab, "Draw", [dot])
  strip(tab)
  expect shown_best(tab) is none
  tab.click("Supply")
  for_the_dot = verdict_of(tab)
  expect for_the_dot > 90 and shown_best(tab) == for_the_dot
  start_over(tab, "Star")
  expect shown_best(tab) == first
}

test "a dot's best goes when it's drawn on, and is back with the same dot" {
  set_time_limit(4m)
  tab = open_without_gpu()
  start_over(tab, "Blank")
  drag(tab, [dot])
  first = verdict_of(tab)
  expect shown_best(tab) == first
  drag(tab, [dot, vec2(90, 37)])
  expect shown_best(tab) is none

  start_over(tab, "Blank")
  drag(tab, [dot])
  expect shown_best(tab) == first
}

test "a best outlasts a reload, and comes back with its silver" {
  set_time_limit(4m)
  tab = open_without_gpu()
  start_over(tab, "Blank")
  drag(tab, [dot])
  strip(tab)
  first = verdict_of(tab)
  drag(tab, [vec2(115, 37)])
  reload(tab)
  expect tab.browser_messages() == [] and shown_best(tab) is none

  tab.click("Star")
  tab.click("Keep mine")
  tab.click("Supply")
  strip(tab)
  use_tool(tab, "Erase", [vec2(115, 37)])
  expect 50 <= first <= 54 and shown_best(tab) == first
}

test "the best follows the silver at each frame, and not just at each reading" {
  set_time_limit(4m)
  tab = open_without_gpu()
  start_over(tab, "Blank")
  drag(tab, [dot])
  first = verdict_of(tab)
  strip(tab)

  tab.set_frame_rate(60)
  wait(100ms)
  point_to(tab, vec2(115, 37))
  for (key, expected) in [("2", none), ("4", some(first))] {
    tab.press(key)
    tab.pointer_down()
    tab.pointer_up()
    wait(17ms)
    expect shown_best(tab) == expected
  }
}

// Two beads can come and go, each with its own wire. Nothing else changes the silver.
const beads = [vec2(60.5, 32.5), vec2(60.5, 44.5)]
type Beads = [Bool; 2]
type Step = change_to(Beads) | plate | shield | turn_bar | begin_with(Text)

// Each shape is plated twice, in a shuffled order and with other work in between.
fn shuffled_steps(edit rng: random.Rng) -> List<Step> {
  shapes: List<Beads> = [[true, false], [false, true], [true, true]]
  var rounds: List<List<Step>> = (shapes + shapes).map(shape => [:change_to(shape), :plate])
  rounds.extend([[:shield], [:turn_bar], [:begin_with("Blank")], [:begin_with("Heart")]])
  rng.shuffle(edit rounds)
  rounds.flat_map(round => round) + shapes.map(shape => Step.change_to(shape))
}

test "whatever is done, the best that's shown is the highest verdict on just that silver" {
  set_time_limit(15m)
  tab = open_without_gpu()
  start_over(tab, "Blank")
  tab.click("Supply")
  var rng = random.new(1), has_bead = [false, false], verdicts = List<(Beads, Int)>()
  for step in shuffled_steps(edit rng) {
    match step {
      :change_to(wanted) => for k, bead in beads {
        if has_bead[k] == wanted[k] { continue }
        use_tool(tab, if wanted[k] { "Draw" } else { "Erase" }, [bead])
        if wanted[k] and has_bead[1 - k] { use_tool(tab, "Wire", [bead]) }
        has_bead[k] = wanted[k]
      }
      :plate => {
        tab.type("Voltage", "{rng.between(12, 25)}")
        tab.click("Supply")
        verdicts.push((has_bead, verdict_of(tab)))
        tab.click("Supply")
        strip(tab)
      }
      :shield => use_tool(tab, "Shield", [vec2(110, 20), vec2(110, 40)])
      :turn_bar => use_tool(tab, "Move", [vec2(30.5, 58)])
      :begin_with(design) => {
        start_over(tab, design)
        expect shown_best(tab) is none
        erase_pendant(tab)
        has_bead = [false, false]
      }
    }

    earned = verdicts.filter(((silver, _)) => silver == has_bead).map(((_, evenness)) => evenness)
    expect shown_best(tab) == earned.max()
  }
}
