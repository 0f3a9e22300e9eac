import random
import shading { Vec2, vec2 }
import test_tabs { BrowserTab, becomes_true, css, open_tab, wait }
import ../visitor { drag }

with test_tabs

const dot = vec2(72, 37)

fn open_slowly() -> BrowserTab {
  tab = open_tab("/")
  tab.set_frame_rate(15)
  tab
}

fn shown_best(tab: BrowserTab) -> Int? {
  text = tab.texts(css("#best"))[0]
  if text == "The more even it is by then, the better." { return none }
  text.strip_prefix("Your best is ")?.cut('%').0.to_int() else panic("no best in {text}")
}

fn use_tool(tab: BrowserTab, tool: Str, path: [Vec2]) {
  tab.click(tool)
  drag(tab, path)
}

// Goes back and forth over all that a ready-made pendant covers.
fn erase_pendant(tab: BrowserTab) {
  use_tool(tab, "Erase", List.filled_by(28, k => {
    vec2(if k % 4 is 0 | 3 { 45 } else { 100 }, 10 + 4 * F32(k / 2))
  }))

  expect tab.texts(css(".loupes b")) == ["–", "–"]
}

fn start_over(tab: BrowserTab, design: Str) {
  tab.click(design)
  if tab.is_visible("Start over") { tab.click("Start over") }
  wait(210ms)
}

fn strip(tab: BrowserTab) {
  tab.click("Strip the coat and try again")
  wait(210ms)
}

// Plates until there's a verdict, and returns its evenness.
fn verdict_of(tab: BrowserTab) -> Int {
  expect becomes_true(3m, () => tab.texts(css(".target b")) == ["100%"])
  evenness = tab.texts(css("#evenness"))[0].cut('%').0.to_int() else panic("no evenness")
  expect tab.has_text(css("body"), "Covered all over, and {evenness}% even")
  evenness
}

test "a dot that's plated in the star's place earns the star no best" {
  set_time_limit(4m)
  tab = open_slowly()
  erase_pendant(tab)
  use_tool(tab, "Draw", [dot])
  expect verdict_of(tab) == shown_best(tab)
  start_over(tab, "Star")
  expect shown_best(tab) is none
}

// Two beads can come and go, each with its own wire. Nothing else changes the silver.
const beads = [vec2(60.5, 32.5), vec2(60.5, 44.5)]
type Step = toggle_bead(Int) | plate | shield | turn_bar | begin_with(Text)

test "whatever is done, the best that's shown is the highest verdict on just that silver" {
  set_time_limit(15m)
  tab = open_slowly()
  start_over(tab, "Blank")
  tab.click("Supply")
  var rng = random.new(each(1, 2)), has_bead = [false, false], verdicts = List<([Bool; 2], Int)>()
  var steps: List<Step> = [:shield, :turn_bar, :begin_with("Blank"), :begin_with("Heart")]
  for _ in 0..6 { steps.extend([:toggle_bead(0), :toggle_bead(1), :plate]) }
  rng.shuffle(edit steps)
  for step in steps {
    match step {
      :toggle_bead(k) => {
        use_tool(tab, if has_bead[k] { "Erase" } else { "Draw" }, [beads[k]])
        if not has_bead[k] and has_bead[1 - k] { use_tool(tab, "Wire", [beads[k]]) }
        has_bead[k] = not has_bead[k]
      }
      :plate => if has_bead.has(true) {
        tab.type("Voltage", "{rng.between(12, 25)}")
        tab.click("Supply")
        verdicts.push((has_bead, verdict_of(tab)))
        tab.click("Supply")
        strip(tab)
      }
      :shield => use_tool(tab, "Shield", [vec2(110, 20), vec2(110, 40)])
      :turn_bar => use_tool(tab, "Move", [vec2(30.5, 58)])
      :begin_with(design) => {
        start_over(tab, design)
        expect shown_best(tab) is none
        erase_pendant(tab)
        has_bead = [false, false]
      }
    }

    earned = verdicts.filter(((silver, _)) => silver == has_bead).map(((_, evenness)) => evenness)
    expect shown_best(tab) == earned.max()
  }
}
