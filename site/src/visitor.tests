// What a visitor to the page does and sees, for the tests that open it.
import json
import shading { Vec2, vec2 }
import test_tabs {
  BrowserTab, TestColor, becomes_true, css, in_row, open_blank_tab, open_tab, wait,
}
import ./page/bench { Bench }
import ./sealed { Sealed }

// Each frame is four steps of the world. Few of them are drawn, since this GPU is slow.
pub fn open_bath() -> BrowserTab {
  tab = open_blank_tab()
  tab.add_gpu()
  tab.resize(1100, 680)
  tab.set_frame_rate(15)
  tab.set_gpu_drawing(false)
  tab.visit("/")
  watch(tab, 100ms)
  tab
}

// The world runs all the same, and the panel reports on it. Few frames make a test quick, but with
// fewer than 20 a second, the bath falls a little behind the page's time.
pub fn open_without_gpu(frames_a_second: Int = 15, browser: Str = "tab") -> BrowserTab {
  tab = open_tab("/", browser: browser)
  tab.set_frame_rate(frames_a_second)
  tab
}

// Waits until what was just done has been carried out, and the panel has taken a reading of it. At
// 15 frames a second, the first takes one frame and the second up to two more.
pub fn wait_for_panel() { wait(210ms) }

// Lets time pass, and then draws a picture to look at.
pub fn watch(tab: BrowserTab, time: Duration) {
  wait(time)
  tab.set_gpu_drawing(true)
  wait(140ms)
  tab.set_gpu_drawing(false)
}

// Where a place in the tank is on the canvas. The scene is 128 by 91 cells, with the tank's corner
// at (4, 13), and is centered.
pub fn pixel_of(tab: BrowserTab, at: Vec2) -> (F64, F64) {
  box = tab.bounding_box(css("#tank"))
  scale = min(box.width / 128, box.height / 91)
  (box.width / 2 + (F64(at.x) - 60) * scale, box.height / 2 + (F64(at.y) - 32.5) * scale)
}

pub fn color_of(tab: BrowserTab, at: Vec2) -> TestColor {
  (x, y) = pixel_of(tab, at)
  tab.color_at(css("#tank"), x, y)
}

// A place in a loupe, which runs from -1 to 1 each way.
pub fn color_in_loupe(tab: BrowserTab, end: Str, at: Vec2) -> TestColor {
  loupe = css(".{end} canvas")
  radius = tab.bounding_box(loupe).width / 2
  tab.color_at(loupe, (1 + F64(at.x)) * radius, (1 + F64(at.y)) * radius)
}

pub fn is_blue(color: TestColor) -> Bool { color.b > 110 and Int(color.b) > Int(color.r) + 70 }

pub fn is_copper(color: TestColor) -> Bool {
  color.r > 90 and Int(color.r) > Int(color.b) * 3 / 2 and color.g > 40
}

pub fn is_silver(color: TestColor) -> Bool {
  color.r > 50 and (Int(color.b) - Int(color.r)).abs() < 35
}

// How many of the pixels down a line, from one place to another that's below it, pass a test.
pub fn count_down(tab: BrowserTab, top: Vec2, length: F32, test: fn(TestColor) -> Bool) -> Int {
  (x, from) = pixel_of(tab, top)
  (_, to) = pixel_of(tab, top + vec2(0, length))
  List
    .filled_by((to - from).to_int_clamped(0, 999), k => from + F64(k))
    .count(y => test(tab.color_at(css("#tank"), x, y)))
}

pub fn point_to(tab: BrowserTab, at: Vec2) {
  (x, y) = pixel_of(tab, at)
  tab.point_at(css("#tank"), x, y)
}

pub fn drag(tab: BrowserTab, path: [Vec2]) {
  for k, at in path {
    point_to(tab, at)
    if k == 0 { tab.pointer_down() }
  }

  tab.pointer_up()
  watch(tab, 70ms)
}

pub fn is_plastic(color: TestColor) -> Bool {
  color.g > 150 and color.g > color.r and color.r > color.b
}

pub fn is_white(color: TestColor) -> Bool { min(color.r, min(color.g, color.b)) > 245 }
pub fn is_mint(color: TestColor) -> Bool { color.g > 200 and color.r < 160 and color.g > color.b }
pub fn is_pink(color: TestColor) -> Bool { color.r > 210 and Int(color.b) > Int(color.g) + 30 }

// Reloads, and waits for the first frames.
pub fn reload(tab: BrowserTab) {
  tab.reload()
  wait_for_panel()
}

pub fn lit_pendant(tab: BrowserTab) -> Text {
  tab.texts(css("[aria-label=Pendant] [aria-pressed=true]")).join(" ")
}

pub fn shown_best(tab: BrowserTab) -> Int? {
  text = tab.texts(css("#best"))[0]
  if text == "The more even it is by then, the better." { return none }
  text.strip_prefix("Your best is ")?.cut('%').0.to_int() else panic("no best in {text}")
}

pub fn use_tool(tab: BrowserTab, tool: Str, path: [Vec2]) {
  tab.click(tool)
  drag(tab, path)
}

// Taps Draw and then Shield, on one of the bars as they're hung and above the tank.
pub fn tap_where_nothing_fits(tab: BrowserTab) {
  for tool in ["Draw", "Shield"] {
    for at in [vec2(10.5, 27), vec2(60, -8)] { use_tool(tab, tool, [at]) }
  }
}

pub fn start_over(tab: BrowserTab, design: Str) {
  tab.click(design)
  if tab.is_visible("Start over") { tab.click("Start over") }
  wait_for_panel()
}

pub fn strip(tab: BrowserTab) {
  tab.click("Strip the coat and try again")
  wait_for_panel()
}

pub fn undo(tab: BrowserTab) {
  tab.click("Undo")
  wait_for_panel()
}

pub fn is_covered(tab: BrowserTab) -> Bool { tab.texts(css(".target b")) == ["100%"] }

// Plates until there's a verdict, and returns its evenness.
pub fn verdict_of(tab: BrowserTab, within: Duration = 3m) -> Int {
  expect becomes_true(within, () => is_covered(tab))
  evenness = tab.texts(css("#evenness"))[0].cut('%').0.to_int() else panic("no evenness")
  expect tab.has_text(css("body"), "Covered all over, and {evenness}% even")
  evenness
}

// Hangs the bars all round, with 0.7 V and full air, and strips the coat.
pub fn set_up_carefully(tab: BrowserTab) {
  use_tool(tab, "Move", [vec2(25.5, 15), vec2(104, 16)])
  use_tool(tab, "Move", [vec2(10.5, 27), vec2(41, 16)])
  use_tool(tab, "Move", [vec2(30.5, 58), vec2(104, 56)])
  use_tool(tab, "Move", [vec2(15.5, 48), vec2(41, 56)])
  tab.type("Voltage", "7")
  tab.type("Air", "100")
  strip(tab)
}

// Opens a tab on one tap of Draw, just after a reload. It gets 50% if it's left alone.
pub fn lone_dot() -> BrowserTab {
  tab = open_without_gpu()
  start_over(tab, "Blank")
  drag(tab, [vec2(72, 37)])
  reload(tab)
  tab
}

pub fn write_down(tab: BrowserTab) {
  tab.click("Write it down")
  wait(140ms)
}

// Opens the notebook, reads one part of each entry from the top down, and closes it.
pub fn listed(tab: BrowserTab, part: Str) -> List<Text> {
  tab.click("Notebook")
  texts = tab.texts(css(".entry {part}"))
  tab.click("Close")
  texts
}

pub fn saved_in(tab: BrowserTab) -> Bench {
  text = tab.stored(:local, "tank") else panic("nothing is saved")
  json.decode<Sealed>(text).open<Bench>() else panic("it's damaged")
}

pub fn knobs_in(tab: BrowserTab) -> List<Text> { tab.texts(css(".knob .number")) }

// Opens the notebook if need be, and presses a button of the entry that shows this text.
pub fn press_for_entry(tab: BrowserTab, text: Str, button: Str) {
  if tab.count(css("dialog.notebook")) == 0 { tab.click("Notebook") }
  tab.click(in_row(text, button))
  wait_for_panel()
}
