import json
import shading { vec2 }
import test_tabs { BrowserTab, css, wait }
import ../notebook/entry { Facts }
import ../rig/designs { Design }
import ../sealed { Sealed }
import ../visitor {
  drag, listed, lit_pendant, open_without_gpu, press_for_entry, reload, shown_best, start_over,
  strip, verdict_of, wait_for_panel, write_down,
}

with test_tabs

// What's saved for an entry of a pendant that's just been hung.
fn saved_entry(design: Design, stamp: Int) -> Text {
  json.encode(Entry.of(World(design), none, stamp) else panic("no entry"))
}

fn with_a_bit_flipped(text: Str) -> Text {
  var sealed = json.decode<Sealed>(text)
  sealed.contents[sealed.contents.size / 2] ^= 1
  json.encode(sealed)
}

test "a damaged entry is reported and left alone, and the others can be set up" {
  set_time_limit(4m)
  tab = open_without_gpu()
  whole = saved_entry(:heart, 2)
  damaged = each(whole.first_bytes(900).text(), with_a_bit_flipped(whole))
  for (id, text) in [("a", saved_entry(:key, 1)), ("b", whole), ("c", saved_entry(:moon, 3))] {
    tab.store_file("notebook/{id}", text.bytes)
  }

  reload(tab)
  expect listed(tab, ".pendant") == ["Moon", "Heart", "Key"]
  expect not tab.has_text(css("body"), "couldn't be read")

  tab.store_file("notebook/b", damaged.bytes)
  reload(tab)
  expect tab.has_text(css(".toasts"), "1 entry in the notebook couldn't be read.")
  for design in ["Moon", "Key"] {
    press_for_entry(tab, design, "Set up")
    expect lit_pendant(tab) == design
  }

  write_down(tab)
  expect listed(tab, ".pendant") == ["Key", "Moon", "Key"]
  expect tab.stored_file("notebook/b")?.text() == damaged
}

test "a verdict that can't be saved is still an entry, and the browser asks before a reload" {
  set_time_limit(4m)
  tab = open_without_gpu()
  start_over(tab, "Blank")
  drag(tab, [vec2(72, 37)])
  tab.set_storage_full(true)
  expect not tab.has_text(css("body"), "couldn't save")
  evenness = verdict_of(tab)
  wait_for_panel()
  expect tab.has_text(css("body"), "couldn't save")

  start_over(tab, "Star")
  press_for_entry(tab, "Blank", "Set up")
  expect lit_pendant(tab) == "Blank" and shown_best(tab) == evenness
  tab.reload()
  expect tab.browser_messages() == ["Leave site?"]
}

test "entries that couldn't be saved go with the next one that can" {
  set_time_limit(2m)
  tab = open_without_gpu()
  wait(140ms)
  tab.set_storage_full(true)
  write_down(tab)
  expect tab.has_text(css("body"), "couldn't save")
  tab.set_storage_full(false)
  write_down(tab)
  expect not tab.has_text(css("body"), "couldn't save")
  reload(tab)
  expect listed(tab, ".pendant") == ["Star", "Star"] and tab.browser_messages() == []
}

// Plates a dot in a browser of its own, and returns all that its entry says. A strip leaves the
// solution moving, and a dot feels that, so the two tries are the same until the supply goes on.
fn entry_for_a_dot(browser: Str, is_fast: Bool) -> List<Text> {
  tab = open_without_gpu(browser: browser)
  tab.click("Supply")
  start_over(tab, "Blank")
  drag(tab, [vec2(72, 37)])
  strip(tab)
  if is_fast { tab.click("Fast forward") }
  tab.click("Supply")
  _ = verdict_of(tab)
  wait(1s)
  facts = listed(tab, ".facts")
  tab.close()
  facts
}

test "fast forward changes none of an entry's figures, and plating on writes no more" {
  set_time_limit(4m)
  slow = entry_for_a_dot("slow", is_fast: false)
  expect slow.size == 1 and entry_for_a_dot("fast", is_fast: true) == slow
}

test "of 200 entries only a few are drawn, and the keyboard can reach any of them" {
  set_time_limit(10m)
  tab = open_without_gpu()
  tab.resize(390, 800)
  facts = Entry.of(World(:star), none, 0)?.facts else panic("no entry")
  for k in 0..200 {
    entry = Entry(Facts { ..facts, stamp: k, milligrams: k, outcome: :verdict(k % 50) })
    tab.store_file("notebook/{k}", json.encode(entry).bytes)
  }

  reload(tab)
  expect shown_best(tab) == 49
  tab.click("Notebook")
  wait(300ms)
  expect 4 < tab.count(css(".entry")) < 30

  // The switch comes first, and then each entry has two buttons.
  for _ in 0..1 + 2 * 151 { tab.press("tab") }
  expect tab.texts(css(".entry:focus-within .facts"))
    == ["Star Best 49% even: journeyman work 0.00 µm to 0.00 µm 0:00 · 49 mg · 2.0 V · 0% air"]
}
