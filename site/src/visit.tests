// What's kept between visits, and shared between tabs.
import shading
import test_tabs { BrowserTab, css, open_tab, role, wait }
import ./viewer {
  choose_layout, drag, is_on, kept_bench, kept_text, layout_name, open_chamber, press_at, reload,
  start_errand, tally,
}

with test_tabs

const unkept_bench = "The browser wouldn't keep this bench for your next visit."

fn troubles(tab: BrowserTab) -> List<Text> { tab.texts(css("[role=alert] p")) }

fn deliver_first(tab: BrowserTab) {
  start_errand(tab, "First delivery")
  drag(tab, (-30, -2), (30, -12), 20, time: 2s)
  wait(1500ms)
  expect tab.is_visible("Delivered!")
}

test "a visit opens on the latest change, with its ticks, and not on what the show did next" {
  set_time_limit(8m)
  tab = open_chamber()
  deliver_first(tab)
  choose_layout(tab, "Bowls")
  tab.click("Pour wood")
  press_at(tab, 0, 6)
  reload(tab)
  expect layout_name(tab) == "Bowls" and tally(tab).ends_with("= 43 poured")
  expect not is_on(tab, "Show") and tab.is_disabled("Undo")
  expect viewer.ticks(tab) == ["First delivery"]

  tab.click("Show")
  wait(11s)
  expect not tally(tab).ends_with("= 43 poured")
  reload(tab)
  expect tally(tab).ends_with("= 43 poured") and not is_on(tab, "Show")
}

test "watching the show, stopping it, choosing tools and pressing on nothing keep nothing" {
  set_time_limit(8m)
  tab = viewer.open_show()
  wait(1s)
  for key in ["p", "n", "w", "x"] { tab.press(key) }
  press_at(tab, -75, 25)
  reload(tab)
  expect is_on(tab, "Show") and troubles(tab).is_empty()
  expect tab.stored_keys(:local).is_empty() and tab.stored_keys(:unsent).is_empty()
}

test "Undo and Redo bring back and keep a moving bench exactly, however often" {
  set_time_limit(8m)
  tab = open_chamber()
  drag(tab, (46, 0), (70, 20), 2, time: 200ms)
  flicked = kept_text(tab)
  tab.click("Remove")
  drag(tab, (-80, -44), (80, -44), 50)
  swept = kept_text(tab)
  expect kept_bench(tab).world.rig.speakers.size == 28
  for _ in 0..2 {
    tab.click("Undo")
    expect kept_text(tab) == flicked
    wait(300ms)
    tab.click("Redo")
    expect kept_text(tab) == swept
  }
}

test "a run of arrow keys is kept to its last key, and one Undo takes back all of it" {
  tab = open_tab("/")
  for _ in 0..10 { tab.press("up") }
  expect kept_bench(tab).world.ladders[2].goal == shading.vec2(46, -10)
  tab.click("Undo")
  expect kept_bench(tab).world.ladders[2].goal is none
}

test "a click on a ladder that the keys sent against an echo costs no other, even after a reload" {
  set_time_limit(8m)
  tab = open_chamber()
  choose_layout(tab, "Echo plate")
  press_at(tab, -24, 11)
  for _ in 0..20 {
    tab.press("up")
    wait(35ms)
  }

  tab.click("Trap")
  press_at(tab, -33, -13)
  tab.click("Pour glass")
  drag(tab, (-33, -13), (-33, -13), 1, time: 275ms)
  reload(tab)
  press_at(tab, -24, 11)
  expect kept_bench(tab).world.ladders.size == 3
  wait(4s)
  expect tally(tab) == "62 floating + 0 fallen = 62 poured"
}

test "an errand is still under way on the next visit, unless it was left" {
  tab = open_tab("/")
  start_errand(tab, "The lift")
  tab.reload()
  expect tab.is_visible("0 of 4 in the hoop.") and tab.is_disabled("Pour wood")
  tab.click("Free play")
  tab.reload()
  expect layout_name(tab) == "Echo plate" and tab.is_enabled("Pour wood")
}

test "a change in one tab leaves another's chamber, and is what the next visit opens on" {
  (first, second) = (open_tab("/"), open_tab("/"))
  choose_layout(first, "Ring")
  wait(1s)
  expect layout_name(second) == "Two banks" and tally(second).ends_with("= 126 poured")
  first.close()
  second.close()
  expect layout_name(open_tab("/")) == "Ring"
}

test "tabs share their ticks" {
  set_time_limit(8m)
  (playing, watching) = (open_chamber(), open_tab("/"))
  playing.store(:unsent, "tick/wall", "done")
  deliver_first(playing)
  for tab in [playing, watching] {
    expect viewer.ticks(tab) == ["First delivery", "Over the wall"]
  }
}

test "a visit whose bench is damaged says so, opens with the show, and overwrites nothing" {
  tab = open_tab("/")
  choose_layout(tab, "Ring")
  text = viewer.damaged(kept_text(tab), viewer.Damage.all[each(0..5)])
  tab.store(:local, "bench", text)
  tab.reload()
  expect troubles(tab) == ["That bench couldn't be read."]
  expect is_on(tab, "Show") and layout_name(tab) == "Two banks" and kept_text(tab) == text
  choose_layout(tab, "Bowls")
  expect troubles(tab).is_empty() and kept_bench(tab).layout == :bowls
}

test "with the storage full, the page says so, Undo still works, and the kept bench is unharmed" {
  tab = open_tab("/")
  choose_layout(tab, "Ring")
  before = kept_text(tab)
  tab.set_storage_full(true)
  choose_layout(tab, "Two banks")
  choose_layout(tab, "Bowls")
  tab.click("Undo")
  expect layout_name(tab) == "Two banks" and troubles(tab) == [unkept_bench]
  expect kept_text(tab) == before
  tab.set_storage_full(false)
  tab.click("Redo")
  expect troubles(tab).is_empty() and kept_bench(tab).layout == :bowls
}

test "a tick that the browser won't keep still shows, and is kept once there's room" {
  set_time_limit(8m)
  tab = open_chamber()
  before = tab.bounding_box(css("canvas"))
  tab.set_storage_full(true)
  deliver_first(tab)
  expect troubles(tab) == [unkept_bench, "The browser wouldn't keep an errand's tick."]
  expect viewer.ticks(tab) == ["First delivery"] and tab.bounding_box(css("canvas")) == before
  tab.set_storage_full(false)
  tab.click("Undo")
  expect troubles(tab).is_empty() and tab.stored_keys(:unsent) == ["tick/first"]
}
