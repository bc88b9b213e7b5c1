// What counts as one change, and what Undo and Redo bring back.
import test_tabs { BrowserTab, css, open_tab, wait }
import ./viewer {
  choose_layout, count_undos, drag, is_on, kept_bench, layout_name, open_chamber, open_still,
  point_at, press_at, start_errand, tally,
}

with test_tabs

const all_afloat = "126 floating + 0 fallen = 126 poured"

test "one Undo takes back a sweep that dropped every bead, and Redo drops them again" {
  set_time_limit(8m)
  tab = open_chamber()
  expect tab.is_disabled("Undo") and tab.is_disabled("Redo")
  tab.click("Remove")
  drag(tab, (-80, -44), (80, -44), 50)
  wait(5s)
  expect tally(tab) == "0 floating + 126 fallen = 126 poured"
  tab.click("Undo")
  expect tally(tab) == all_afloat and tab.is_disabled("Undo") and is_on(tab, "Remove")
  wait(5s)
  expect tally(tab) == all_afloat
  tab.click("Redo")
  expect tally(tab) == "0 floating + 126 fallen = 126 poured" and tab.is_disabled("Redo")
}

test "a press on nothing leaves Redo, ten arrow keys are one change, and Undo goes back 50" {
  set_time_limit(8m)
  tab = open_still()
  tab.click("Remove")
  press_at(tab, -46, 0)
  tab.click("Undo")
  tab.click("Carry")
  press_at(tab, -75, 25)
  expect tab.is_enabled("Redo") and tab.is_disabled("Undo")
  for _ in 0..10 { tab.press("up") }
  expect tab.is_disabled("Redo") and count_undos(tab) == 1

  tab.click("Pour foam")
  for _ in 0..51 { press_at(tab, -75, 25) }
  expect tally(tab) == "177 floating + 0 fallen = 177 poured"
  expect count_undos(tab) == 50 and tally(tab) == "127 floating + 0 fallen = 127 poured"
}

test "Undo puts an errand back under way, and leaves its tick" {
  set_time_limit(8m)
  tab = open_chamber()
  start_errand(tab, "A steady hand")
  drag(tab, (52, 6), (-60, -10), 10, time: 500ms)
  wait(2s)
  expect tab.is_visible("Too much of the glass has fallen.")
  tab.click("Undo")
  expect tally(tab) == "42 floating + 0 fallen = 42 poured"
    and tab.is_visible("0 of 4 in the hoop.")
  drag(tab, (52, 6), (-60, -10), 80, time: 8s)
  wait(2s)
  expect tab.is_visible("Delivered!")
  tab.click("Undo")
  expect tab.is_visible("0 of 4 in the hoop.") and viewer.ticks(tab) == ["A steady hand"]

  tab.click("Free play")
  tab.click("Pour wood")
  tab.click("Undo")
  expect tab.is_visible("0 of 4 in the hoop.") and tab.is_disabled("Pour wood")
  expect is_on(tab, "Carry")
  tab.click("Undo")
  expect layout_name(tab) == "Two banks" and tally(tab) == all_afloat
  expect tab.is_enabled("Pour wood") and tab.is_disabled("Undo")
}

test "Show ends an errand and keeps its chamber, and Undo brings the errand back" {
  tab = open_still()
  start_errand(tab, "The lift")
  tab.click("Show")
  expect is_on(tab, "Show") and not tab.is_visible("Free play") and tab.is_enabled("Pour wood")
  expect layout_name(tab) == "Echo plate" and tally(tab).ends_with("= 28 poured")
  tab.click("Undo")
  expect not is_on(tab, "Show") and tab.is_visible("0 of 4 in the hoop.")
  expect tab.is_disabled("Pour wood")
}

test "a run of arrow keys outlasts a pause, and is ended by anything else" {
  tab = open_still()
  (key, undos) = each(("left", 1), ("n", 2), ("c", 2), ("1", 2), ("w", 2), ("?", 2), ("p", 3))
  tab.press("up")
  wait(1m)
  tab.press(key)
  if key == "?" { tab.click("Close") }
  tab.press("down")
  expect count_undos(tab) == undos
}

test "a run of arrow keys is ended by the shelf or a button, but not by a Redo that's ignored" {
  tab = open_still()
  (button, undos) = each(("", 1), ("Shelf", 2), ("Trap", 2), ("Waves", 2), ("How it works", 2))
  tab.press("up")
  if button == "" { tab.press("ctrl+shift+z") } else { tab.click(button) }
  if tab.count(css("dialog")) > 0 { tab.click("Close") }
  tab.press("down")
  expect count_undos(tab) == undos
}

test "an arrow key after an Undo or a Redo begins a new change" {
  tab = open_still()
  for key in ["up", "ctrl+z", "up", "ctrl+z", "ctrl+shift+z", "up"] { tab.press(key) }
  expect count_undos(tab) == 2
}

test "each choice is one change, but stopping the show and picking a ladder are none" {
  tab = open_tab("/")
  choose_layout(tab, "Ring")
  expect is_on(tab, "Show")
  for key in ["p", "n", "w"] { tab.press(key) }
  start_errand(tab, "The lift")
  for label in ["Try again", "Free play", "Show", "Show"] { tab.click(label) }
  expect count_undos(tab) == 5 and layout_name(tab) == "Two banks" and is_on(tab, "Waves")
}

test "an arrow key with no ladder to move isn't a change" {
  set_time_limit(4m)
  tab = open_still()
  tab.click("Remove")
  for x in [-46.0, 0.0, 46.0] { press_at(tab, x, -19) }
  tab.press("up")
  expect count_undos(tab) == 3
}

test "the keys undo and redo, which stops the show and leaves the jar in the hand" {
  tab = open_tab("/")
  modifier = each("ctrl", "meta")
  choose_layout(tab, "Ring")
  tab.press("{modifier}+z")
  expect layout_name(tab) == "Two banks" and not is_on(tab, "Show")
  tab.click("Pour glass")
  tab.press("{modifier}+shift+z")
  expect layout_name(tab) == "Ring" and is_on(tab, "Pour glass")
}

test "a refused press isn't a change, and Undo clears its words" {
  set_time_limit(4m)
  tab = open_still()
  tab.click("Trap")
  for (x, y) in [(-23.0, -20.0), (23.0, 20.0), (70.0, -30.0)] { press_at(tab, x, y) }
  expect tab.has_text(css(".hint"), "All five ladders")
  tab.click("Undo")
  expect not tab.has_text(css(".hint"), "All five ladders") and count_undos(tab) == 1
}

test "Undo and Redo are ignored while a pointer is down, by key or by another finger" {
  set_time_limit(4m)
  tab = viewer.open_on_tablet()
  for label in ["Ring", "Bowls"] { choose_layout(tab, label) }
  tab.tap("Undo")
  point_at(tab, -75, 25)
  tab.pointer_down()
  for (key, button) in [("ctrl+z", "Undo"), ("ctrl+shift+z", "Redo")] {
    tab.press(key)
    tab.tap(button)
    expect layout_name(tab) == "Ring"
  }

  tab.pointer_up()
  tab.tap("Redo")
  expect layout_name(tab) == "Bowls"
}

test "a key that starts the show in the middle of a press comes after that press" {
  set_time_limit(4m)
  tab = open_still()
  tab.click("Pour foam")
  point_at(tab, -75, 25)
  tab.pointer_down()
  tab.press("p")
  tab.pointer_up()
  tab.click("Undo")
  expect tally(tab) == "127 floating + 0 fallen = 127 poured"
  expect count_undos(tab) == 1 and tally(tab) == all_afloat
}

test "Free play in the middle of a drag is a change of its own, and the drag's end is still kept" {
  set_time_limit(4m)
  tab = open_still()
  start_errand(tab, "A steady hand")
  point_at(tab, 52, 6)
  tab.pointer_down()
  tab.press_in("Free play", "enter")
  point_at(tab, 62, 6)
  tab.pointer_up()
  kept = kept_bench(tab)
  expect kept.attempt is none and kept.world.ladders[0].goal?.x.round() == 62
  expect count_undos(tab) == 3
}
