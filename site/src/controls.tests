// Undo and Redo. A tab with no GPU keeps still, which makes its test quick.
import test_tabs { BrowserTab, css, open_tab, wait }
import ./keys
import ./viewer {
  choose_layout, drag, is_on, kept_bench, layout_name, open_chamber, open_still, point_at, press_at,
  start_errand, tally,
}

with test_tabs

const all_afloat = "126 floating + 0 fallen = 126 poured"

// Goes back as far as Undo will.
fn count_undos(tab: BrowserTab) -> Int {
  var count = 0
  while tab.is_enabled("Undo") {
    tab.click("Undo")
    count += 1
  }

  count
}

test "one Undo takes back a sweep that dropped every bead, and Redo drops them again" {
  set_time_limit(8m)
  tab = open_chamber()
  expect tab.is_disabled("Undo") and tab.is_disabled("Redo")
  tab.click("Remove")
  drag(tab, (-80, -44), (80, -44), 50)
  wait(5s)
  expect tally(tab) == "0 floating + 126 fallen = 126 poured"
  tab.click("Undo")
  expect tally(tab) == all_afloat and tab.is_disabled("Undo") and is_on(tab, "Remove")
  wait(5s)
  expect tally(tab) == all_afloat
  tab.click("Redo")
  expect tally(tab) == "0 floating + 126 fallen = 126 poured" and tab.is_disabled("Redo")
}

test "a press on nothing leaves Redo, ten arrow keys are one change, and Undo goes back 50" {
  set_time_limit(8m)
  tab = open_still()
  tab.click("Remove")
  press_at(tab, -46, 0)
  tab.click("Undo")
  tab.click("Carry")
  press_at(tab, -75, 25)
  expect tab.is_enabled("Redo") and tab.is_disabled("Undo")
  for _ in 0..10 { tab.press("up") }
  expect tab.is_disabled("Redo") and count_undos(tab) == 1

  tab.click("Pour foam")
  for _ in 0..51 { press_at(tab, -75, 25) }
  expect tally(tab) == "177 floating + 0 fallen = 177 poured"
  expect count_undos(tab) == 50 and tally(tab) == "127 floating + 0 fallen = 127 poured"
}

test "Undo puts an errand back under way, and leaves its tick" {
  set_time_limit(8m)
  tab = open_chamber()
  start_errand(tab, "A steady hand")
  drag(tab, (52, 6), (-60, -10), 10, time: 500ms)
  wait(2s)
  expect tab.is_visible("Too much of the glass has fallen.")
  tab.click("Undo")
  expect tally(tab) == "42 floating + 0 fallen = 42 poured"
    and tab.is_visible("0 of 4 in the hoop.")
  drag(tab, (52, 6), (-60, -10), 80, time: 8s)
  wait(2s)
  expect tab.is_visible("Delivered!")
  tab.click("Undo")
  expect tab.is_visible("0 of 4 in the hoop.") and viewer.ticks(tab) == ["A steady hand"]

  tab.click("Free play")
  tab.click("Pour wood")
  tab.click("Undo")
  expect tab.is_visible("0 of 4 in the hoop.") and tab.is_disabled("Pour wood")
  expect is_on(tab, "Carry")
  tab.click("Undo")
  expect layout_name(tab) == "Two banks" and tally(tab) == all_afloat
  expect tab.is_enabled("Pour wood") and tab.is_disabled("Undo")
}

test "Show ends an errand and keeps its chamber, and Undo brings the errand back" {
  tab = open_still()
  start_errand(tab, "The lift")
  tab.click("Show")
  expect is_on(tab, "Show") and not tab.is_visible("Free play") and tab.is_enabled("Pour wood")
  expect layout_name(tab) == "Echo plate" and tally(tab).ends_with("= 28 poured")
  tab.click("Undo")
  expect not is_on(tab, "Show") and tab.is_visible("0 of 4 in the hoop.")
  expect tab.is_disabled("Pour wood")
}

test "a run of arrow keys outlasts a pause, and is ended by anything else" {
  tab = open_still()
  (key, changes) = each(("left", 1), ("n", 2), ("c", 2), ("1", 2), ("w", 2), ("?", 2), ("p", 3))
  tab.press("up")
  wait(1m)
  tab.press(key)
  if key == "?" { tab.click("Close") }
  tab.press("down")
  expect count_undos(tab) == changes
}

test "a run of arrow keys is ended by the shelf or a button, but not by a Redo that's ignored" {
  tab = open_still()
  (button, changes) = each(("", 1), ("Shelf", 2), ("Trap", 2), ("Waves", 2), ("How it works", 2))
  tab.press("up")
  if button == "" { tab.press("ctrl+shift+z") } else { tab.click(button) }
  if tab.count(css("dialog")) > 0 { tab.click("Close") }
  tab.press("down")
  expect count_undos(tab) == changes
}

test "an arrow key after an Undo or a Redo begins a new change" {
  tab = open_still()
  for key in ["up", "ctrl+z", "up", "ctrl+z", "ctrl+shift+z", "up"] { tab.press(key) }
  expect count_undos(tab) == 2
}

test "each choice is one change, but stopping the show and picking a ladder are none" {
  tab = open_tab("/")
  choose_layout(tab, "Ring")
  expect is_on(tab, "Show")
  for key in ["p", "n", "w"] { tab.press(key) }
  start_errand(tab, "The lift")
  for label in ["Try again", "Free play", "Show", "Show"] { tab.click(label) }
  expect count_undos(tab) == 5 and layout_name(tab) == "Two banks" and is_on(tab, "Waves")
}

fn hold(tab: BrowserTab, key: Str, repeats: Int) {
  tab.key_down(key)
  for _ in 0..repeats { tab.key_repeat(key) }
  tab.key_up(key)
}

test "holding P starts the show once, and leaves the earlier changes to Undo" {
  set_time_limit(4m)
  tab = open_still()
  for label in ["Ring", "Bowls"] { choose_layout(tab, label) }
  tab.key_down("p")
  for _ in 0..110 {
    tab.key_repeat("p")
    expect is_on(tab, "Show")
  }

  tab.key_up("p")
  for label in ["Bowls", "Ring", "Two banks"] {
    tab.click("Undo")
    expect layout_name(tab) == label and not is_on(tab, "Show")
  }
}

test "holding W leaves Waves on, until it's pressed afresh" {
  tab = open_still()
  hold(tab, "w", 5)
  expect is_on(tab, "Waves")
  hold(tab, "w", 5)
  expect not is_on(tab, "Waves")
}

// Holds a key during an errand, and tells which buttons are then on and how many changes there
// were.
fn after_holding(key: Str, repeats: Int) -> (List<Text>, Int) {
  tab = open_tab("/", browser: "{repeats} repeats")
  start_errand(tab, "The lift")
  hold(tab, key, repeats)
  if tab.count(css("dialog")) > 0 { tab.click("Close") }
  (tab.texts(css("[aria-pressed=true]")), count_undos(tab))
}

test "no held shortcut flips a button or fills Undo any more than one press does" {
  set_time_limit(4m)
  key = each(keys.commands.map(command => Text(command.keys)).filter(name => not name.has('+')))
  expect after_holding(key, 3) == after_holding(key, 0)
}

test "a held arrow key repeats as one change, and held Undo and Redo repeat too" {
  set_time_limit(4m)
  tab = open_still()
  hold(tab, "right", 9)
  kept = kept_bench(tab)
  expect kept.world.ladders[2].goal?.x == 56 and count_undos(tab) == 1

  for label in ["Ring", "Bowls", "Echo plate"] { choose_layout(tab, label) }
  tab.key_down("ctrl")
  hold(tab, "z", 2)
  expect layout_name(tab) == "Two banks"
  tab.key_down("shift")
  hold(tab, "z", 1)
  expect layout_name(tab) == "Bowls"
}

test "an arrow key with no ladder to move isn't a change" {
  set_time_limit(4m)
  tab = open_still()
  tab.click("Remove")
  for x in [-46.0, 0.0, 46.0] { press_at(tab, x, -19) }
  tab.press("up")
  expect count_undos(tab) == 3
}

test "the keys undo and redo, which stops the show and leaves the jar in the hand" {
  tab = open_tab("/")
  modifier = each("ctrl", "meta")
  choose_layout(tab, "Ring")
  tab.press("{modifier}+z")
  expect layout_name(tab) == "Two banks" and not is_on(tab, "Show")
  tab.click("Pour glass")
  tab.press("{modifier}+shift+z")
  expect layout_name(tab) == "Ring" and is_on(tab, "Pour glass")
}

test "a refused press isn't a change, and Undo clears its words" {
  set_time_limit(4m)
  tab = open_still()
  tab.click("Trap")
  for (x, y) in [(-23.0, -20.0), (23.0, 20.0), (70.0, -30.0)] { press_at(tab, x, y) }
  expect tab.has_text(css(".hint"), "All five ladders")
  tab.click("Undo")
  expect not tab.has_text(css(".hint"), "All five ladders") and count_undos(tab) == 1
}

test "Undo and Redo are ignored while a pointer is down, by key or by another finger" {
  set_time_limit(4m)
  tab = viewer.open_on_tablet()
  for label in ["Ring", "Bowls"] { choose_layout(tab, label) }
  tab.tap("Undo")
  point_at(tab, -75, 25)
  tab.pointer_down()
  for (key, button) in [("ctrl+z", "Undo"), ("ctrl+shift+z", "Redo")] {
    tab.press(key)
    tab.tap(button)
    expect layout_name(tab) == "Ring"
  }

  tab.pointer_up()
  tab.tap("Redo")
  expect layout_name(tab) == "Bowls"
}

test "a key that starts the show in the middle of a press comes after that press" {
  set_time_limit(4m)
  tab = open_still()
  tab.click("Pour foam")
  point_at(tab, -75, 25)
  tab.pointer_down()
  tab.press("p")
  tab.pointer_up()
  tab.click("Undo")
  expect tally(tab) == "127 floating + 0 fallen = 127 poured"
  expect count_undos(tab) == 1 and tally(tab) == all_afloat
}

test "the keys still work when the focused Undo runs out" {
  tab = open_still()
  tab.press("up")
  tab.press_in("Undo", "enter")
  expect tab.is_focused(css("main"))
}

test "Undo stays under the pointer as it goes back through the layouts" {
  set_time_limit(4m)
  tab = open_still()
  tab.resize(each(320, 600, 960, 1280), 720)
  before = tab.bounding_box("Undo")
  for layout in Layout.all {
    choose_layout(tab, layout.label)
    expect tab.bounding_box("Undo") == before
  }
}

test "the arrow keys that pick from a menu aren't a change of their own" {
  tab = open_still()
  tab.click(each("Layout", "Errands"))
  for key in ["down", "down", "up", "enter"] { tab.press(key) }
  expect count_undos(tab) == 1
}

test "Free play in the middle of a drag is a change of its own, and the drag's end is still kept" {
  set_time_limit(4m)
  tab = open_still()
  start_errand(tab, "A steady hand")
  point_at(tab, 52, 6)
  tab.pointer_down()
  tab.press_in("Free play", "enter")
  point_at(tab, 62, 6)
  tab.pointer_up()
  kept = kept_bench(tab)
  expect kept.attempt is none and kept.world.ladders[0].goal?.x.round() == 62
  expect count_undos(tab) == 3
}
