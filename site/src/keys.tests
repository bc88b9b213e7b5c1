// The shortcuts, pressed and held, and the help that lists them.
import test_tabs { BrowserTab, css, open_tab, wait }
import ./viewer {
  choose_layout, count_undos, draw, is_on, kept_bench, layout_name, open_chamber, open_still,
  start_errand,
}

with test_tabs

test "the keys pick a ladder and move it" {
  set_time_limit(8m)
  tab = open_chamber()
  tab.press("n")
  for _ in 0..3 { tab.press("up") }
  wait(1s)
  draw(tab)
  expect viewer.shows_near(tab, 0, -2.8, viewer.is_glass)
  expect viewer.shows_near(tab, 46, 0.2, viewer.is_glass)
}

test "the keys choose tools, but can't pour during an errand" {
  tab = open_tab("/")
  tab.press("3")
  expect is_on(tab, "Pour glass")
  start_errand(tab, "The lift")
  tab.press("3")
  expect is_on(tab, "Carry")
}

test "a tool's key works straight after a layout is chosen" {
  tab = open_tab("/")
  choose_layout(tab, "Empty bench")
  tab.press("r")
  expect is_on(tab, "Reflector")
}

test "the help opens and closes" {
  tab = open_tab("/")
  tab.click("How it works")
  expect tab.has_text(css("dialog"), "32 to a cycle") and tab.is_visible("Next ladder")
  tab.click("Close")
  expect not tab.is_visible("Next ladder")
}

fn hold(tab: BrowserTab, key: Str, repeats: Int) {
  tab.key_down(key)
  for _ in 0..repeats { tab.key_repeat(key) }
  tab.key_up(key)
}

test "holding P starts the show once, and leaves the earlier changes to Undo" {
  set_time_limit(4m)
  tab = open_still()
  for label in ["Ring", "Bowls"] { choose_layout(tab, label) }
  tab.key_down("p")
  for _ in 0..110 {
    tab.key_repeat("p")
    expect is_on(tab, "Show")
  }

  tab.key_up("p")
  for label in ["Bowls", "Ring", "Two banks"] {
    tab.click("Undo")
    expect layout_name(tab) == label and not is_on(tab, "Show")
  }
}

test "holding W leaves Waves on, until it's pressed afresh" {
  tab = open_still()
  hold(tab, "w", 5)
  expect is_on(tab, "Waves")
  hold(tab, "w", 5)
  expect not is_on(tab, "Waves")
}

// Holds a key during an errand, and tells which buttons are then on and how many changes there
// were.
fn after_holding(key: Str, repeats: Int) -> (List<Text>, Int) {
  tab = open_tab("/", browser: "{repeats} repeats")
  start_errand(tab, "The lift")
  hold(tab, key, repeats)
  if tab.count(css("dialog")) > 0 { tab.click("Close") }
  (tab.texts(css("[aria-pressed=true]")), count_undos(tab))
}

test "no held shortcut flips a button or fills Undo any more than one press does" {
  set_time_limit(4m)
  key = each(commands.map(command => Text(command.keys)).filter(name => not name.has('+')))
  expect after_holding(key, 3) == after_holding(key, 0)
}

test "a held arrow key repeats as one change, and held Undo and Redo repeat too" {
  set_time_limit(4m)
  tab = open_still()
  hold(tab, "right", 9)
  kept = kept_bench(tab)
  expect kept.world.ladders[2].goal?.x == 56 and count_undos(tab) == 1

  for label in ["Ring", "Bowls", "Echo plate"] { choose_layout(tab, label) }
  tab.key_down("ctrl")
  hold(tab, "z", 2)
  expect layout_name(tab) == "Two banks"
  tab.key_down("shift")
  hold(tab, "z", 1)
  expect layout_name(tab) == "Bowls"
}
