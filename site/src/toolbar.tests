// The line under the tools, as a sixth ladder is refused.
import test_tabs { BrowserTab, css, open_tab, role, wait }
import ./errands { Errand }
import ./viewer {
  choose_layout, draw, is_foam, is_on, point_at, press_at, shows_near, start_errand, tally,
}

with test_tabs

const refusal = "All five ladders are in use. Remove one first."

fn pour(tab: BrowserTab, x: F64, y: F64, count: Int) {
  tab.click("Pour foam")
  for _ in 0..count {
    press_at(tab, x, y)
    wait(50ms)
  }
}

// Adds two ladders to those of Two banks, and leaves Trap in the hand.
fn add_two_ladders(tab: BrowserTab) {
  tab.click("Trap")
  press_at(tab, -23, -20)
  press_at(tab, 23, 20)
}

fn open_full_bench() -> BrowserTab {
  tab = viewer.open_chamber()
  add_two_ladders(tab)
  pour(tab, -23, -20, 6)
  pour(tab, 23, 20, 6)
  wait(1s)
  tab
}

// With no GPU nothing moves, which makes these tests quick.
fn open_refused() -> BrowserTab {
  tab = open_tab("/")
  add_two_ladders(tab)
  press_at(tab, 70, -30)
  expect is_refusing(tab)
  tab
}

// Starts an errand, and adds four ladders to its one.
fn fill_errand(tab: BrowserTab, errand: Errand) {
  start_errand(tab, errand.title)
  tab.click("Trap")
  for (x, y) in [(-70.0, -30.0), (0.0, 30.0), (70.0, 30.0), (70.0, -30.0)] { press_at(tab, x, y) }
}

// What's seen and what's heard have to agree.
fn is_refusing(tab: BrowserTab) -> Bool {
  is_shown = tab.has_text(css(".hint"), refusal)
  expect tab.texts(role(:status)).has(refusal) == is_shown
  is_shown
}

test "a sixth ladder is refused in words, and the beads stay up" {
  set_time_limit(8m)
  tab = open_full_bench()
  tab.click("Trap")
  before = tally(tab)
  point_at(tab, 70, -30)
  tab.pointer_down()
  expect is_refusing(tab)
  point_at(tab, 60, 0)
  tab.pointer_up()
  wait(5s)
  expect tab.texts(css(".hint")) == [refusal] and tally(tab) == before
  draw(tab)
  expect shows_near(tab, -23, -19.9, is_foam) and shows_near(tab, 23, 20.1, is_foam)
}

test "Carry is refused a stray bead in the same words, but still takes a row" {
  set_time_limit(8m)
  tab = open_tab("/")
  add_two_ladders(tab)
  pour(tab, -62, -14, 1)
  tab.click("Carry")
  press_at(tab, -62, -14)
  expect tab.texts(css(".hint")) == [refusal]
  press_at(tab, -23, -20)
  expect not is_refusing(tab)
}

test "a refused press stops the show, as any press does" {
  tab = open_tab("/")
  add_two_ladders(tab)
  pour(tab, -62, -14, 1)
  tab.click("Show")
  expect is_on(tab, "Show")
  press_at(tab, -62, -14)
  expect is_refusing(tab) and not is_on(tab, "Show")
}

test "once a ladder is removed, there's room for another" {
  tab = open_refused()
  tab.click("Remove")
  expect tab.texts(css(".hint")) == ["Press a ladder or a reflector, or sweep over speakers."]
  press_at(tab, 23, 20)
  tab.click("Trap")
  press_at(tab, 70, -30)
  expect not is_refusing(tab)

  // There are five again, and one of them is at (70, -30).
  press_at(tab, 23, 20)
  expect is_refusing(tab)
  press_at(tab, 70, -30)
  expect not is_refusing(tab)
}

type Choice = press | same_tool | jar | key | layout | errand | show

test "the refusal goes at the next press, or when a tool, layout, errand or show is chosen" {
  set_time_limit(4m)
  tab = open_refused()
  match Choice.all[each(0..7)] {
    :press => press_at(tab, -46, 11)
    :same_tool => tab.click("Trap")
    :jar => tab.click("Pour wood")
    :key => tab.press("up")
    :layout => choose_layout(tab, "Two banks")
    :errand => start_errand(tab, "The lift")
    :show => tab.click("Show")
  }

  expect not is_refusing(tab)
}

test "the refusal outlasts the pointer's leaving, the waves, the help and another refusal" {
  tab = open_refused()
  for label in ["Waves", "How it works", "Close"] { tab.click(label) }
  expect is_refusing(tab)
  press_at(tab, -46, 13)
  expect is_refusing(tab)
}

test "a screen reader's status is there before the refusal fills it" {
  tab = open_tab("/")
  expect tab.attribute(css(".hint > b:empty"), "role") == "status"
}

test "an errand shows the refusal beside its buttons, and Try again clears it" {
  set_time_limit(4m)
  tab = open_tab("/")
  tab.resize(each(320, 960), 720)
  fill_errand(tab, :first)
  expect not is_refusing(tab)
  press_at(tab, 0, -30)
  expect is_refusing(tab) and not tab.is_visible("0 of 4 in the hoop.")
  expect tab.is_visible("Free play")
  tab.click("Try again")
  expect not is_refusing(tab) and tab.is_visible("0 of 4 in the hoop.")
}

test "neither a key that can't pour nor Free play clears the refusal" {
  tab = open_tab("/")
  fill_errand(tab, :first)
  press_at(tab, 0, -30)
  tab.press("1")
  tab.click("Free play")
  expect tab.texts(css(".hint")) == [refusal]
}

// Just over 640 pixels, the lift's advice takes two lines where the refusal takes one.
test "at any width, the chamber keeps its place and size as the refusal comes and goes" {
  set_time_limit(4m)
  tab = open_tab("/")
  if each(none, some(Errand.first), some(Errand.lift)) is some(errand) {
    fill_errand(tab, errand)
  } else {
    add_two_ladders(tab)
  }

  for width in [320, 360, 480, 640, 641, 660, 700, 800, 960] {
    tab.resize(width, 720)
    before = tab.bounding_box(css("canvas"))
    press_at(tab, 0, -30)
    expect is_refusing(tab) and tab.bounding_box(css("canvas")) == before
    expect not tab.overflows_horizontally(css("html"))
    line = tab.bounding_box(css(".hint"))
    expect line.y + line.height <= 720
    tab.click("Trap")
    expect not is_refusing(tab) and tab.bounding_box(css("canvas")) == before
  }
}
