// Fingers, and more than one pointer at a time.
import test_tabs { BrowserTab, css, wait }
import ./viewer {
  draw, finger_down, finger_move, is_glass, open_on_tablet, point_at, press_at, shows_near, tally,
}

with test_tabs

fn open_to_pour() -> BrowserTab {
  tab = open_on_tablet()
  viewer.choose_layout(tab, "Empty bench")
  tab.tap("Pour wood")
  tab
}

fn poured(tab: BrowserTab) -> Int {
  tab.texts(css(".tally b"))[2].to_int() else panic("the tally has no total")
}

// The jar pours twenty beads a second, so this is 10 while it's held.
fn poured_in_half_a_second(tab: BrowserTab) -> Int {
  before = poured(tab)
  wait(500ms)
  poured(tab) - before
}

test "a finger carries a row, and a second one can't take it, tug it or drop it" {
  set_time_limit(8m)
  tab = open_on_tablet()
  finger_down(tab, 1, 46, 0)
  finger_down(tab, 2, -46, 0)
  finger_move(tab, 2, -46, -9)
  wait(500ms)
  tab.finger_up(finger: 2)
  for step in 1..=9 {
    finger_move(tab, 1, 46 + F64(step), -F64(step))
    wait(50ms)
  }

  tab.finger_up(finger: 1)
  wait(1s)
  draw(tab)
  expect shows_near(tab, 55, -8.8, is_glass) and shows_near(tab, -46, 0.2, is_glass)
  expect tally(tab) == "126 floating + 0 fallen = 126 poured"
}

test "only the first finger pours, and for just as long as it's down" {
  set_time_limit(8m)
  tab = open_to_pour()
  finger_down(tab, 1, -30, 0)
  finger_down(tab, 2, 30, 0)
  expect poured(tab) == 1
  expect poured_in_half_a_second(tab) == 10
  tab.finger_up(finger: 2)
  expect poured_in_half_a_second(tab) == 10

  // A finger that came down in the meantime doesn't inherit the jar, or keep it from the next.
  finger_down(tab, 3, 30, 0)
  tab.finger_up(finger: 1)
  finger_move(tab, 3, 40, 0)
  expect poured_in_half_a_second(tab) == 0
  finger_down(tab, 4, -30, 0)
  tab.finger_up(finger: 3)
  expect poured_in_half_a_second(tab) == 10
}

test "a touch that's interrupted lets go of the jar, and the next one takes it" {
  set_time_limit(8m)
  tab = open_to_pour()
  finger_down(tab, 1, 0, 0)
  tab.cancel_touch()
  expect poured_in_half_a_second(tab) == 0
  finger_down(tab, 2, 0, 0)
  expect poured(tab) == 2 and poured_in_half_a_second(tab) == 10
}

test "the mouse and a finger take turns, even if the mouse lets go outside the chamber" {
  set_time_limit(8m)
  tab = open_to_pour()
  point_at(tab, 30, 0)
  tab.pointer_down()
  finger_down(tab, 1, -30, 0)
  tab.finger_up(finger: 1)
  expect poured(tab) == 1 and poured_in_half_a_second(tab) == 10
  tab.point_at(css("h1"), 5, 5)
  tab.pointer_up()
  expect poured_in_half_a_second(tab) == 0

  finger_down(tab, 1, -30, 0)
  before = poured(tab)
  press_at(tab, 30, 0)
  expect poured(tab) == before and poured_in_half_a_second(tab) == 10
}
