import test_tabs { css, open_tab, wait }
import ./viewer {
  choose_layout, color_at, draw, is_brass, is_dark, is_rose, is_steel, open_chamber,
}

with test_tabs

test "the chamber shows speakers, and loud bands around each quiet spot" {
  set_time_limit(120s)
  tab = open_chamber()
  draw(tab)
  for x in [-46.0, 0.0, 46.0] {
    expect is_rose(color_at(tab, x, -3)) and is_rose(color_at(tab, x, 3))
    expect is_dark(color_at(tab, x + 9, 0))
  }

  // Each bank's horns point into the chamber.
  expect is_brass(color_at(tab, 2.9, -41.3)) and is_brass(color_at(tab, 2.9, 41.3))
  expect not is_brass(color_at(tab, 2.9, -47))
}

test "another layout shows its reflector, and the shadow behind it" {
  set_time_limit(120s)
  tab = open_chamber()
  choose_layout(tab, "Echo plate")
  draw(tab)
  expect is_steel(color_at(tab, 10, 20))
  expect is_dark(color_at(tab, -24, 30))
}

test "rows of each kind of bead float in marked traps, and are counted" {
  set_time_limit(120s)
  tab = open_chamber()
  wait(1500ms)
  draw(tab)
  expect viewer.shows_near(tab, 0, 0.2, viewer.is_glass)
  expect viewer.shows_near(tab, 0, 6.5, viewer.is_wood)
  expect viewer.shows_near(tab, 0, -12.5, viewer.is_foam)
  expect [10.9, 11.1, 11.3, 11.5].any(y => viewer.shows_near(tab, 0, y, viewer.is_mint))
  expect tab.texts(css(".tally")) == ["126 floating + 0 fallen = 126 poured"]
}

test "a browser with no GPU is told so" {
  tab = open_tab("/")
  wait(100ms)
  expect tab.is_visible("This page needs a browser with WebGPU.")
}
