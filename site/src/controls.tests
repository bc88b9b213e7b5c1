// The header's buttons and menus. changes.tests has what Undo and Redo bring back.
import test_tabs { css, open_tab }
import ./viewer { choose_layout, count_undos, is_on, open_still }

with test_tabs

test "no key reopens a menu once something has been picked from it" {
  tab = open_tab("/")
  (menu, item) = each(("Layout", css("[role=option]")), ("Errands", css("[role=menuitem]")))
  tab.click(menu)
  expect tab.count(item) == 5
  tab.press("home")
  for _ in 0..each(0..5) { tab.press("down") }
  tab.press("enter")
  expect tab.count(item) == 0
  for key in ["up", "down", "left", "right", "n", "1", "2", "3", "c", "t", "s", "r", "x", "w"] {
    tab.press(key)
    expect tab.count(item) == 0
  }

  expect is_on(tab, "Remove")
}

test "the keys still work when the focused Undo runs out" {
  tab = open_still()
  tab.press("up")
  tab.press_in("Undo", "enter")
  expect tab.is_focused(css("main"))
}

test "Undo stays under the pointer as it goes back through the layouts" {
  set_time_limit(4m)
  tab = open_still()
  tab.resize(each(320, 600, 960, 1280), 720)
  before = tab.bounding_box("Undo")
  for layout in Layout.all {
    choose_layout(tab, layout.label)
    expect tab.bounding_box("Undo") == before
  }
}

test "the arrow keys that pick from a menu aren't a change of their own" {
  tab = open_still()
  tab.click(each("Layout", "Errands"))
  for key in ["down", "down", "up", "enter"] { tab.press(key) }
  expect count_undos(tab) == 1
}
