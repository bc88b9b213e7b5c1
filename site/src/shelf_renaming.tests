// Renaming by the shelf's dialog, in one tab. keeping.tests has it as the storage sees it.
import test_tabs { BrowserTab, css, open_tab }
import ./shelver {
  bench_text, field, full_words, names, notice, open_shelf, open_with_three, opens_as, rename, save,
  save_three, stored,
}
import ./viewer { is_on, layout_name }

with test_tabs

fn pictures(tab: BrowserTab) -> List<Text> {
  [1, 2, 3].map(row => tab.name_of(css(".benches li:nth-child({row}) svg")))
}

fn tab_to(tab: BrowserTab, target: Str) {
  for _ in 0..20 {
    if tab.is_focused(target) { return }
    tab.press("tab")
  }

  panic("the Tab key doesn't reach {target}")
}

// Whether all of a control shows in the list, without any more scrolling.
fn is_in_view(tab: BrowserTab, target: Str) -> Bool {
  (box, list) = (tab.bounding_box(target), tab.bounding_box(css(".benches")))
  list.x <= box.x <= list.x + list.width - box.width
    and list.y - 1 <= box.y <= list.y + list.height - box.height + 1
}

fn expect_shelf_fits(tab: BrowserTab, width: Int, height: Int) {
  for part in ["html", ".shelf", ".benches"] { expect not tab.overflows_horizontally(css(part)) }
  box = tab.bounding_box(css(".shelf"))
  expect 0 <= box.x <= F64(width) - box.width and 0 <= box.y <= F64(height) - box.height
  for name in names(tab) {
    for verb in ["Open", "Rename", "Delete"] {
      tab.hover("{verb} {name}")
      expect is_in_view(tab, "{verb} {name}")
    }
  }
}

fn press_each(tab: BrowserTab, text: Str) {
  for character in text.chars {
    tab.press(if character == ' ' { "space" } else { "{character}" })
  }
}

test "a renamed bench keeps its rank and picture, and the chamber and next visit are as they were" {
  set_time_limit(4m)
  tab = open_with_three()
  (kept, ring, pictured) = (tab.stored(:local, "bench"), bench_text(tab, "try 2"), pictures(tab))
  rename(tab, "try 2", " Tall ladder ")
  expect names(tab) == ["three", "Tall ladder", "one"] and tab.is_visible("3 of 12")
  expect notice(tab) == "Renamed “try 2” to “Tall ladder”." and tab.count(field) == 0
  expect bench_text(tab, "tall ladder") == ring and pictures(tab) == pictured
  expect layout_name(tab) == "Bowls" and is_on(tab, "Show") and tab.stored(:local, "bench") == kept

  tab.reload()
  open_shelf(tab)
  expect names(tab) == ["three", "Tall ladder", "one"] and layout_name(tab) == "Bowls"
  expect opens_as(tab, "Tall ladder", "Ring", 42)
}

test "a bench's old name is free to be used again" {
  set_time_limit(4m)
  tab = open_with_three()
  rename(tab, "one", "first")
  save(tab, "one")
  expect tab.count(css("dialog.confirm")) == 0 and names(tab) == ["one", "three", "try 2", "first"]
  expect opens_as(tab, "first", "Two banks", 126) and opens_as(tab, "one", "Bowls", 42)
}

test "a new name of only spaces or of 31 letters is refused, and Escape closes just the field" {
  set_time_limit(4m)
  tab = open_with_three()
  for refused in ["   ", "a".repeat(31)] {
    rename(tab, "three", refused)
    expect notice(tab) == "A name needs 1 to 30 characters."
    expect tab.is_focused(field) and tab.value(field) == refused
    tab.press("escape")
    expect tab.count(field) == 0 and names(tab) == ["three", "try 2", "one"]
    expect notice(tab) == "" and tab.is_focused("Rename three")
  }

  rename(tab, "three", "a".repeat(30))
  expect names(tab) == ["a".repeat(30), "try 2", "one"]
  tab.press("escape")
  expect tab.count(css("dialog")) == 0
}

test "Cancel, or confirming the same name, just closes the field" {
  tab = open_tab("/")
  save(tab, "Plate")
  before = stored(tab, "plate")
  (typed, button) = each(("Dish", "Cancel"), (" Plate ", "Confirm"))
  tab.click("Rename Plate")
  expect tab.value(field) == "Plate" and tab.name_of(field) == "New name for Plate"
  tab.type(field, typed)
  tab.click(button)
  expect tab.count(field) == 0 and notice(tab) == "" and tab.is_focused("Rename Plate")
  expect stored(tab, "plate") == before and names(tab) == ["Plate"]
}

test "another bench's name is refused, but a bench may respell its own" {
  set_time_limit(4m)
  tab = open_with_three()
  before = (stored(tab, "one"), stored(tab, "three"))
  rename(tab, "one", "THREE")
  expect notice(tab) == "Another bench is already called “three”." and tab.is_focused(field)
  expect (stored(tab, "one"), stored(tab, "three")) == before
  rename(tab, "try 2", "Try 2")
  expect names(tab) == ["three", "Try 2", "one"] and notice(tab) == "Renamed “try 2” to “Try 2”."
  expect tab.is_focused("Rename Try 2") and opens_as(tab, "Try 2", "Ring", 42)
}

test "renaming by keyboard alone changes no tool, ladder or show, and leaves Redo" {
  set_time_limit(4m)
  tab = open_with_three()
  tab.click("Close")
  tab.click("Undo")
  expect layout_name(tab) == "Ring"
  kept = tab.stored(:local, "bench")
  tab_to(tab, "Shelf")
  tab.press("enter")
  tab_to(tab, "Rename one")
  tab.press("enter")

  // The name is selected, so one key clears it.
  tab.press("backspace")
  expect tab.value(field) == ""
  for key in ["up", "down", "left", "right", "ctrl+z"] { tab.press(key) }
  press_each(tab, "six cups, try 2?")
  tab.press("enter")
  expect names(tab) == ["three", "try 2", "six cups, try 2?"]
  expect tab.is_focused("Rename six cups, try 2?") and tab.count(css("dialog")) == 1

  tab.press("escape")
  expect is_on(tab, "Carry") and not is_on(tab, "Show") and layout_name(tab) == "Ring"
  expect tab.stored(:local, "bench") == kept
  tab.click("Redo")
  expect layout_name(tab) == "Bowls" and tab.is_disabled("Redo")
}

test "a bench can be renamed on a full shelf, which stays full" {
  set_time_limit(4m)
  tab = open_with_three()
  for k in 1..=9 { save(tab, "n{k}") }
  rename(tab, "one", "last")
  expect tab.is_visible("12 of 12") and names(tab)[8..] == ["n1", "three", "try 2", "last"]
  save(tab, "one")
  expect notice(tab) == full_words and names(tab).size == 12
}

test "with the storage full, Rename says that it failed, and harms nothing" {
  tab = open_tab("/")
  save(tab, "A")
  before = stored(tab, "a")
  tab.set_storage_full(true)
  rename(tab, "A", "B")
  expect notice(tab) == "Renaming failed. The browser wouldn't keep that name."
  expect names(tab) == ["A"] and stored(tab, "a") == before and tab.value(field) == "B"
}

test "renaming by touch overflows nothing, and every row's three buttons can be reached" {
  set_time_limit(8m)
  (width, height) = each((320, 640), (440, 640), (960, 720))
  tab = test_tabs.open_blank_tab()
  tab.add_touch_screen()
  tab.resize(width, height)
  tab.visit("/")
  save_three(tab)
  expect_shelf_fits(tab, width, height)

  tab.tap("Rename one")
  for target in [field, "Confirm", "Cancel"] { expect is_in_view(tab, target) }
  tab.type(field, "W".repeat(30))
  expect_shelf_fits(tab, width, height)

  tab.tap("Confirm")
  expect names(tab) == ["three", "try 2", "W".repeat(30)]
  expect is_in_view(tab, "Rename {"W".repeat(30)}")
  expect_shelf_fits(tab, width, height)
}
