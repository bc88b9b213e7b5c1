import test_tabs { BrowserTab, css, open_tab, wait }
import ./bench { fullest_bench }
import ./viewer { Damage, choose_layout, drag, is_on, layout_name, tally }

with test_tabs

const full_words = "The shelf is full. Delete a bench first."

fn open_shelf(tab: BrowserTab) {
  if tab.count(css("dialog.shelf")) == 0 { tab.click("Shelf") }
}

fn save(tab: BrowserTab, name: Str) {
  open_shelf(tab)
  tab.type("Name", name)
  tab.click("Save")
}

fn open_saved(tab: BrowserTab, name: Str) {
  open_shelf(tab)
  tab.click("Open {name}")
}

fn answer(tab: BrowserTab, label: Str) { tab.click(css("dialog.confirm button", text: label)) }
fn names(tab: BrowserTab) -> List<Text> { tab.texts(css(".benches b")) }
fn notice(tab: BrowserTab) -> Text { tab.texts(css(".shelf [role=status]")).join("") }

fn stored(tab: BrowserTab, id: Str) -> Text {
  tab.stored(:unsent, "shelf/{id}") else panic("that isn't on the shelf")
}

fn bench_text(tab: BrowserTab, id: Str) -> Text { Entry.read(id, stored(tab, id)).bench }

test "a bench that's saved as its beads fall goes on just as the original did" {
  set_time_limit(8m)
  tab = viewer.open_chamber()
  tab.click("Reflector")
  drag(tab, (-60, -20), (-30, -20), 1)

  // The first frame after a new plate drops every ladder's goal, and would undo the flick.
  wait(35ms)
  tab.click("Carry")
  drag(tab, (46, 0), (70, 20), 1, time: 200ms)
  save(tab, " Plate ")
  expect names(tab) == ["Plate"] and notice(tab) == "Saved “Plate”."
  expect tab.name_of(css(".benches svg")) == "56 speakers, 1 reflector, 3 ladders"
  (plate, at_save) = (stored(tab, "plate"), tally(tab))
  wait(5s)
  expect tally(tab) != at_save
  save(tab, "original")
  tab.click("Close")

  choose_layout(tab, "Ring")
  open_saved(tab, "Plate")
  expect layout_name(tab) == "Two banks" and tally(tab) == at_save
  wait(5s)
  save(tab, "copy")
  expect bench_text(tab, "copy") == bench_text(tab, "original")
  tab.click("Close")

  tab.click("Undo")
  expect layout_name(tab) == "Ring" and tally(tab).ends_with("= 42 poured")
  save(tab, "plate")
  expect tab.is_visible("Replace “Plate”?")
  answer(tab, "Cancel")
  expect stored(tab, "plate") == plate and names(tab) == ["copy", "original", "Plate"]
}

test "a bench that replaces another is the one from when Save was pressed, and goes to the top" {
  set_time_limit(8m)
  tab = viewer.open_show()
  save(tab, "Plate")
  wait(200ms)
  for name in ["witness", "PLATE"] { save(tab, name) }
  wait(500ms)
  answer(tab, "Replace")
  expect names(tab) == ["PLATE", "witness"]
    and bench_text(tab, "plate") == bench_text(tab, "witness")
}

test "keys in the name's field change nothing, and nor does saving" {
  tab = open_tab("/")
  choose_layout(tab, "Ring")
  kept = tab.stored(:local, "bench")
  open_shelf(tab)
  for character in "six cups, try 2?".chars {
    tab.press_in("Name", if character == ' ' { "space" } else { "{character}" })
  }

  expect tab.value("Name") == "six cups, try 2?"
  for key in ["up", "down", "left", "right", "ctrl+z", "ctrl+shift+z"] { tab.press_in("Name", key) }
  save(tab, "six cups, try 2?")
  expect names(tab) == ["six cups, try 2?"]
  tab.press("escape")
  expect tab.count(css("dialog")) == 0 and tab.is_focused("Shelf")
  expect is_on(tab, "Show") and is_on(tab, "Carry") and layout_name(tab) == "Ring"
  expect tab.stored(:local, "bench") == kept and tab.is_disabled("Redo")
  tab.click("Undo")
  expect tab.is_disabled("Undo")
}

test "a name of only spaces or of 31 letters is refused in words" {
  tab = open_tab("/")
  save(tab, each("", "   ", "a".repeat(31)))
  expect notice(tab) == "A name needs 1 to 30 characters." and tab.stored_keys(:unsent).is_empty()
}

test "the shelf holds 12 of the fullest benches, and they all open on the next visit" {
  set_time_limit(8m)
  tab = open_tab("/")
  fullest = fullest_bench().written() else panic("it wasn't written")
  tab.store(:local, "bench", fullest)
  tab.reload()
  for k in 1..=13 { save(tab, "bench {k}") }
  expect notice(tab) == full_words and names(tab).size == 12
  save(tab, "Bench 3")
  answer(tab, "Replace")
  expect notice(tab) == "Saved “Bench 3”."

  tab.reload()
  open_shelf(tab)
  listed = names(tab)
  expect listed.size == 12 and listed[..3] == ["Bench 3", "bench 12", "bench 11"]
  for name in listed {
    open_saved(tab, name)
    expect tab.stored(:local, "bench") == fullest and tally(tab).ends_with("= 400 poured")
    choose_layout(tab, "Empty bench")
  }
}

test "a shelved bench leaves out its errand, and opening it stops the show but keeps the tool" {
  tab = open_tab("/")
  viewer.start_errand(tab, "The lift")
  save(tab, "Lift")
  tab.click("Close")
  expect tab.is_visible("Free play")
  tab.click("Remove")
  open_saved(tab, "Lift")
  expect not tab.is_visible("Free play") and layout_name(tab) == "Echo plate"
  expect is_on(tab, "Remove") and tab.is_enabled("Pour wood")
  tab.click("Show")
  open_saved(tab, "Lift")
  expect not is_on(tab, "Show")
}

test "deleting asks first, takes only that bench, and leaves the focus on the shelf" {
  tab = open_tab("/")
  for name in ["A", "B"] { save(tab, name) }
  tab.press_in("Delete A", "enter")
  tab.press("escape")
  expect names(tab) == ["B", "A"]
  tab.press_in("Delete A", "enter")
  answer(tab, "Delete")
  expect names(tab) == ["B"] and tab.stored_keys(:unsent) == ["shelf/b"]
  expect notice(tab) == "Deleted “A”." and tab.is_focused(css(".benches"))
}

test "the shelf opens afresh, with no words, name or field left from the last time" {
  tab = open_tab("/")
  save(tab, "A")
  rename(tab, "A", " ")
  expect notice(tab) != "" and tab.count(field) == 1 and tab.value("Name") == "A"
  tab.click("Close")
  open_shelf(tab)
  expect notice(tab) == "" and tab.count(field) == 0 and tab.value("Name") == ""
}

test "two tabs list each other's benches, newest first" {
  (first, second) = (open_tab("/"), open_tab("/"))
  save(first, "A")
  save(second, "B")
  wait(100ms)
  expect names(first) == ["B", "A"] and names(second) == ["B", "A"]
}

test "a tab that hasn't heard of another's bench still asks before replacing it" {
  tab = open_tab("/")
  open_shelf(tab)
  theirs = Entry("Plate", "theirs", []).written()
  tab.store(:unsent, "shelf/plate", theirs, is_heard: false)
  save(tab, "plate")
  answer(tab, "Cancel")
  expect stored(tab, "plate") == theirs
}

test "a shelf that another tab fills while the question is asked doesn't get a thirteenth" {
  set_time_limit(4m)
  (asking, busy) = (open_tab("/"), open_tab("/"))
  choose_layout(busy, "Empty bench")
  for k in 1..=12 { save(busy, "{k}") }
  save(asking, "1")
  busy.click("Delete 1")
  answer(busy, "Delete")
  save(busy, "13")
  answer(asking, "Replace")
  expect notice(asking) == full_words and names(asking) == names(busy) and names(busy).size == 12
}

test "a damaged bench doesn't open, but can be deleted, and the others still open" {
  set_time_limit(4m)
  tab = open_tab("/")
  choose_layout(tab, "Ring")
  for name in ["A", "B"] { save(tab, name) }
  tab.store(:unsent, "shelf/a", viewer.damaged(stored(tab, "a"), Damage.all[each(0..5)]))
  tab.click("Close")
  choose_layout(tab, "Bowls")
  open_saved(tab, "A")
  expect notice(tab) == "That bench couldn't be read." and names(tab) == ["B", "A"]
  expect tab.is_visible("Rename B") and not tab.is_visible("Rename A")
  expect tab.is_visible("Damaged") and layout_name(tab) == "Bowls" and is_on(tab, "Show")
  open_saved(tab, "B")
  expect layout_name(tab) == "Ring"
  open_shelf(tab)
  tab.click("Delete A")
  answer(tab, "Delete")
  expect names(tab) == ["B"]
}

test "with the storage full, Save says that it failed, and harms nothing" {
  tab = open_tab("/")
  choose_layout(tab, "Ring")
  save(tab, "A")
  before = stored(tab, "a")
  tab.click("Close")
  tab.set_storage_full(true)
  tab.click("Undo")
  expect layout_name(tab) == "Two banks"
  name = each("A", "B")
  save(tab, name)
  if name == "A" { answer(tab, "Replace") }
  expect notice(tab) == "Saving failed. The browser wouldn't keep that bench."
  expect names(tab) == ["A"] and stored(tab, "a") == before
}

// The heights are those that the canvas had before there were Undo, Redo and Shelf. A touch screen
// has taller buttons.
test "by mouse or by touch, nothing overflows, and the chamber has all of its old room" {
  set_time_limit(4m)
  (width, height, is_touched, old_height) = each(
    (960, 720, false, 571.0),
    (960, 720, true, 544.0),
    (320, 640, false, 327.0),
    (320, 640, true, 233.0),
  )
  tab = test_tabs.open_blank_tab()
  if is_touched { tab.add_touch_screen() }
  tab.resize(width, height)
  tab.visit("/")
  canvas = tab.bounding_box(css("canvas"))
  expect canvas.width == F64(width) and canvas.height >= old_height

  hit(tab, "Shelf", is_touched)
  for k in 10..22 {
    tab.type("Name", "W".repeat(28) + "{k}")
    hit(tab, "Save", is_touched)
  }

  for part in ["html", ".shelf", ".benches"] { expect not tab.overflows_horizontally(css(part)) }
  for box in tab.bounding_boxes(css("header button, footer button, .hint, .shelf")) {
    expect 0 <= box.x <= F64(width) - box.width and 0 <= box.y <= F64(height) - box.height
  }

  hit(tab, "Open {"W".repeat(28)}10", is_touched)
  hit(tab, "Undo", is_touched)
  expect tab.is_enabled("Redo")
  hit(tab, "How it works", is_touched)
  expect not tab.overflows_horizontally(css(".help")) and tab.has_text(css(".help"), "holds 12")
  expect tab.has_text(css(".help"), "Rename gives a shelved bench a new name")
}

fn hit(tab: BrowserTab, target: Str, is_touched: Bool) {
  if is_touched { tab.tap(target) } else { tab.click(target) }
}

const field = css(".benches input")

fn rename(tab: BrowserTab, old_name: Str, new_name: Str) {
  tab.click("Rename {old_name}")
  tab.type(field, new_name)
  tab.click("Confirm")
}

// This leaves the shelf open.
fn open_with_three() -> BrowserTab {
  tab = open_tab("/")
  save_three(tab)
  tab
}

fn save_three(tab: BrowserTab) {
  save(tab, "one")
  for (layout, name) in [("Ring", "try 2"), ("Bowls", "three")] {
    tab.click("Close")
    choose_layout(tab, layout)
    save(tab, name)
  }
}

fn opens_as(tab: BrowserTab, name: Str, layout: Str, poured: Int) -> Bool {
  open_saved(tab, name)
  layout_name(tab) == layout and tally(tab).ends_with("= {poured} poured")
}

fn pictures(tab: BrowserTab) -> List<Text> {
  [1, 2, 3].map(row => tab.name_of(css(".benches li:nth-child({row}) svg")))
}

test "a renamed bench keeps its rank and picture, and the chamber and next visit are as they were" {
  set_time_limit(4m)
  tab = open_with_three()
  (kept, ring, pictured) = (tab.stored(:local, "bench"), bench_text(tab, "try 2"), pictures(tab))
  rename(tab, "try 2", " Tall ladder ")
  expect names(tab) == ["three", "Tall ladder", "one"] and tab.is_visible("3 of 12")
  expect notice(tab) == "Renamed “try 2” to “Tall ladder”." and tab.count(field) == 0
  expect bench_text(tab, "tall ladder") == ring and pictures(tab) == pictured
  expect layout_name(tab) == "Bowls" and is_on(tab, "Show") and tab.stored(:local, "bench") == kept

  tab.reload()
  open_shelf(tab)
  expect names(tab) == ["three", "Tall ladder", "one"] and layout_name(tab) == "Bowls"
  expect opens_as(tab, "Tall ladder", "Ring", 42)
}

test "a bench's old name is free to be used again" {
  set_time_limit(4m)
  tab = open_with_three()
  rename(tab, "one", "first")
  save(tab, "one")
  expect tab.count(css("dialog.confirm")) == 0 and names(tab) == ["one", "three", "try 2", "first"]
  expect opens_as(tab, "first", "Two banks", 126) and opens_as(tab, "one", "Bowls", 42)
}

test "a new name of only spaces or of 31 letters is refused, and Escape closes just the field" {
  set_time_limit(4m)
  tab = open_with_three()
  for refused in ["   ", "a".repeat(31)] {
    rename(tab, "three", refused)
    expect notice(tab) == "A name needs 1 to 30 characters."
    expect tab.is_focused(field) and tab.value(field) == refused
    tab.press("escape")
    expect tab.count(field) == 0 and names(tab) == ["three", "try 2", "one"]
    expect notice(tab) == "" and tab.is_focused("Rename three")
  }

  rename(tab, "three", "a".repeat(30))
  expect names(tab) == ["a".repeat(30), "try 2", "one"]
  tab.press("escape")
  expect tab.count(css("dialog")) == 0
}

test "Cancel, or confirming the same name, just closes the field" {
  tab = open_tab("/")
  save(tab, "Plate")
  before = stored(tab, "plate")
  (typed, button) = each(("Dish", "Cancel"), (" Plate ", "Confirm"))
  tab.click("Rename Plate")
  expect tab.value(field) == "Plate" and tab.name_of(field) == "New name for Plate"
  tab.type(field, typed)
  tab.click(button)
  expect tab.count(field) == 0 and notice(tab) == "" and tab.is_focused("Rename Plate")
  expect stored(tab, "plate") == before and names(tab) == ["Plate"]
}

test "another bench's name is refused, but a bench may respell its own" {
  set_time_limit(4m)
  tab = open_with_three()
  before = (stored(tab, "one"), stored(tab, "three"))
  rename(tab, "one", "THREE")
  expect notice(tab) == "Another bench is already called “three”." and tab.is_focused(field)
  expect (stored(tab, "one"), stored(tab, "three")) == before
  rename(tab, "try 2", "Try 2")
  expect names(tab) == ["three", "Try 2", "one"] and notice(tab) == "Renamed “try 2” to “Try 2”."
  expect tab.is_focused("Rename Try 2") and opens_as(tab, "Try 2", "Ring", 42)
}

fn tab_to(tab: BrowserTab, target: Str) {
  for _ in 0..20 {
    if tab.is_focused(target) { return }
    tab.press("tab")
  }

  panic("the Tab key doesn't reach {target}")
}

fn press_each(tab: BrowserTab, text: Str) {
  for character in text.chars {
    tab.press(if character == ' ' { "space" } else { "{character}" })
  }
}

test "renaming by keyboard alone changes no tool, ladder or show, and leaves Redo" {
  set_time_limit(4m)
  tab = open_with_three()
  tab.click("Close")
  tab.click("Undo")
  expect layout_name(tab) == "Ring"
  kept = tab.stored(:local, "bench")
  tab_to(tab, "Shelf")
  tab.press("enter")
  tab_to(tab, "Rename one")
  tab.press("enter")

  // The name is selected, so one key clears it.
  tab.press("backspace")
  expect tab.value(field) == ""
  for key in ["up", "down", "left", "right", "ctrl+z"] { tab.press(key) }
  press_each(tab, "six cups, try 2?")
  tab.press("enter")
  expect names(tab) == ["three", "try 2", "six cups, try 2?"]
  expect tab.is_focused("Rename six cups, try 2?") and tab.count(css("dialog")) == 1

  tab.press("escape")
  expect is_on(tab, "Carry") and not is_on(tab, "Show") and layout_name(tab) == "Ring"
  expect tab.stored(:local, "bench") == kept
  tab.click("Redo")
  expect layout_name(tab) == "Bowls" and tab.is_disabled("Redo")
}

test "a bench can be renamed on a full shelf, which stays full" {
  set_time_limit(4m)
  tab = open_with_three()
  for k in 1..=9 { save(tab, "n{k}") }
  rename(tab, "one", "last")
  expect tab.is_visible("12 of 12") and names(tab)[8..] == ["n1", "three", "try 2", "last"]
  save(tab, "one")
  expect notice(tab) == full_words and names(tab).size == 12
}

test "another tab lists the new name, and neither chamber changes" {
  set_time_limit(4m)
  (first, second) = (open_tab("/"), open_tab("/"))
  save_three(first)
  open_shelf(second)
  rename(first, "try 2", "Halo")
  wait(100ms)
  for tab in [first, second] { expect names(tab) == ["three", "Halo", "one"] }
  expect layout_name(first) == "Bowls" and layout_name(second) == "Two banks"
}

test "an open field keeps its text as the shelf changes, and goes for good with its bench" {
  set_time_limit(4m)
  (typing, busy) = (open_tab("/"), open_tab("/"))
  save(typing, "A")
  typing.click("Rename A")
  typing.type(field, "half a na")
  save(busy, "B")
  wait(100ms)
  expect names(typing) == ["B", "A"] and typing.value(field) == "half a na"
  expect typing.is_focused(field)
  for (old_name, new_name) in [("A", "C"), ("B", "A")] {
    rename(busy, old_name, new_name)
    wait(100ms)
    expect typing.count(field) == 0 and typing.is_focused(css(".benches"))
  }
}

test "an answer costs no bench if another tab has renamed the one that was asked about" {
  set_time_limit(4m)
  (asking, busy) = (open_tab("/"), open_tab("/"))
  for name in ["A", "B"] { save(asking, name) }
  (question, is_name_reused) = (each("Delete", "Replace"), each(false, true))
  if question == "Delete" { asking.click("Delete A") } else { save(asking, "A") }
  open_shelf(busy)
  rename(busy, "A", "C")
  if is_name_reused { rename(busy, "B", "A") }
  before = names(busy)
  answer(asking, question)
  if question == "Delete" {
    expect notice(asking) == "“A” has been renamed in another tab, so it wasn't deleted."
    expect names(asking) == before
  } else if is_name_reused {
    expect asking.is_visible("Replace “A”?")
    answer(asking, "Replace")
    expect notice(asking) == "Saved “A”." and names(asking) == ["A", "C"]
  } else {
    expect notice(asking) == "Saved “A”." and names(asking) == ["A", "B", "C"]
  }
}

fn delete(tab: BrowserTab, name: Str) {
  tab.click("Delete {name}")
  answer(tab, "Delete")
}

// Both have the shelf open, with the same three benches on it.
fn open_two_tabs() -> (BrowserTab, BrowserTab) {
  (first, second) = (open_tab("/"), open_tab("/"))
  for tab in [first, second] { tab.click("Show") }
  save_three(first)
  open_shelf(second)
  (first, second)
}

const swapped_words = "A different bench is now called “one”, so nothing was deleted."

test "Delete leaves a bench that another tab has renamed into the place of the one asked about" {
  set_time_limit(4m)
  (asking, busy) = open_two_tabs()
  asking.click("Delete one")
  delete(busy, "one")
  rename(busy, "try 2", "one")
  answer(asking, "Delete")
  wait(100ms)
  for tab in [asking, busy] { expect names(tab) == ["three", "one"] }
  expect notice(asking) == swapped_words and opens_as(asking, "one", "Ring", 42)

  open_shelf(asking)
  delete(asking, "one")
  expect notice(asking) == "Deleted “one”." and names(asking) == ["three"]
}

test "Delete leaves a bench that another tab has saved over the one asked about" {
  set_time_limit(4m)
  (asking, busy) = open_two_tabs()
  asking.click("Delete one")
  open_saved(busy, "three")
  save(busy, "one")
  answer(busy, "Replace")
  answer(asking, "Delete")
  expect names(asking) == ["one", "three", "try 2"] and notice(asking) == swapped_words
  expect opens_as(asking, "one", "Bowls", 42)
}

test "Replace asks again if a different bench now has the name" {
  set_time_limit(4m)
  (asking, busy) = open_two_tabs()
  save(asking, "one")
  delete(busy, "one")
  rename(busy, "try 2", "one")
  answer(asking, "Replace")
  expect asking.is_visible("Replace “one”?")
  answer(asking, "Cancel")
  expect opens_as(asking, "one", "Ring", 42)
}

// The new bench has the old one's name and number, so only its contents tell them apart.
test "an answer leaves a bench that was saved after the newest, which it was about, was deleted" {
  set_time_limit(4m)
  (asking, busy) = (open_tab("/"), open_tab("/"))
  choose_layout(busy, "Ring")
  save(asking, "one")
  question = each("Delete", "Replace")
  if question == "Delete" { asking.click("Delete one") } else { save(asking, "one") }
  open_shelf(busy)
  delete(busy, "one")
  save(busy, "one")
  theirs = stored(busy, "one")
  answer(asking, question)
  expect stored(asking, "one") == theirs
}

test "an answer still covers its bench if another tab has only respelled its name" {
  set_time_limit(4m)
  (asking, busy) = (open_tab("/"), open_tab("/"))
  save(asking, "one")
  (question, left) = each(("Delete", 0), ("Replace", 1))
  if question == "Delete" { asking.click("Delete one") } else { save(asking, "one") }
  open_shelf(busy)
  rename(busy, "one", "ONE")
  answer(asking, question)
  expect names(asking) == List.filled(left, "one") and asking.count(css("dialog.confirm")) == 0
}

test "a bench that another tab has already deleted is said to be deleted" {
  set_time_limit(4m)
  (asking, busy) = open_two_tabs()
  asking.click("Delete one")
  delete(busy, "one")
  answer(asking, "Delete")
  expect notice(asking) == "Deleted “one”." and names(asking) == ["three", "try 2"]
}

test "a damaged bench is asked about by its name, and can be replaced" {
  set_time_limit(4m)
  (tab, busy) = open_two_tabs()
  delete(busy, "one")
  tab.store(:unsent, "shelf/try 2", viewer.damaged(stored(tab, "try 2"), :cut_short))
  wait(100ms)
  expect tab.is_visible("Damaged")
  save(tab, "TRY 2")
  expect tab.is_visible("Replace “try 2”?")
  answer(tab, "Replace")
  expect names(tab) == ["TRY 2", "three"] and not tab.is_visible("Damaged")
  expect opens_as(tab, "TRY 2", "Bowls", 42)
}

test "renaming doesn't bring back a bench whose deletion this tab hasn't heard of" {
  tab = open_tab("/")
  save(tab, "A")
  tab.store(:unsent, "shelf/a", none, is_heard: false)
  rename(tab, "A", "B")
  expect notice(tab) == "“A” has been renamed or deleted in another tab."
  expect tab.stored_keys(:unsent).is_empty() and tab.is_focused(css(".benches"))
}

test "with the storage full, Rename says that it failed, and harms nothing" {
  tab = open_tab("/")
  save(tab, "A")
  before = stored(tab, "a")
  tab.set_storage_full(true)
  rename(tab, "A", "B")
  expect notice(tab) == "Renaming failed. The browser wouldn't keep that name."
  expect names(tab) == ["A"] and stored(tab, "a") == before and tab.value(field) == "B"
}

// Whether all of a control shows in the list, without any more scrolling.
fn is_in_view(tab: BrowserTab, target: Str) -> Bool {
  (box, list) = (tab.bounding_box(target), tab.bounding_box(css(".benches")))
  list.x <= box.x <= list.x + list.width - box.width
    and list.y - 1 <= box.y <= list.y + list.height - box.height + 1
}

fn expect_shelf_fits(tab: BrowserTab, width: Int, height: Int) {
  for part in ["html", ".shelf", ".benches"] { expect not tab.overflows_horizontally(css(part)) }
  box = tab.bounding_box(css(".shelf"))
  expect 0 <= box.x <= F64(width) - box.width and 0 <= box.y <= F64(height) - box.height
  for name in names(tab) {
    for verb in ["Open", "Rename", "Delete"] {
      tab.hover("{verb} {name}")
      expect is_in_view(tab, "{verb} {name}")
    }
  }
}

test "renaming by touch overflows nothing, and every row's three buttons can be reached" {
  set_time_limit(8m)
  (width, height) = each((320, 640), (440, 640), (960, 720))
  tab = test_tabs.open_blank_tab()
  tab.add_touch_screen()
  tab.resize(width, height)
  tab.visit("/")
  save_three(tab)
  expect_shelf_fits(tab, width, height)

  tab.tap("Rename one")
  for target in [field, "Confirm", "Cancel"] { expect is_in_view(tab, target) }
  tab.type(field, "W".repeat(30))
  expect_shelf_fits(tab, width, height)

  tab.tap("Confirm")
  expect names(tab) == ["three", "try 2", "W".repeat(30)]
  expect is_in_view(tab, "Rename {"W".repeat(30)}")
  expect_shelf_fits(tab, width, height)
}
