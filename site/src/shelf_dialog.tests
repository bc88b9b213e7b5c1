// Saving, opening and deleting in one tab. shelf_renaming.tests and shelf_sharing.tests have the
// rest.
import test_tabs { BrowserTab, css, open_tab, wait }
import ./bench { fullest_bench }
import ./shelver {
  answer, bench_text, delete, field, full_words, names, notice, open_saved, open_shelf,
  open_with_three, opens_as, rename, save, stored,
}
import ./viewer { Damage, choose_layout, drag, is_on, layout_name, tally }

with test_tabs

fn hit(tab: BrowserTab, target: Str, is_touched: Bool) {
  if is_touched { tab.tap(target) } else { tab.click(target) }
}

test "a bench that's saved as its beads fall goes on just as the original did" {
  set_time_limit(8m)
  tab = viewer.open_chamber()
  tab.click("Reflector")
  drag(tab, (-60, -20), (-30, -20), 1)

  // The first frame after a new plate drops every ladder's goal, and would undo the flick.
  wait(35ms)
  tab.click("Carry")
  drag(tab, (46, 0), (70, 20), 1, time: 200ms)
  save(tab, " Plate ")
  expect names(tab) == ["Plate"] and notice(tab) == "Saved “Plate”."
  expect tab.name_of(css(".benches svg")) == "56 speakers, 1 reflector, 3 ladders"
  (plate, at_save) = (stored(tab, "plate"), tally(tab))
  wait(5s)
  expect tally(tab) != at_save
  save(tab, "original")
  tab.click("Close")

  choose_layout(tab, "Ring")
  open_saved(tab, "Plate")
  expect layout_name(tab) == "Two banks" and tally(tab) == at_save
  wait(5s)
  save(tab, "copy")
  expect bench_text(tab, "copy") == bench_text(tab, "original")
  tab.click("Close")

  tab.click("Undo")
  expect layout_name(tab) == "Ring" and tally(tab).ends_with("= 42 poured")
  save(tab, "plate")
  expect tab.is_visible("Replace “Plate”?")
  answer(tab, "Cancel")
  expect stored(tab, "plate") == plate and names(tab) == ["copy", "original", "Plate"]
}

test "a bench that replaces another is the one from when Save was pressed, and goes to the top" {
  set_time_limit(8m)
  tab = viewer.open_show()
  save(tab, "Plate")
  wait(200ms)
  for name in ["witness", "PLATE"] { save(tab, name) }
  wait(500ms)
  answer(tab, "Replace")
  expect names(tab) == ["PLATE", "witness"]
    and bench_text(tab, "plate") == bench_text(tab, "witness")
}

test "keys in the name's field change nothing, and nor does saving" {
  tab = open_tab("/")
  choose_layout(tab, "Ring")
  kept = tab.stored(:local, "bench")
  open_shelf(tab)
  for character in "six cups, try 2?".chars {
    tab.press_in("Name", if character == ' ' { "space" } else { "{character}" })
  }

  expect tab.value("Name") == "six cups, try 2?"
  for key in ["up", "down", "left", "right", "ctrl+z", "ctrl+shift+z"] { tab.press_in("Name", key) }
  save(tab, "six cups, try 2?")
  expect names(tab) == ["six cups, try 2?"]
  tab.press("escape")
  expect tab.count(css("dialog")) == 0 and tab.is_focused("Shelf")
  expect is_on(tab, "Show") and is_on(tab, "Carry") and layout_name(tab) == "Ring"
  expect tab.stored(:local, "bench") == kept and tab.is_disabled("Redo")
  tab.click("Undo")
  expect tab.is_disabled("Undo")
}

test "a name of only spaces or of 31 letters is refused in words" {
  tab = open_tab("/")
  save(tab, each("", "   ", "a".repeat(31)))
  expect notice(tab) == "A name needs 1 to 30 characters." and tab.stored_keys(:unsent).is_empty()
}

test "the shelf holds 12 of the fullest benches, and they all open on the next visit" {
  set_time_limit(8m)
  tab = open_tab("/")
  fullest = fullest_bench().written() else panic("it wasn't written")
  tab.store(:local, "bench", fullest)
  tab.reload()
  for k in 1..=13 { save(tab, "bench {k}") }
  expect notice(tab) == full_words and names(tab).size == 12
  save(tab, "Bench 3")
  answer(tab, "Replace")
  expect notice(tab) == "Saved “Bench 3”."

  tab.reload()
  open_shelf(tab)
  listed = names(tab)
  expect listed.size == 12 and listed[..3] == ["Bench 3", "bench 12", "bench 11"]
  for name in listed {
    open_saved(tab, name)
    expect tab.stored(:local, "bench") == fullest and tally(tab).ends_with("= 400 poured")
    choose_layout(tab, "Empty bench")
  }
}

test "a shelved bench leaves out its errand, and opening it stops the show but keeps the tool" {
  tab = open_tab("/")
  viewer.start_errand(tab, "The lift")
  save(tab, "Lift")
  tab.click("Close")
  expect tab.is_visible("Free play")
  tab.click("Remove")
  open_saved(tab, "Lift")
  expect not tab.is_visible("Free play") and layout_name(tab) == "Echo plate"
  expect is_on(tab, "Remove") and tab.is_enabled("Pour wood")
  tab.click("Show")
  open_saved(tab, "Lift")
  expect not is_on(tab, "Show")
}

test "deleting asks first, takes only that bench, and leaves the focus on the shelf" {
  tab = open_tab("/")
  for name in ["A", "B"] { save(tab, name) }
  tab.press_in("Delete A", "enter")
  tab.press("escape")
  expect names(tab) == ["B", "A"]
  tab.press_in("Delete A", "enter")
  answer(tab, "Delete")
  expect names(tab) == ["B"] and tab.stored_keys(:unsent) == ["shelf/b"]
  expect notice(tab) == "Deleted “A”." and tab.is_focused(css(".benches"))
}

test "the shelf opens afresh, with no words, name or field left from the last time" {
  tab = open_tab("/")
  save(tab, "A")
  rename(tab, "A", " ")
  expect notice(tab) != "" and tab.count(field) == 1 and tab.value("Name") == "A"
  tab.click("Close")
  open_shelf(tab)
  expect notice(tab) == "" and tab.count(field) == 0 and tab.value("Name") == ""
}

test "a damaged bench doesn't open, but can be deleted, and the others still open" {
  set_time_limit(4m)
  tab = open_tab("/")
  choose_layout(tab, "Ring")
  for name in ["A", "B"] { save(tab, name) }
  tab.store(:unsent, "shelf/a", viewer.damaged(stored(tab, "a"), Damage.all[each(0..5)]))
  tab.click("Close")
  choose_layout(tab, "Bowls")
  open_saved(tab, "A")
  expect notice(tab) == "That bench couldn't be read." and names(tab) == ["B", "A"]
  expect tab.is_visible("Rename B") and not tab.is_visible("Rename A")
  expect tab.is_visible("Damaged") and layout_name(tab) == "Bowls" and is_on(tab, "Show")
  open_saved(tab, "B")
  expect layout_name(tab) == "Ring"
  open_shelf(tab)
  tab.click("Delete A")
  answer(tab, "Delete")
  expect names(tab) == ["B"]
}

test "a damaged bench is asked about by its name, and can be replaced" {
  set_time_limit(4m)
  tab = open_with_three()
  delete(tab, "one")
  tab.store(:unsent, "shelf/try 2", viewer.damaged(stored(tab, "try 2"), :cut_short))
  wait(100ms)
  expect tab.is_visible("Damaged")
  save(tab, "TRY 2")
  expect tab.is_visible("Replace “try 2”?")
  answer(tab, "Replace")
  expect names(tab) == ["TRY 2", "three"] and not tab.is_visible("Damaged")
  expect opens_as(tab, "TRY 2", "Bowls", 42)
}

test "with the storage full, Save says that it failed, and harms nothing" {
  tab = open_tab("/")
  choose_layout(tab, "Ring")
  save(tab, "A")
  before = stored(tab, "a")
  tab.click("Close")
  tab.set_storage_full(true)
  tab.click("Undo")
  expect layout_name(tab) == "Two banks"
  name = each("A", "B")
  save(tab, name)
  if name == "A" { answer(tab, "Replace") }
  expect notice(tab) == "Saving failed. The browser wouldn't keep that bench."
  expect names(tab) == ["A"] and stored(tab, "a") == before
}

// The heights are those that the canvas had before there were Undo, Redo and Shelf. A touch screen
// has taller buttons.
test "by mouse or by touch, nothing overflows, and the buttons leave the chamber its full height" {
  set_time_limit(4m)
  (width, height, is_touched, least_height) = each(
    (960, 720, false, 571.0),
    (960, 720, true, 544.0),
    (320, 640, false, 327.0),
    (320, 640, true, 233.0),
  )
  tab = test_tabs.open_blank_tab()
  if is_touched { tab.add_touch_screen() }
  tab.resize(width, height)
  tab.visit("/")
  canvas = tab.bounding_box(css("canvas"))
  expect canvas.width == F64(width) and canvas.height >= least_height

  hit(tab, "Shelf", is_touched)
  for k in 10..22 {
    tab.type("Name", "W".repeat(28) + "{k}")
    hit(tab, "Save", is_touched)
  }

  for part in ["html", ".shelf", ".benches"] { expect not tab.overflows_horizontally(css(part)) }
  for box in tab.bounding_boxes(css("header button, footer button, .hint, .shelf")) {
    expect 0 <= box.x <= F64(width) - box.width and 0 <= box.y <= F64(height) - box.height
  }

  hit(tab, "Open {"W".repeat(28)}10", is_touched)
  hit(tab, "Undo", is_touched)
  expect tab.is_enabled("Redo")
  hit(tab, "How it works", is_touched)
  expect not tab.overflows_horizontally(css(".help")) and tab.has_text(css(".help"), "holds 12")
  expect tab.has_text(css(".help"), "Rename gives a shelved bench a new name")
}
