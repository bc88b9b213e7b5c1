// The shelf, while another tab changes it.
import test_tabs { BrowserTab, css, open_tab, wait }
import ./shelf { Entry }
import ./shelver {
  answer, delete, field, full_words, names, notice, open_saved, open_shelf, opens_as, rename, save,
  save_three, stored,
}
import ./viewer { choose_layout, layout_name }

with test_tabs

// Both have the shelf open, with the same three benches on it.
fn open_two_tabs() -> (BrowserTab, BrowserTab) {
  (first, second) = (open_tab("/"), open_tab("/"))
  for tab in [first, second] { tab.click("Show") }
  save_three(first)
  open_shelf(second)
  (first, second)
}

const swapped_words = "A different bench is now called “one”, so nothing was deleted."

test "two tabs list each other's benches, newest first" {
  (first, second) = (open_tab("/"), open_tab("/"))
  save(first, "A")
  save(second, "B")
  wait(100ms)
  expect names(first) == ["B", "A"] and names(second) == ["B", "A"]
}

test "a tab that hasn't heard of another's bench still asks before replacing it" {
  tab = open_tab("/")
  open_shelf(tab)
  theirs = Entry("Plate", "theirs", []).written()
  tab.store(:unsent, "shelf/plate", theirs, is_heard: false)
  save(tab, "plate")
  answer(tab, "Cancel")
  expect stored(tab, "plate") == theirs
}

test "a shelf that another tab fills while the question is asked doesn't get a thirteenth" {
  set_time_limit(4m)
  (asking, busy) = (open_tab("/"), open_tab("/"))
  choose_layout(busy, "Empty bench")
  for k in 1..=12 { save(busy, "{k}") }
  save(asking, "1")
  busy.click("Delete 1")
  answer(busy, "Delete")
  save(busy, "13")
  answer(asking, "Replace")
  expect notice(asking) == full_words and names(asking) == names(busy) and names(busy).size == 12
}

test "another tab lists the new name, and neither chamber changes" {
  set_time_limit(4m)
  (first, second) = (open_tab("/"), open_tab("/"))
  save_three(first)
  open_shelf(second)
  rename(first, "try 2", "Halo")
  wait(100ms)
  for tab in [first, second] { expect names(tab) == ["three", "Halo", "one"] }
  expect layout_name(first) == "Bowls" and layout_name(second) == "Two banks"
}

test "an open field keeps its text as the shelf changes, and goes for good with its bench" {
  set_time_limit(4m)
  (typing, busy) = (open_tab("/"), open_tab("/"))
  save(typing, "A")
  typing.click("Rename A")
  typing.type(field, "half a na")
  save(busy, "B")
  wait(100ms)
  expect names(typing) == ["B", "A"] and typing.value(field) == "half a na"
  expect typing.is_focused(field)
  for (old_name, new_name) in [("A", "C"), ("B", "A")] {
    rename(busy, old_name, new_name)
    wait(100ms)
    expect typing.count(field) == 0 and typing.is_focused(css(".benches"))
  }
}

test "renaming doesn't bring back a bench whose deletion this tab hasn't heard of" {
  tab = open_tab("/")
  save(tab, "A")
  tab.store(:unsent, "shelf/a", none, is_heard: false)
  rename(tab, "A", "B")
  expect notice(tab) == "“A” has been renamed or deleted in another tab."
  expect tab.stored_keys(:unsent).is_empty() and tab.is_focused(css(".benches"))
}

test "an answer costs no bench if another tab has renamed the one that was asked about" {
  set_time_limit(4m)
  (asking, busy) = (open_tab("/"), open_tab("/"))
  for name in ["A", "B"] { save(asking, name) }
  (question, is_name_reused) = (each("Delete", "Replace"), each(false, true))
  if question == "Delete" { asking.click("Delete A") } else { save(asking, "A") }
  open_shelf(busy)
  rename(busy, "A", "C")
  if is_name_reused { rename(busy, "B", "A") }
  before = names(busy)
  answer(asking, question)
  if question == "Delete" {
    expect notice(asking) == "“A” has been renamed in another tab, so it wasn't deleted."
    expect names(asking) == before
  } else if is_name_reused {
    expect asking.is_visible("Replace “A”?")
    answer(asking, "Replace")
    expect notice(asking) == "Saved “A”." and names(asking) == ["A", "C"]
  } else {
    expect notice(asking) == "Saved “A”." and names(asking) == ["A", "B", "C"]
  }
}

test "Delete leaves a bench that another tab has renamed into the place of the one asked about" {
  set_time_limit(4m)
  (asking, busy) = open_two_tabs()
  asking.click("Delete one")
  delete(busy, "one")
  rename(busy, "try 2", "one")
  answer(asking, "Delete")
  wait(100ms)
  for tab in [asking, busy] { expect names(tab) == ["three", "one"] }
  expect notice(asking) == swapped_words and opens_as(asking, "one", "Ring", 42)

  open_shelf(asking)
  delete(asking, "one")
  expect notice(asking) == "Deleted “one”." and names(asking) == ["three"]
}

test "Delete leaves a bench that another tab has saved over the one asked about" {
  set_time_limit(4m)
  (asking, busy) = open_two_tabs()
  asking.click("Delete one")
  open_saved(busy, "three")
  save(busy, "one")
  answer(busy, "Replace")
  answer(asking, "Delete")
  expect names(asking) == ["one", "three", "try 2"] and notice(asking) == swapped_words
  expect opens_as(asking, "one", "Bowls", 42)
}

test "Replace asks again if a different bench now has the name" {
  set_time_limit(4m)
  (asking, busy) = open_two_tabs()
  save(asking, "one")
  delete(busy, "one")
  rename(busy, "try 2", "one")
  answer(asking, "Replace")
  expect asking.is_visible("Replace “one”?")
  answer(asking, "Cancel")
  expect opens_as(asking, "one", "Ring", 42)
}

// The new bench has the old one's name and number, so only its contents tell them apart.
test "an answer leaves a bench that was saved after the newest, which it was about, was deleted" {
  set_time_limit(4m)
  (asking, busy) = (open_tab("/"), open_tab("/"))
  choose_layout(busy, "Ring")
  save(asking, "one")
  question = each("Delete", "Replace")
  if question == "Delete" { asking.click("Delete one") } else { save(asking, "one") }
  open_shelf(busy)
  delete(busy, "one")
  save(busy, "one")
  theirs = stored(busy, "one")
  answer(asking, question)
  expect stored(asking, "one") == theirs
}

test "an answer still covers its bench if another tab has only respelled its name" {
  set_time_limit(4m)
  (asking, busy) = (open_tab("/"), open_tab("/"))
  save(asking, "one")
  (question, left) = each(("Delete", 0), ("Replace", 1))
  if question == "Delete" { asking.click("Delete one") } else { save(asking, "one") }
  open_shelf(busy)
  rename(busy, "one", "ONE")
  answer(asking, question)
  expect names(asking) == List.filled(left, "one") and asking.count(css("dialog.confirm")) == 0
}

test "a bench that another tab has already deleted is said to be deleted" {
  set_time_limit(4m)
  (asking, busy) = open_two_tabs()
  asking.click("Delete one")
  delete(busy, "one")
  answer(asking, "Delete")
  expect notice(asking) == "Deleted “one”." and names(asking) == ["three", "try 2"]
}
