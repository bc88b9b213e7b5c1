// Helpers for the tests of the shelf's dialog.
import test_tabs { BrowserTab, css, open_tab }
import ./shelf { Entry }
import ./viewer { choose_layout, layout_name, tally }

pub const full_words = "The shelf is full. Delete a bench first."
pub const field = css(".benches input")

pub fn open_shelf(tab: BrowserTab) {
  if tab.count(css("dialog.shelf")) == 0 { tab.click("Shelf") }
}

pub fn save(tab: BrowserTab, name: Str) {
  open_shelf(tab)
  tab.type("Name", name)
  tab.click("Save")
}

pub fn open_saved(tab: BrowserTab, name: Str) {
  open_shelf(tab)
  tab.click("Open {name}")
}

pub fn delete(tab: BrowserTab, name: Str) {
  tab.click("Delete {name}")
  answer(tab, "Delete")
}

pub fn rename(tab: BrowserTab, old_name: Str, new_name: Str) {
  tab.click("Rename {old_name}")
  tab.type(field, new_name)
  tab.click("Confirm")
}

pub fn answer(tab: BrowserTab, label: Str) { tab.click(css("dialog.confirm button", text: label)) }
pub fn names(tab: BrowserTab) -> List<Text> { tab.texts(css(".benches b")) }
pub fn notice(tab: BrowserTab) -> Text { tab.texts(css(".shelf [role=status]")).join("") }

pub fn stored(tab: BrowserTab, id: Str) -> Text {
  tab.stored(:unsent, "shelf/{id}") else panic("that isn't on the shelf")
}

pub fn bench_text(tab: BrowserTab, id: Str) -> Text { Entry.read(id, stored(tab, id)).bench }

// This leaves the shelf open.
pub fn open_with_three() -> BrowserTab {
  tab = open_tab("/")
  save_three(tab)
  tab
}

pub fn save_three(tab: BrowserTab) {
  save(tab, "one")
  for (layout, name) in [("Ring", "try 2"), ("Bowls", "three")] {
    tab.click("Close")
    choose_layout(tab, layout)
    save(tab, name)
  }
}

pub fn opens_as(tab: BrowserTab, name: Str, layout: Str, poured: Int) -> Bool {
  open_saved(tab, name)
  layout_name(tab) == layout and tally(tab).ends_with("= {poured} poured")
}
