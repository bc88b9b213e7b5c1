// What the shelf's dialog shows, and what each of its buttons does. keeping.stet decides whether
// the shelf may change, and this asks the questions and puts the outcomes into words.
import browser
import widgets/dialog
import ./actions
import ./keeping
import ./session
import ./shelf { Entry, longest_name }

const bad_name_words = "A name needs 1 to {longest_name} characters."

pub var is_open = false
pub var entries: List<Entry> = []
pub var notice = ""

// Words that are said again are drawn afresh, so that a screen reader hears them again.
pub var times_said = 0

// The id of the bench whose field is open.
pub var renaming: Text? = none

pub fn open() {
  (@is_open, @notice, @renaming) = (true, "", none)
  list_again()
}

pub fn close() { @is_open = false }

// Escape closes an open field first, wherever the focus is.
pub fn back_out() {
  if @renaming is some(id) { close_field(id) } else { close() }
}

pub fn list_again() {
  @entries = keeping.shelved()
  if not @entries.any(entry => @renaming == entry.id) { @renaming = none }
}

fn report(words: Str) {
  @notice = words
  @times_said += 1
  list_again()
}

fn agrees_to(verb: Str, entry: Entry) -> Bool {
  await dialog.confirm(
    "{verb} “{entry.label.name}”?",
    detail: "Undo won't put the saved bench back on the shelf.",
    accept: verb,
    is_destructive: true,
  )
}

pub action save(typed: Text) {
  skip if running

  name = shelf.name_from(typed) else return report(bad_name_words)

  // The chamber runs on while the question is asked, and another tab may change the shelf.
  wanted = session.bench()
  var agreed: Entry? = none
  loop {
    match keeping.shelve(name, wanted, agreed) {
      :saved => return report("Saved “{name}”.")
      :full => return report("The shelf is full. Delete a bench first.")
      :failed => return report("Saving failed. The browser wouldn't keep that bench.")
      :taken(other) => {
        @notice = ""
        if not await agrees_to("Replace", other) { return }
        agreed = other
      }
    }
  }
}

pub action delete(entry: Entry) {
  skip if running

  if not await agrees_to("Delete", entry) { return }
  name = entry.label.name
  match keeping.unshelve(entry) {
    :deleted => report("Deleted “{name}”.")
    :renamed => report("“{name}” has been renamed in another tab, so it wasn't deleted.")
    :swapped => report("A different bench is now called “{name}”, so nothing was deleted.")
    :failed => report("The browser wouldn't delete that bench.")
  }
}

pub fn open_bench(id: Str) {
  wanted = keeping.shelved_bench(id) else return report(keeping.unreadable_words)
  actions.perform(:bench(wanted))
  close()
}

pub fn rename(entry: Entry, typed: Str) {
  claim never uses Storage.set except [keeping.rename]

  old_name = entry.label.name
  name = shelf.name_from(typed) else return refuse_name(bad_name_words)
  if name == old_name { return close_field(entry.id) }
  match keeping.rename(entry.id, name) {
    :renamed => {
      close_field(shelf.id_of(name))
      report("Renamed “{old_name}” to “{name}”.")
    }
    :taken(other) => refuse_name("Another bench is already called “{other}”.")
    :gone => report("“{old_name}” has been renamed or deleted in another tab.")
    :failed => refuse_name("Renaming failed. The browser wouldn't keep that name.")
  }
}

pub fn open_field(id: Str) {
  @renaming = Text(id)
  @notice = ""
  go_to_field()
}

pub fn close_field(id: Str) {
  @renaming = none
  @notice = ""
  Window.focus("rename-{id}")
}

fn refuse_name(words: Str) {
  report(words)
  go_to_field()
}

// The focus alone could leave most of the field, and its buttons, below the list's edge.
fn go_to_field() {
  Window.focus("new-name")
  Window.scroll_into_view("name-field")
}
