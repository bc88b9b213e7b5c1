// What the browser keeps between visits. Each thing has a key of its own, so that no write can harm
// another, whichever tab makes it. The browser may refuse any write. `keep_bench` and `keep_ticks`
// then return false, and the three that change the shelf return `:failed`. Those three also decide,
// just before they write, whether what's on the shelf stands in their way. The shelf and the ticks
// are in the area `:unsent`, which outlasts a crash of the browser.
import ./bench { Bench }
import ./errands { Errand }
import ./shelf { Entry }

pub const unreadable_words = "That bench couldn't be read."

const bench_key = "bench"
pub const tick_prefix = "tick/"
pub const shelf_prefix = "shelf/"

pub type Kept = nothing | unreadable | bench(Bench)

pub fn latest_bench() -> Kept {
  text = Storage.get(:local, bench_key) else return :nothing
  :bench(Bench.read(text) else return :unreadable)
}

pub fn keep_bench(latest: Bench) -> Bool {
  claim before Storage.set(area, _, saved) {
    area == :local and saved is not none and saved == latest.written()
  }

  claim result == Storage.set returned true

  text = latest.written() else return false
  Storage.set(:local, bench_key, text)
}

fn tick_key(errand: Errand) -> Text { "{tick_prefix}{errand.name}" }
fn has_tick(errand: Errand) -> Bool { Storage.get(:unsent, tick_key(errand)) is not none }

pub fn ticks() -> List<Errand> { Errand.all.filter(errand => has_tick(errand)) }

pub fn keep_ticks(done: Set<Errand>) -> Bool {
  // No tick is taken back, and no shelved bench is touched.
  claim before Storage.set(_, key, text) { key.starts_with("tick/") and text is not none }

  var are_kept = true
  for errand in done {
    if not has_tick(errand) and not Storage.set(:unsent, tick_key(errand), "done") {
      are_kept = false
    }
  }

  are_kept
}

fn shelf_key(id: Str) -> Text { "{shelf_prefix}{id}" }

// The shelf as it is now, whichever tab last changed it, newest first.
pub fn shelved() -> List<Entry> {
  var entries = List<Entry>()
  for key in Storage.keys(:unsent) {
    id = key.strip_prefix(shelf_prefix) else continue
    if Storage.get(:unsent, key) is some(text) { entries.push(Entry.read(id, text)) }
  }

  shelf.newest_first(entries)
}

pub fn shelved_bench(id: Str) -> Bench? {
  Bench.read(Entry.read(id, try Storage.get(:unsent, shelf_key(id))).bench)
}

// Whether a name has no bench under it, or just the one that the tinkerer has agreed to lose.
spec fn may_go(id: Str, found: Text?, agreed: Entry?) -> Bool {
  text = found else return true
  there = Entry.read(id, text)
  agreed is some(asked) and there.bench == asked.bench and there.rank() == asked.rank()
}

// `taken` has the bench that's in the way.
pub type Shelving = saved | taken(Entry) | full | failed

pub fn shelve(name: Str, wanted: Bench, agreed: Entry?) -> Shelving {
  // It writes once, under its own name, and over no bench but the one that was agreed to.
  claim Storage.set.calls.size <= 1
  claim before Storage.set(area, written, _) {
    written == "shelf/{shelf.id_of(name)}"
      and last Storage.get(area, written) returned found
      and may_go(shelf.id_of(name), found, agreed)
  }

  // A new name needs room.
  claim before Storage.set(area, written, _) {
    not last Storage.get(area, written) returned none
      or (last shelved returned all and all.size < 12)
  }

  claim (result is :saved) == Storage.set returned true

  text = Bench { ..wanted, attempt: none }.written() else return :failed
  others = shelved()
  entry = Entry(name, text, others)
  key = shelf_key(entry.id)
  if Storage.get(:unsent, key) is some(found) {
    there = Entry.read(entry.id, found)
    if not (agreed is some(asked) and there.is_same_bench_as(asked)) { return :taken(there) }
  } else if others.size >= shelf.most_benches {
    return :full
  }

  if Storage.set(:unsent, key, entry.written()) { :saved } else { :failed }
}

// `gone` means that another tab has deleted or renamed the bench.
pub type Renaming = renamed | taken(name: Text) | gone | failed

// A new id means a new key. The old one goes last, so that no failure or crash can lose the bench.
pub fn rename(id: Str, name: Str) -> Renaming {
  spec from = "shelf/{id}"
  spec to = "shelf/{shelf.id_of(name)}"

  // It touches only this bench, and the new name only if it has found nothing there.
  claim before Storage.set(area, key, _) {
    area == :unsent and (key == from or (key == to and last Storage.get(area, to) returned none))
  }

  // It writes the bench that it found, renamed. shelf.stet claims what that reads back as.
  claim before Storage.set(area, key, written) {
    written is none
      or (key == to
        and last Storage.get(area, from) returned found
        and written == found.map(text => Entry.read(id, text).renamed(name).written()))
  }

  // It never removes the only copy.
  claim before Storage.set(area, key, written) {
    written is not none
      or (key == from
        and from != to
        and last Storage.set(area, to) returned true
        and Storage.set(area, to, none) never called)
      or (key == to and from != to and last Storage.set(area, from) returned false)
  }

  // It's refused only for these reasons, and otherwise the old name is free.
  claim (result is :gone) == Storage.get(:unsent, from) returned none
  claim (result is :taken(_)) == (from != to and Storage.get(:unsent, to) returned some(_))
  claim (result is :failed) == Storage.set returned false
  claim if result is :renamed {
    Storage.set(:unsent, to) returned true
      and (from == to or Storage.set(:unsent, from, none) returned true)
  }

  (old_key, new_key) = (shelf_key(id), shelf_key(shelf.id_of(name)))
  text = Storage.get(:unsent, old_key) else return :gone
  entry = Entry.read(id, text).renamed(name)
  is_moving = entry.id != id
  if is_moving and Storage.get(:unsent, new_key) is some(there) {
    return :taken(Entry.read(entry.id, there).label.name)
  }

  if not Storage.set(:unsent, new_key, entry.written()) { return :failed }
  if is_moving and not Storage.set(:unsent, old_key, none) {
    // Or the bench would be listed twice.
    _ = Storage.set(:unsent, new_key, none)
    return :failed
  }

  :renamed
}

// Whether the bench that was agreed to is on a shelf, but no longer under the name that it had.
spec fn has_moved(agreed: Entry, entries: [Entry]) -> Bool {
  same = entries.filter(entry => entry.bench == agreed.bench and entry.rank() == agreed.rank())
  same.size > 0 and every entry in same { entry.id != agreed.id }
}

// `renamed` means that the bench now has another name, and `swapped` that a different one has its
// name.
pub type Unshelving = deleted | renamed | swapped | failed

pub fn unshelve(agreed: Entry) -> Unshelving {
  // It touches one name, and no bench but the one that was agreed to.
  claim before Storage.set(area, key, _) {
    key == "shelf/{agreed.id}"
      and last Storage.get(area, key) returned found
      and may_go(agreed.id, found, agreed)
  }

  // It's refused only for these reasons.
  claim (result is :renamed) == (last shelved returned all and has_moved(agreed, all))
  claim (result is :swapped)
    == (result is not :renamed
      and last Storage.get returned found
      and not may_go(agreed.id, found, agreed))
  claim (result is :failed) == Storage.set returned false
  claim (result is :deleted) == Storage.set(:unsent, _, none) returned true

  if agreed.is_renamed_in(shelved()) { return :renamed }
  key = shelf_key(agreed.id)
  if Storage.get(:unsent, key) is some(found) {
    if not Entry.read(agreed.id, found).is_same_bench_as(agreed) { return :swapped }
  }

  if Storage.set(:unsent, key, none) { :deleted } else { :failed }
}
