// The shelf's names and order, and the text that's kept for each bench on it.
import json { Json }
import unicode

pub const most_benches = 12
pub const longest_name = 30

// This has the first line of an entry's text to itself, so a bench that's cut short keeps its name
// and its rank. A newer bench has a higher `number`. One that's been renamed has the `first_id`
// that it was saved under.
pub data Label { name: Text, number: Int, first_id: Text? = none }
Label is Json { is_saved = true }

// Names that differ only in case have one `id`. `bench` is its text, which may be damaged.
pub data Entry { key id: Text, label: Label, bench: Text }

// The name that was meant, if it's allowed.
pub fn name_from(typed: Str) -> Text? {
  name = unicode.trim(typed)
  if 1 <= unicode.grapheme_count(name) <= longest_name { Text(name) } else { none }
}

pub fn id_of(name: Str) -> Text { unicode.name_key(name) }

// An entry that goes above all the others.
pub fn Entry.new(name: Str, bench: Str, others: [Entry]) -> Entry {
  highest = others.map(other => other.label.number).max() else 0

  // Only a damaged label could have the last number of all.
  number = highest.checked_add(1) else highest
  Entry { id: id_of(name), label: Label { name, number }, bench }
}

// The shelf is listed by rank, highest first. Two entries can have one number, if two tabs saved at
// once or their labels are damaged. Their first ids then decide their order, so that renaming one
// doesn't move it.
pub fn Entry.rank(self) -> (Int, Text) { (@label.number, @label.first_id else @id) }

pub fn Entry.renamed(self, name: Str) -> Entry {
  claim result.id == id_of(name) and result.label.name == name
  claim result.bench == @bench and result.rank() == @rank()

  label = Label { ..@label, name, first_id: @label.first_id else @id }
  Entry { ..self, id: id_of(name), label }
}

// A bench stays the same through renaming. Its rank alone wouldn't tell, since the newest bench's
// number is used again once it's deleted.
pub fn Entry.is_same_bench_as(self, other: Entry) -> Bool {
  @rank() == other.rank() and @bench == other.bench
}

// Whether this bench is among `entries`, but only under another id.
pub fn Entry.is_renamed_in(self, entries: [Entry]) -> Bool {
  same = entries.filter(entry => entry.is_same_bench_as(self))
  not same.is_empty() and same.all(entry => entry.id != @id)
}

pub fn Entry.written(self) -> Text {
  claim Entry.read(@id, result).bench == @bench
  claim if @id == id_of(@label.name) { Entry.read(@id, result) == self }

  "{json.encode(@label)}\n{@bench}"
}

// Whatever has become of its text, an entry is listed, so that it can be deleted.
pub fn Entry.read(id: Str, text: Str) -> Entry {
  (first_line, rest) = text.cut('\n')
  bench = rest else ""
  if json.try_decode<Label>(first_line) is some(label) and id_of(label.name) == id {
    return Entry { id, label, bench }
  }

  Entry { id, label: Label { name: id, number: 0 }, bench }
}

pub fn newest_first(entries: [Entry]) -> List<Entry> {
  claim is_permutation(result, entries)
  claim every k in 1..result.size { result[k].rank() <= result[k - 1].rank() }

  entries.sorted_by(entry => entry.rank()).reversed()
}
