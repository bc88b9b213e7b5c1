// Renaming, as the browser's storage sees it. What the page keeps is tested in visit.tests.
import page { FakeStorage }
import ./shelf { Label }

with Storage = FakeStorage()

fn put(name: Str, number: Int) {
  entry = Entry {
    id: shelf.id_of(name),
    label: Label { name, number },
    bench: "the bench of {name}",
  }

  expect Storage.set(:unsent, "shelf/{entry.id}", entry.written())
}

fn listed() -> List<(Text, Text)> { shelved().map(entry => (entry.label.name, entry.bench)) }

table Name | text: Str {
  a        | "a"
  upper_a  | "A"
  m        | "m"
  x        | "x"
  first    | "0"
  g        | "g?"
  upper_g  | "G?"
  last     | "É/é"
}

test "renaming matches a plain list, even if benches share a number" (
  numbers: (Bool, Bool, Bool),
  steps: List<(Name, Name)>,
) {
  put("a", if numbers.0 { 1 } else { 2 })
  put("m", if numbers.1 { 1 } else { 2 })
  put("x", if numbers.2 { 1 } else { 2 })
  var model = listed()
  for (from, to) in steps {
    renamed = model.find_where(row => row.0.equals_no_case_ascii(from.text))
    holder = model.find_where(row => row.0.equals_no_case_ascii(to.text))
    outcome = rename(shelf.id_of(from.text), to.text)
    if renamed is some(at) {
      if holder is some(other) and other != at {
        expect outcome == :taken(model[other].0)
      } else {
        expect outcome == :renamed
        model[at].0 = to.text
      }
    } else {
      expect outcome == :gone
    }

    expect listed() == model
  }
}

test "benches whose labels are damaged keep their order, and their names are taken" {
  for id in ["b", "c"] { expect Storage.set(:unsent, "shelf/{id}", "?\nbench {id}") }
  expect rename("b", "C") == :taken("c")
  expect rename("b", "Z") == :renamed
  expect listed() == [("c", "bench c"), ("Z", "bench b")]
}

// It refuses the writes whose turns are in `refused`, counting from 1.
type BalkyStorage { refused: List<Int>, writes: Int = 0 }

BalkyStorage is Storage {
  forward get, keys, set_if_unchanged, get_file, set_file, files

  fn set(edit self, area: page.StorageArea, key: Str, value: Str?) -> Bool {
    @writes += 1
    not @refused.has(@writes) and Storage.set(area, key, value)
  }
}

fn rename_refused(name: Str, refused: [Int]) -> Renaming {
  with Storage = BalkyStorage { refused } { rename("plate", name) }
}

test "a write that the browser refuses leaves the shelf as it was" {
  put("Plate", 1)
  (name, turn) = each(("Dish", 1), ("Dish", 2), ("PLATE", 1))
  expect rename_refused(name, [turn]) == :failed
  expect listed() == [("Plate", "the bench of Plate")]
}

// A crash between the two writes leaves the same.
test "if only the first write gets through, the bench is there under both names" {
  put("Plate", 1)
  expect rename_refused("Dish", [2, 3]) == :failed
  expect listed() == [("Plate", "the bench of Plate"), ("Dish", "the bench of Plate")]
}
