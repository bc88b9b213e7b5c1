test "a name has 1 to 30 characters, without its outer spaces" {
  expect name_from(" Plate ") == "Plate" and name_from("six cups, try 2?") == "six cups, try 2?"
  for blank in ["", "   ", "\u{a0}\t\u{3000}"] { expect name_from(blank) is none }
  for character in ["a", "é", "e\u{301}", "👩\u{200d}🔬"] {
    expect name_from(character) == character
    expect name_from(" {character.repeat(30)} ") == character.repeat(30)
    expect name_from(character.repeat(31)) is none
  }
}

test "names are the same if they differ only in case" {
  expect id_of("Plate") == id_of("pLATE") and id_of("ÉCHO") == id_of("écho")
  expect id_of("echo") != id_of("écho") and id_of("a b") != id_of("ab")
}

test "an entry reads back, whatever its name" (name: Text, bench: Text) {
  entry = Entry("{name}\n\"", bench, [])
  expect Entry.read(entry.id, entry.written()) == entry
}

test "a new entry goes above the others, even if it replaces one" {
  var entries = List<Entry>()
  for name in ["B", "C", "A"] { entries.push(Entry(name, "", entries)) }
  entries[0] = Entry("b", "", entries)
  expect newest_first(entries).map(entry => entry.label.name) == ["b", "A", "C"]
}

test "an entry that's cut short keeps its name, or at worst that name in lower case" {
  text = Entry("Plate", "a bench", []).written()
  expect Entry.read("plate", text.first_bytes(text.size - 3)).label.name == "Plate"
  expect Entry.read("plate", text.first_bytes(5))
    == Entry { id: "plate", label: Label { name: "plate", number: 0 }, bench: "" }
}

test "an entry from before there was renaming still reads" {
  expect Entry.read("plate", `{"name":"Plate","number":7}` + "\na bench")
    == Entry { id: "plate", label: Label { name: "Plate", number: 7 }, bench: "a bench" }
}

test "an entry is written as its label on one line, and then its bench" {
  plate = Entry("Plate", "a bench", [])
  expect plate.written() == `{"name":"Plate","number":1}` + "\na bench"
  expect plate.renamed("Dish").written()
    == `{"name":"Dish","number":1,"first_id":"plate"}` + "\na bench"
}

test "a bench counts as renamed only while it's there under another id alone" {
  plate = Entry("Plate", "", [])
  (dish, other) = (plate.renamed("Dish"), Entry("Other", "", [plate]))
  expect plate.is_renamed_in([dish]) and plate.is_renamed_in([dish, other.renamed("Plate")])
  expect not plate.is_renamed_in([other]) and not plate.is_renamed_in([plate.renamed("PLATE")])

  // A crash in the middle of renaming leaves both, and either may be deleted.
  expect not plate.is_renamed_in([plate, dish]) and not dish.is_renamed_in([plate, dish])
}
