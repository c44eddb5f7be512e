// Finds the notes that go by a name.

// A note's position in its library.
pub type NoteId = Size

pub type Directory { notes_by_key: Map<Text, List<NoteId>> }
  // No note is listed twice, which would make its name seem ambiguous.
  claim every _, notes in @notes_by_key {
    every i in 0..notes.size, j in 0..i { notes[j] < notes[i] }
  }

// `keys` has the keys of each note's names.
pub fn Directory.new(keys: [List<Text>]) -> Directory {
  // A name leads to all the notes that have it, and to no others.
  claim every key: Text, id: NoteId {
    result.notes_named(key).has(id) == (id < keys.size and keys[id].has(key))
  }

  var directory = Directory { notes_by_key: Map() }
  for id, own in keys { directory.add(id, own) }

  directory
}

fn Directory.add(edit self, id: NoteId, keys: [Text]) {
  proved require every key: Text, other: NoteId {
    if @notes_named(key).has(other) { other < id }
  }

  claim every key: Text, other: NoteId {
    @notes_named(key).has(other)
      == ((old self).notes_named(key).has(other) or (other == id and keys.has(key)))
  }

  for index, own in keys {
    invariant every key: Text, other: NoteId {
      @notes_named(key).has(other)
        == ((old self).notes_named(key).has(other) or (other == id and keys[..index].has(key)))
    }

    edit notes = @notes_by_key.get_or_insert(own, [])
    if notes.last() != id { notes.push(id) }
  }
}

pub fn Directory.notes_named(self, key: Str) -> [NoteId] {
  claim every i in 0..result.size, j in 0..i { result[j] < result[i] }

  if @notes_by_key.get(key) is some(notes) { notes } else { [] }
}

test "a note is listed once, however often it has the name" {
  directory = Directory.new([["a", "b", "a"], ["c"], ["a"]])
  expect directory.notes_named("a") == [0, 2] and directory.notes_named("d").is_empty()
}
