// How one reading of the folder differs from the one before.
import ./directory { NoteId }
import ./note { Note }

// Notes are counted by their paths, so a renamed file is one added and one gone.
pub data Changes { added: Size = 0, changed: Size = 0, gone: Size = 0 }

spec fn has_path(notes: [Note], path: [u8]) -> Bool {
  any each in notes { each.path == path }
}

// Says that no file has come or gone, and that each has the text that it had.
pub spec fn is_unchanged(before: [Note], after: [Note]) -> Bool {
  every each in before { has_path(after, each.path) } and every each in after {
    any other in before { other.path == each.path and other.text == each.text }
  }
}

pub fn between(before: [Note], after: [Note]) -> Changes {
  // No change is missed.
  claim if result.is_empty() { is_unchanged(before, after) }

  (earlier, later) = (texts_by_path(before), texts_by_path(after))
  Changes {
    added: after.count(each => not earlier.has(each.path)),
    changed: after.count(each => earlier.get(each.path) is some(text) and text != each.text),
    gone: before.count(each => not later.has(each.path)),
  }
}

fn texts_by_path(notes: [Note]) -> Map<Text, Str> {
  claim every path, text in result {
    any each in notes { each.path == path and each.text == text }
  }

  var texts = Map<Text, Str>()
  for each in notes { texts[each.path] = each.text }
  texts
}

pub fn Changes.is_empty(self) -> Bool { self == Changes {} }

// Returns the note that has the same file in the later reading, or none if that has gone.
pub fn same_file(before: [Note], id: NoteId, after: [Note]) -> NoteId? {
  claim match result {
    some(found) => found < after.size and after[found].path == before[id].path
    none => not has_path(after, before[id].path)
  }

  path = before[id].path
  after.find_where(each => each.path == path)
}
