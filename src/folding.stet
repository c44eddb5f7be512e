// How what's typed is compared with a note: without regard to case, accents or spacing.
import text_search
import unicode

pub fn fold(text: Str) -> Text { text_search.fold(unicode.words(text).join(" ")) }

// For each byte of `fold(text)`, returns where the character that it came from starts. Spaces at
// the end of the text add one more, as they would if it went on.
pub fn origins(text: Str) -> List<Size> {
  var found = List<Size>(), is_after_space = true
  found.reserve(text.size)
  for (at, c) in unicode.char_indices(text) {
    if c.is_space() {
      if not is_after_space { found.push(at) }
    } else if Int(c) < 128 {
      found.push(at)
    } else {
      found.grow_by(text_search.fold(text[at..at + c.utf8_size()]).size, at)
    }

    is_after_space = c.is_space()
  }

  found
}

expect fold(" Maß\u{a0} É\u{301}t") == "mass et"
expect origins(" Maß\u{a0} É\u{301}t") == [1, 2, 3, 3, 5, 8, 12]

test "each byte comes from the character that adds it" (characters: List<Char>) {
  text = characters.map(c => "{c}").join("") + "и\u{306} ."
  all = origins(text)
  expect all.size == fold(text).size
  for (at, _) in unicode.char_indices(text) {
    expect all.count(origin => origin < at) == fold("{text[..at]}.").size - 1
  }
}
