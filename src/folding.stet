// How what's typed is compared with a note: without regard to case, accents or spacing.
import text_search
import unicode

pub fn fold(text: Str) -> Text { text_search.fold(unicode.words(text).join(" ")) }

// For each of the first `count` bytes of `fold(text)`, returns where the character that it came
// from starts. Spaces at the end of the text give one more, as they would if it went on.
pub fn origins(text: Str, count: Size) -> List<Size> {
  claim result.size == count

  var found = List<Size>(), is_after_space = true
  found.reserve(count)
  for (at, c) in unicode.char_indices(text) {
    if found.size >= count { break }
    if c.is_space() {
      if not is_after_space { found.push(at) }
    } else if Int(c) < 128 {
      found.push(at)
    } else {
      found.grow_by(text_search.fold(text[at..at + c.utf8_size()]).size, at)
    }

    is_after_space = c.is_space()
  }

  if found.size < count { panic("the folded text has that many bytes") }
  found.truncate(count)
  found
}

expect fold(" Maß\u{a0} É\u{301}t") == "mass et"
expect origins(" Maß\u{a0} É\u{301}t", 7) == [1, 2, 3, 3, 5, 8, 12]
expect origins("aßc", 2) == [0, 1]

test "each byte comes from the character that adds it" (characters: List<Char>) {
  text = characters.map(c => "{c}").join("") + "и\u{306} ."
  all = origins(text, fold(text).size)
  for (at, _) in unicode.char_indices(text) {
    expect all.count(origin => origin < at) == fold("{text[..at]}.").size - 1
  }
}
