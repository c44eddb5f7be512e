// How what's typed is compared with a note: without regard to case, accents, spacing or Unicode's
// form.
import text_search
import unicode
import ./characters { is_attached }

// It's composed, so that カ isn't part of ガ, nor 우 of 울.
pub fn fold(text: Str) -> Text { text_search.fold(unicode.nfc(unicode.words(text).join(" "))) }

// Returns where the character at `at` ends, with all that's attached to it. Nothing is composed
// across that point. A sentence may end after a space or punctuation, so those stand alone.
pub fn character_end(text: Str, at: Size) -> Size {
  var rest = text[at..]
  first = rest.next_char() else panic("a character starts here")
  if first.is_space() or unicode.category(first).label.starts_with("P") {
    return text.size - rest.size
  }

  text.size - unicode.split_prefix_where(rest, c => is_attached(c)).1.size
}

// For each of the first `count` bytes of `fold(text)`, returns where the character that it came
// from starts. Spaces at the end of the text give one more, as they would if it went on.
pub fn origins(text: Str, count: Size) -> List<Size> {
  claim result.size == count

  var found = List<Size>(), is_after_space = true, end: Size = 0
  found.reserve(count)
  for (at, c) in unicode.char_indices(text) {
    if found.size >= count { break }
    if at < end { continue }

    // Nearly all text is ASCII, and a call for each of its bytes would slow the start.
    end = if Int(c) < 128 and (text.get(at + 1) else 0) < 128 {
      at + 1
    } else {
      character_end(text, at)
    }

    if c.is_space() {
      if not is_after_space { found.push(at) }
    } else if end == at + 1 {
      found.push(at)
    } else {
      found.grow_by(text_search.fold(unicode.nfc(text[at..end])).size, at)
    }

    is_after_space = c.is_space()
  }

  if found.size < count { panic("the folded text has that many bytes") }
  found.truncate(count)
  found
}

expect fold(" Maß\u{a0} É\u{301}t") == "mass et"
expect origins(" Maß\u{a0} É\u{301}t", 7) == [1, 2, 3, 3, 5, 8, 12]
expect origins("aßc", 2) == [0, 1]

test "each byte comes from the character that adds it" (characters: List<Char>) {
  text = characters.map(c => "{c}").join("") + "и\u{306} ."
  all = origins(text, fold(text).size)
  var at: Size = 0
  while at < text.size {
    expect all.count(origin => origin < at) == fold("{text[..at]}.").size - 1
    at = character_end(text, at)
  }
}
