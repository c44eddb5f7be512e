// Says where words begin and end.
import ./characters { Class, class_of, is_invisible }
import ./spans { Span }

pub fn has_word(text: Str) -> Bool {
  text.char_list().any(c => c != '_' and class_of(c) is :letter | :katakana | :ideograph)
}

// Splits a text into words, runs of spaces and single symbols.
pub fn split(text: Str) -> List<Span> {
  var pieces = List<Span>(), rest = text
  while rest.next_char() is some(first) {
    start = text.size - rest.size - first.utf8_size()
    class = class_of(first)
    while not is_invisible(first) and continued(class, rest) is some(after) { rest = after }
    pieces.push(Span { start, end: text.size - rest.size })
  }

  pieces
}

// Returns what's left of `rest`, if its first character belongs to the piece before it. "Node.js"
// and "don't" are one word each, but "Ann's" mentions Ann.
fn continued(piece: Class, rest: Str) -> Str? {
  (next, after) = try first_visible(rest)
  belongs = match (piece, class_of(next)) {
    (:space, :space) => rest.size == after.size + next.utf8_size()
    (:letter, :letter) | (:katakana, :katakana) | (_, :mark) => true
    (:letter, _) if next == '.' => starts_with_letter(after)
    (:letter, _) if next is '\'' | '’' => starts_with_letter(after) and not is_possessive(after)
    else => false
  }

  if belongs { after } else { none }
}

// Returns the first character that can be seen, and what follows it.
fn first_visible(text: Str) -> (Char, Str)? {
  var rest = text
  while rest.next_char() is some(c) {
    if not is_invisible(c) { return (c, rest) }
  }

  none
}

fn starts_with_letter(text: Str) -> Bool {
  first_visible(text) is some((c, _)) and class_of(c) is :letter
}

fn is_possessive(suffix: Str) -> Bool {
  first_visible(suffix) is some(('s' | 'S', rest))
    and not (first_visible(rest) is some((c, _)) and class_of(c) is :letter | :mark)
}
