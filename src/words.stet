// Says where words begin and end.
import unicode
import ./prose { Span }

// Chinese and Japanese have no spaces, so each `ideograph` is a word, and so is a run of katakana.
type Class = letter | katakana | ideograph | accent | space | other

fn class_of(c: Char) -> Class {
  if c is 'a'..='z' | 'A'..='Z' | '0'..='9' | '_' { return :letter }
  if c.is_space() { return :space }
  if Int(c) < 128 { return :other }
  if unicode.category(c) is :nonspacing_mark | :spacing_mark | :enclosing_mark { return :accent }
  if not unicode.is_letter(c) and not unicode.is_digit(c) { return :other }
  match unicode.script(c) {
    :han | :hiragana => :ideograph
    :katakana => :katakana
    else => if c == 'ー' { :katakana } else { :letter }
  }
}

pub fn has_word(text: Str) -> Bool {
  text.char_list().any(c => c != '_' and class_of(c) is :letter | :katakana | :ideograph)
}

// Splits a text into words, runs of spaces and single marks.
pub fn split(text: Str) -> List<Span> {
  var pieces = List<Span>(), rest = text
  while rest.next_char() is some(first) {
    start = text.size - rest.size - first.utf8_size()
    class = class_of(first)
    while continues(class, rest) { _ = rest.next_char() }
    pieces.push(Span { start, end: text.size - rest.size })
  }

  pieces
}

// Returns whether the first character of `rest` belongs to the piece before it. "Node.js" and
// "don't" are one word each, but "Ann's" mentions Ann.
fn continues(piece: Class, rest: Str) -> Bool {
  var after = rest
  next = after.next_char() else return false
  match (piece, class_of(next)) {
    (:letter, :letter) | (:katakana, :katakana) | (:space, :space) | (_, :accent) => true
    (:letter, _) if next == '.' or is_joiner(next) => starts_with_letter(after)
    (:letter, _) if next is '\'' | '’' => starts_with_letter(after) and not is_possessive(after)
    else => false
  }
}

// A soft hyphen, a zero-width non-joiner or joiner, or a word joiner. None of them can be seen.
fn is_joiner(c: Char) -> Bool { c is '\u{ad}' | '\u{200c}' | '\u{200d}' | '\u{2060}' }

fn starts_with_letter(text: Str) -> Bool {
  var rest = text
  rest.next_char() is some(c) and class_of(c) is :letter
}

fn is_possessive(suffix: Str) -> Bool {
  var rest = suffix
  rest.next_char() is some('s' | 'S')
    and not (rest.next_char() is some(c) and class_of(c) is :letter | :accent)
}

test "words, spaces and marks are told apart" {
  text = "Don't  re\u{301}-use v1.2. O'Shea’s 'a_b' 東京タワーへ"
  expect split(text).map(piece => piece.of(text)).join("|")
    == "Don't|  |re\u{301}|-|use| |v1.2|.| |O'Shea|’|s| |'|a_b|'| |東|京|タワー|へ"
}

test "the pieces make up the text" (text: Text) {
  expect split(text).map(piece => piece.of(text)).join("") == text
}
