// Says where words begin and end.
import unicode
import ./prose { is_invisible }
import ./spans { Span }

// Chinese and Japanese have no spaces, so each `ideograph` is a word, and so is a run of katakana.
type Class = letter | katakana | ideograph | accent | space | other

fn class_of(c: Char) -> Class {
  if c is 'a'..='z' | 'A'..='Z' | '0'..='9' | '_' { return :letter }
  if c.is_space() { return :space }
  if Int(c) < 128 { return :other }
  if unicode.category(c) is :nonspacing_mark | :spacing_mark | :enclosing_mark { return :accent }
  if not unicode.is_letter(c) and not unicode.is_digit(c) { return :other }
  match unicode.script(c) {
    :han | :hiragana => :ideograph
    :katakana => :katakana
    else => if c == 'ー' { :katakana } else { :letter }
  }
}

// Says whether a character is written as part of the one before it. Besides marks, those are the
// vowels and final consonants of decomposed Korean, and two vowels of Kirat Rai.
pub fn is_attached(c: Char) -> Bool {
  c is '\u{1160}'..='\u{11ff}' | '\u{16d67}' | '\u{16d68}'
    or unicode.category(c) is :nonspacing_mark | :spacing_mark | :enclosing_mark
}

pub fn has_word(text: Str) -> Bool {
  text.char_list().any(c => c != '_' and class_of(c) is :letter | :katakana | :ideograph)
}

// Splits a text into words, runs of spaces and single marks.
pub fn split(text: Str) -> List<Span> {
  var pieces = List<Span>(), rest = text
  while rest.next_char() is some(first) {
    start = text.size - rest.size - first.utf8_size()
    class = class_of(first)
    while not is_invisible(first) and continued(class, rest) is some(after) { rest = after }
    pieces.push(Span { start, end: text.size - rest.size })
  }

  pieces
}

// Returns what's left of `rest`, if its first character belongs to the piece before it. "Node.js"
// and "don't" are one word each, but "Ann's" mentions Ann.
fn continued(piece: Class, rest: Str) -> Str? {
  (next, after) = try first_visible(rest)
  belongs = match (piece, class_of(next)) {
    (:space, :space) => rest.size == after.size + next.utf8_size()
    (:letter, :letter) | (:katakana, :katakana) | (_, :accent) => true
    (:letter, _) if next == '.' => starts_with_letter(after)
    (:letter, _) if next is '\'' | '’' => starts_with_letter(after) and not is_possessive(after)
    else => false
  }

  if belongs { after } else { none }
}

// Returns the first character that can be seen, and what follows it.
fn first_visible(text: Str) -> (Char, Str)? {
  var rest = text
  while rest.next_char() is some(c) {
    if not is_invisible(c) { return (c, rest) }
  }

  none
}

fn starts_with_letter(text: Str) -> Bool {
  first_visible(text) is some((c, _)) and class_of(c) is :letter
}

fn is_possessive(suffix: Str) -> Bool {
  first_visible(suffix) is some(('s' | 'S', rest))
    and not (first_visible(rest) is some((c, _)) and class_of(c) is :letter | :accent)
}

test "words, spaces and marks are told apart" {
  text = "Don't  re\u{301}-use v1.2. O'Shea’s 'a_b' 東京タワーへ"
  expect split(text).map(piece => piece.of(text)).join("|")
    == "Don't|  |re\u{301}|-|use| |v1.2|.| |O'Shea|’|s| |'|a_b|'| |東|京|タワー|へ"
}

test "the pieces make up the text" (text: Text) {
  expect split(text).map(piece => piece.of(text)).join("") == text
}
