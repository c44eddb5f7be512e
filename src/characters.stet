// What counts as a letter or a mark. Markup, words, folding and sentences each need another answer,
// so they're all here, with why they differ.
import unicode

// An accent, a vowel sign, or a ring or a keycap that's drawn around the character before it.
fn is_mark(c: Char) -> Bool {
  unicode.category(c) is :nonspacing_mark | :spacing_mark | :enclosing_mark
}

// Soft hyphens, joiners, direction marks and the like. A zero-width space is there to part words.
pub fn is_invisible(c: Char) -> Bool {
  Int(c) >= 128 and c != '\u{200b}' and unicode.category(c) is :format
}

// A decomposed ≠ or ≯ is = or > and then this mark. The two are one symbol, which has to read as
// its composed form does.
const stroke = '\u{338}'

// Returns what follows the symbol that a text starts with, unless a stroke makes it another symbol.
pub fn after_symbol(text: Str, symbol: Str) -> Str? {
  rest = try text.strip_prefix(symbol)
  if rest.bytes.decode_char(0)?.0 == stroke { none } else { rest }
}

// For markup, which asks whether a tag goes on, and whether a * or a _ is inside a word. It looks
// at one character, and not at what that's attached to. So a mark is taken for part of a letter,
// except for those that make symbols. An underscore isn't a letter, since it's markup itself.
pub fn is_alphanumeric(c: Char) -> Bool {
  unicode.is_letter(c)
    or unicode.is_digit(c)
    or (unicode.category(c) is :nonspacing_mark | :spacing_mark and c != stroke)
}

// Chinese and Japanese have no spaces, so each `ideograph` is a word, and so is a run of katakana.
pub type Class = letter | katakana | ideograph | mark | space | other

// For words, which are split once the markup has gone, so an underscore is a letter there. A mark
// of any kind joins whatever is before it, and so needn't be taken for a letter or a symbol.
pub fn class_of(c: Char) -> Class {
  if c is 'a'..='z' | 'A'..='Z' | '0'..='9' | '_' { return :letter }
  if c.is_space() { return :space }
  if Int(c) < 128 { return :other }
  if is_mark(c) { return :mark }
  if not unicode.is_letter(c) and not unicode.is_digit(c) { return :other }
  match unicode.script(c) {
    :han | :hiragana => :ideograph
    :katakana => :katakana
    else => if c == 'ー' { :katakana } else { :letter }
  }
}

// For folding, which mustn't part a character from what composes with it. Besides marks, those are
// the vowels and final consonants of decomposed Korean, and two vowels of Kirat Rai. To markup and
// words they're just letters, which stay in their word anyway.
pub fn is_attached(c: Char) -> Bool {
  c is '\u{1160}'..='\u{11ff}' | '\u{16d67}' | '\u{16d68}' or is_mark(c)
}

// For sentences, which read back from a full stop to see if it ends an abbreviation. They have to
// take in all of "e.g" and "5.30p.m", so full stops and ASCII digits count too.
pub fn is_in_abbreviation(c: Char) -> Bool {
  unicode.is_letter(c) or is_attached(c) or c.is_digit() or c == '.'
}
