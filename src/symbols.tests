// The alphabet in which the tests of words and of mentions write their texts.

// One character, which may be typed in either of two ways. The two have the same `meaning`.
pub table Symbol | meaning: Str | usual: Str | other: Str {
  space          | " "          | " "        | " \u{a0}"
  a              | "a"          | "a"        | "A"
  s              | "s"          | "s"        | "S"
  e              | "e"          | "e"        | "E"
  accented_e     | "é"          | "é"        | "E\u{301}"
  accented_s     | "ś"          | "ś"        | "s\u{301}"
  sharp_s        | "ss"         | "ß"        | "ẞ"
  cyrillic       | "я"          | "я"        | "Я"
  digit          | "1"          | "1"        | "1"
  underscore     | "_"          | "_"        | "_"
  apostrophe     | "'"          | "'"        | "’"
  stop           | "."          | "."        | "."
  hyphen         | "-"          | "-"        | "-"
  dash           | "—"          | "—"        | "—"
  soft_hyphen    | "\u{ad}"     | "\u{ad}"   | "\u{ad}"
  ideograph      | "東"         | "東"       | "東"
  katakana       | "ガ"         | "ガ"       | "カ\u{3099}"
}
