// Returns whether it's alphanumeric, its class, whether it's attached, and whether it may be in an
// abbreviation.
fn answers(c: Char) -> (Bool, Class, Bool, Bool) {
  (is_alphanumeric(c), class_of(c), is_attached(c), is_in_abbreviation(c))
}

test "markup, words, folding and sentences each count letters and marks in their own way" {
  expect answers('é') == (true, :letter, false, true)
  expect answers('_') == (false, :letter, false, false)
  expect answers('.') == (false, :other, false, true)
  expect answers('٥') == (true, :letter, false, false)
  expect answers('\u{301}') == (true, :mark, true, true)
  expect answers(each('\u{338}', '\u{20e3}')) == (false, :mark, true, true)
  expect answers('\u{1161}') == (true, :letter, true, true)
}

test "a stroke makes another symbol of the one before it" {
  expect after_symbol("> a", ">") == " a" and after_symbol(">", ">") == ""
  expect after_symbol(each(">\u{338} a", "≯ a", "a >"), ">") is none
}
