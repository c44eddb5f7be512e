// One line of a note, split from the marks of the quotes and list items that it starts with.
import ./characters
import ./nesting { Container, Margin }
import ./tabs { Expanded }

pub data Line {
  // What follows the marks.
  text: Str,
  quotes: Size,
  bullets: List<Str>,
  // Where its first bullet and its text are shown, counting from the last quote's mark.
  indent: Size,
  column: Size,
  // It may not if it's indented by four columns or more, before or after the mark of any quote.
  // Then it's no part of an underlined heading either.
  may_be_heading: Bool,
  margin: Margin,
}

const digits = ascii_set("0123456789")

pub fn Line.new(source: Expanded) -> Line {
  var rest = source.text[..], quoted = source.text[..], quotes: Size = 0, bullets = List<Str>()
  var marks = List<Container>(), may_be_heading = indent_of(source.text) < 4
  end = source.text.trim_end().size
  loop {
    start = source.column_at(end - rest.trim().size)
    if inside_quotes(rest, 1) is some(inside) {
      (rest, quoted) = (inside, inside)
      quotes += 1
      if indent_of(inside) >= 4 { may_be_heading = false }
      marks.push(Container { is_quote: true, mark: start, text: start + 2 })
    } else if rest.trim().cut(' ') is (marker, some(inside))
        and bullet_for(marker) is some(bullet)
        and not (bullets.is_empty() and is_rule(rest.trim())) {
      rest = inside
      bullets.push(bullet)
      text = source.column_at(end - inside.trim().size)
      marks.push(Container { is_quote: false, mark: start, text })
    } else {
      text = rest.trim()
      (indent, column) = (indent_of(quoted), quoted.trim_end().size - text.size)
      margin = Margin { marks, text: if text.is_empty() { none } else { start } }
      return Line { text, quotes, bullets, indent, column, may_be_heading, margin }
    }
  }
}

fn bullet_for(marker: Str) -> Str? {
  if marker is "-" | "*" | "+" { return "•" }
  if marker.size > 1 and marker.trim_start_chars(digits) is "." | ")" { marker } else { none }
}

pub fn Line.is_table_row(self) -> Bool { @bullets.is_empty() and @text.starts_with("|") }

// A rule is three or more of one mark. There may be spaces between them, unless it's =.
pub fn is_rule(text: Str) -> Bool {
  mark = text.get(0) else return false
  mark is '-' | '=' | '*' | '_'
    and text.bytes.all(byte => byte == mark or (byte == ' ' and mark != '='))
    and text.bytes.count(byte => byte == mark) >= 3
}

pub fn indent_of(text: Str) -> Size { text.size - text.trim_start().size }

// Returns what follows the marks of that many quotes, or none if the line hasn't so many.
pub fn inside_quotes(line: Str, quotes: Size) -> Str? {
  var rest = line
  for _ in 0..quotes {
    rest = (try characters.after_symbol(rest.trim_start(), ">")).trim_prefix(" ")
  }

  rest
}

pub fn unquoted(line: Str, quotes: Size) -> Str {
  inside_quotes(line, quotes) else panic("the line has that many marks")
}
