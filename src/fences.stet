// Says where a block of code opens and closes.
import ./source_line { Line, indent_of, inside_quotes }
import ./tabs { Expanded }

// What opened a block of code, and where.
pub type Fence { marks: Text, pub readonly quotes: Size, column: Size }

// Returns the fence that a line looks like.
pub fn Fence.of(line: Line) -> Fence? {
  Fence { marks: try marks_of(line.text), quotes: line.quotes, column: line.column }
}

// Returns the backticks or tildes with which this text opens or closes a block of code.
fn marks_of(text: Str) -> Str? {
  rest = if text.starts_with("~") { text.trim_start_chars("~") } else { text.trim_start_chars("`") }
  size = text.size - rest.size
  if size >= 3 and not rest.has('`') { text[..size] } else { none }
}

// A fence that's four columns further in is part of the code.
pub fn Fence.is_closed_by(self, code: Str) -> Bool {
  text = code.trim()
  text.starts_with(@marks) and marks_of(text) == text and indent_of(code) < @column + 4
}

// For each fence that an indented block didn't close, it has how many lines come after that block.
// A log may have thousands of tracebacks, and they mustn't each look through the rest of it.
pub type Lookahead { unclosed: Map<Fence, Size> }

pub fn Lookahead.new() -> Lookahead { Lookahead { unclosed: Map() } }

// Says whether a fence is closed before the indented block that it's in has ended. `below` is all
// the rest of the note.
pub fn Lookahead.closes_in_block(edit self, fence: Fence, below: [Expanded]) -> Bool {
  if @unclosed.get(fence) is some(after) and below.size >= after { return false }

  var rest = below
  while rest.first() is some(line) {
    code = inside_quotes(line.text, fence.quotes) else break
    if fence.is_closed_by(code) { return true }
    if not code.is_blank() and indent_of(code) < 4 { break }
    rest = rest[1..]
  }

  @unclosed[fence] = rest.size
  false
}
