// Splits a note's lines into headings, paragraphs, list items and the like.
import ./prose { Prose }

pub type Kind =
  | heading(level: Int)
  | paragraph
  | item(indent: Size, bullet: Text)
  | quote
  | table_row
  | field  // A line of front matter.
  | code
  | rule
  | blank

pub data Block { kind: Kind, prose: Prose = Prose {} }

// A block whose markup hasn't been read yet, since more lines may join it.
type Draft { kind: Kind, source: Text = "" }

const digits = ascii_set("0123456789")

pub fn parse(lines: [Str]) -> List<Block> {
  var drafts = List<Draft>(), open_fence: Text? = none
  for written in lines {
    line = written.replace("\t", "    ")
    if open_fence is some(fence) {
      if line.trim().starts_with(fence) and fence_of(line) == line.trim() {
        open_fence = none
      } else {
        drafts.push(Draft { kind: :code, source: line })
      }
    } else if fence_of(line) is some(fence) {
      open_fence = fence
    } else {
      add_line(edit drafts, line)
    }
  }

  if drafts.last()?.kind == :blank { _ = drafts.pop() }
  drafts.map(draft => Block {
    kind: draft.kind,
    prose: if draft.kind is :code {
      Prose { text: draft.source }
    } else {
      prose.parse(draft.source)
    },
  })
}

// Returns the backticks or tildes with which this line opens or closes a block of code.
fn fence_of(line: Str) -> Str? {
  text = line.trim()
  rest = if text.starts_with("~") { text.trim_start_chars("~") } else { text.trim_start_chars("`") }
  size = text.size - rest.size
  if size >= 3 and not rest.has('`') { text[..size] } else { none }
}

// A sentence, and a link or a title in it, may run over several lines, so those are joined.
fn add_line(edit drafts: List<Draft>, line: Str) {
  next = classify(line)
  edit last = drafts.last() else {
    if next.kind is not :blank { drafts.push(next) }
    return
  }

  match (last.kind, next.kind) {
    (:blank, :blank) => {}
    (:paragraph, :rule) if line.contains("===") => last.kind = :heading(1)
    (:paragraph, :rule) if line.contains("---") => last.kind = :heading(2)
    (:paragraph | :item(_, _), :paragraph) => last.source.add(" {next.source}")
    (:quote, :quote) if not last.source.is_empty() and not next.source.is_empty() =>
      last.source.add(" {next.source}")
    else => drafts.push(next)
  }
}

fn classify(line: Str) -> Draft {
  text = line.trim()
  if text.is_empty() { return Draft { kind: :blank } }
  if text.size >= 3
      and text[0] is '-' | '=' | '*' | '_'
      and text.bytes.all(byte => byte == text[0]) {
    return Draft { kind: :rule }
  }

  if text.strip_prefix(">") is some(quoted) { return Draft { kind: :quote, source: quoted.trim() } }
  if text.starts_with("|") { return Draft { kind: :table_row, source: text } }

  (marker, some(rest)) = text.cut(' ') else return Draft { kind: :paragraph, source: text }
  indent = line.size - line.trim_start().size
  if marker.size <= 6 and marker.bytes.all(byte => byte == '#') {
    Draft { kind: :heading(marker.size), source: rest.trim() }
  } else if marker is "-" | "*" | "+" {
    Draft { kind: :item(indent, "•"), source: rest.trim() }
  } else if marker.size > 1 and marker.trim_start_chars(digits) is "." | ")" {
    Draft { kind: :item(indent, marker), source: rest.trim() }
  } else {
    Draft { kind: :paragraph, source: text }
  }
}
