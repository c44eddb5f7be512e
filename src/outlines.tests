// Helpers for the tests of how a note is split into blocks.
import ./blocks { Kind }

pub fn outline(text: Str) -> List<(Kind, Text)> {
  blocks.parse(text.lines()).map(block => (block.kind, block.prose.text))
}

// Each is written with `first` before its first line, and `rest` before the others.
pub table Container | first: Str | rest: Str {
  quoted            | "> "       | "> "
  tight_quoted      | ">"        | ">"
  bulleted          | "- "       | "  "
  numbered          | "10. "     | "    "
}
