// The matches of a search on a page.
import ./layout { Row }
import ./library { Library }
import ./matches
import ./page { Line }
import ./spans { Span }

pub data Match { line: Size, span: Span }

// Returns them in order, with those in embedded sections. An embed's caption and notice have none.
pub fn find(library: Library, lines: [Line], terms: [Text]) -> List<Match> {
  claim if terms.is_empty() { result.is_empty() }

  var found = List<Match>()
  if terms.is_empty() { return found }
  for index, line in lines {
    if line.content is not :block { continue }
    for span in matches.find(library.block(line.place).shown_text(), terms) {
      found.push(Match { line: index, span })
    }
  }

  found
}

// Returns the position of the first match that's on a row, and of the first that's after it.
pub fn on_row(all: [Match], row: Row) -> (Size, Size) {
  (
    all.partition_point(each => (each.line, each.span.end) <= (row.line, row.span.start)),
    all.partition_point(each => (each.line, each.span.start) < (row.line, row.span.end)),
  )
}
