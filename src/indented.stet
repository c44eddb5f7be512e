// Reads the lines of an indented block. Each is shown as it's written, but a link may wrap from one
// to the next.
import ./prose { Link, Mark, Prose }
import ./spans { Span }

pub fn parse(lines: [Str]) -> List<Prose> {
  var all = lines.map(line => prose.parse_as_written(line))
  add_joined_links(edit all)
  all
}

// Reads a block with the paragraph that leads into it, which comes first in the result. The block
// keeps its own links, and gets any that the two have only when they're joined.
pub fn parse_with_lead_in(lead_in: Str, lines: [Str]) -> List<Prose> {
  var all = parse(lines)
  all.insert(0, prose.parse_as_written(lead_in))
  add_joined_links(edit all)
  all[0] = parse_lead_in(lead_in, all[0].links.last_where(link => link.span.end == lead_in.size))
  all
}

// It's an ordinary paragraph, except that a link which wraps into the block is as it's written.
fn parse_lead_in(source: Str, wrapped: Link?) -> Prose {
  link = wrapped else return prose.parse(source)
  var paragraph = prose.parse(source[..link.span.start])
  start = paragraph.text.size
  paragraph.text.add(link.span.of(source))
  paragraph.links.push(Link { ..link, span: Span { start, end: paragraph.text.size } })
  paragraph
}

// A link that wraps belongs to its first line, and only the joined lines have it.
fn add_joined_links(edit all: [Prose]) {
  joined = all.map(line => line.text[..]).join(" ")
  var row: Size = 0, row_start: Size = 0
  for link in prose.parse_as_written(joined).links {
    while link.span.start > row_start + all[row].text.size {
      (row, row_start) = (row + 1, row_start + all[row].text.size + 1)
    }

    (end, size) = (link.span.end - row_start, all[row].text.size)
    span = Span { start: link.span.start - row_start, end: min(end, size) }
    position = all[row].links.partition_point(own => own.span.end <= span.start)
    if all[row].links.get(position)?.span.overlaps(span) == true { continue }
    all[row].marks.retain(mark => not mark.span.overlaps(span))
    all[row].links.insert(position, Link { ..link, span })
    mark_rest_of_link(edit all[row + 1..], end - size - 1)
  }
}

// Marks the first `size` bytes of the joined lines.
fn mark_rest_of_link(edit lines: [Prose], size: Int) {
  var left = size
  for edit line in lines {
    if left <= 0 { break }
    span = Span {
      start: line.text.size - line.text.trim_start().size,
      end: min(left, line.text.size),
    }

    line.marks.retain(mark => not mark.span.overlaps(span))
    line.marks.push(Mark { span, kind: :rest_of_link })
    left -= line.text.size + 1
  }
}
