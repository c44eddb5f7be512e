// Reads the markup inside one paragraph: links, embeds, tags, code, URLs and emphasis.
import unicode
import ./characters { is_alphanumeric, is_invisible }
import ./emails
import ./spans { Span }

// `target` is what was written before any `|`, such as "Deploys#Rollback".
pub data Link { span: Span, target: Text, is_embed: Bool = false }

// What's literal is never a mention.
pub table MarkKind | is_literal: Bool {
  code             | true
  url              | true
  tag              | true
  rest_of_link     | true
  strong           | false
  emphasis         | false
}

pub data Mark { span: Span, kind: MarkKind }

// `text` is what the reader sees. The links are in order, and don't overlap.
pub data Prose { text: Text = "", links: List<Link> = [], marks: List<Mark> = [] }

// Returns the tags, without their `#`.
pub fn Prose.tags(self) -> List<Text> {
  @marks.filter(mark => mark.kind is :tag).map(mark => "{mark.span.of(@text)[1..]}")
}

type Role =
  | plain
  | literal(MarkKind)
  | link(target: Str, is_embed: Bool)
  | delimiter(can_open: Bool, can_close: Bool)

// What one stretch of the source shows, and where in the source it ends.
type Piece { shown: Str, role: Role, end: Size }

const escapable = ascii_set("\\`*_[]#!|")
const scheme_bytes = ascii_set_where(c => c is 'a'..='z' | 'A'..='Z' | '0'..='9' | '+')

pub fn parse(source: Str) -> Prose {
  pieces = split(source)
  partners = pair_delimiters(pieces)
  var prose = Prose {}, starts = List<Size>()
  for index, piece in pieces {
    start = prose.text.size
    starts.push(start)
    if partners.get(index) is some(partner) {
      kind: MarkKind = if piece.shown.size == 1 { :emphasis } else { :strong }
      if partner < index {
        prose.marks.push(Mark { span: Span { start: starts[partner], end: start }, kind })
      }

      continue
    }

    prose.text.add(piece.shown)
    prose.record(piece.role, Span { start, end: prose.text.size })
  }

  prose
}

// Finds the same links and literal marks, but keeps every character. So a link's span takes in its
// brackets, and nothing is in emphasis.
pub fn parse_as_written(source: Str) -> Prose {
  var prose = Prose { text: source }, start: Size = 0
  for piece in split(source) {
    prose.record(piece.role, Span { start, end: piece.end })
    start = piece.end
  }

  prose
}

fn Prose.record(edit self, role: Role, span: Span) {
  match role {
    :literal(kind) => @marks.push(Mark { span, kind })
    :link(target, is_embed) => @links.push(Link { span, target, is_embed })
    :plain | :delimiter(_, _) => {}
  }
}

fn split(source: Str) -> List<Piece> {
  is_in_email: List<Bool> = if source.has('@') { emails.insides(source) } else { [] }
  var pieces = List<Piece>(), plain_start: Size = 0, at: Size = 0
  while at < source.size {
    piece = markup_at(source, at, is_in_email.get(at + 1) == true) else {
      at += 1
      continue
    }

    pieces.push(Piece { shown: source[plain_start..at], role: :plain, end: at })
    (plain_start, at) = (piece.end, piece.end)
    pieces.push(piece)
  }

  pieces.push(Piece { shown: source[plain_start..], role: :plain, end: source.size })
  pieces
}

fn markup_at(source: Str, at: Size, is_in_email: Bool) -> Piece? {
  match source[at] {
    '\\' if source.get(at + 1) is some(next) and escapable.has(next) => Piece {
      shown: source[at + 1..at + 2],
      role: :plain,
      end: at + 2,
    }
    '`' => code_at(source, at)
    '[' => link_at(source, at, is_embed: false)
    '!' => link_at(source, at + 1, is_embed: true)
    '#' => tag_at(source, at)
    '*' | '_' => delimiter_at(source, at)
    '(' if source[..at].ends_with("]") and not source[..at].ends_with("]]") => url_from(source, at)
    _ if starts_url(source, at, is_in_email) => url_from(source, at)
    else => none
  }
}

// Returns where the run of the byte at `at` ends.
fn run_end(source: Str, at: Size) -> Size {
  var end = at
  while source.get(end) == source[at] { end += 1 }
  end
}

// Code ends at the next run of as many backticks as opened it.
fn code_at(source: Str, at: Size) -> Piece {
  start = run_end(source, at)
  var end = start
  while source[end..].find('`') is some(distance) {
    close = end + distance
    end = run_end(source, close)
    if end - close == start - at {
      return Piece { shown: source[start..close], role: :literal(:code), end }
    }
  }

  Piece { shown: source[at..start], role: :plain, end: start }
}

fn link_at(source: Str, at: Size, is_embed: Bool) -> Piece? {
  rest = try source[at..].strip_prefix("[[")
  var inside = try rest.cut_text("[[").0.find_bytes("]]").map(size => rest[..size])

  // The first bracket of [[[a]], b] is outside the link, but the last of [[a [b]]] closes it.
  if inside.starts_with("[") and not inside[1..].cut('[').0.has(']') { return none }
  if inside.count("[") > inside.count("]") and rest[inside.size..].starts_with("]]]") {
    inside = rest[..inside.size + 1]
  }

  (written, label) = inside.cut('|')
  target = unicode.trim(written.trim_suffix("\\"))  // In a table, the bar is written \|.
  if target.is_empty() { return none }

  shown = if label is some(text) and not text.is_blank() { text.trim() } else { target }
  Piece { shown, role: :link(target, is_embed), end: at + inside.size + 4 }
}

pub fn starts_with_tag(word: Str) -> Bool { word.starts_with("#") and tag_at(word, 0) is not none }

// A number such as #12 isn't a tag.
fn tag_at(source: Str, at: Size) -> Piece? {
  if not can_precede_tag(source[..at]) { return none }
  (written, _) = unicode.split_prefix_where(
    source[at + 1..],
    c => is_alphanumeric(c) or is_invisible(c) or c is '_' | '-' | '/',
  )
  (name, _) = unicode.split_suffix_where(written, c => c is '/' | '_' or is_invisible(c))
  if name.bytes.all(byte => byte.is_digit() or byte is '-' | '/') { return none }

  end = at + 1 + name.size
  Piece { shown: source[at..end], role: :literal(:tag), end }
}

// A tag may follow underscores only if they could open emphasis, so a_#no isn't a tag.
fn can_precede_tag(before: Str) -> Bool {
  var rest = before
  previous = rest.next_back() else ' '
  if previous != '_' { return previous.is_space() or previous is '(' | '*' }

  rest = unicode.split_suffix_where(rest, c => c == '_' or is_invisible(c)).0
  outside = rest.next_back() else ' '
  not is_alphanumeric(outside) and outside != '\\'
}

fn starts_url(source: Str, at: Size, is_in_email: Bool) -> Bool {
  if not scheme_bytes.has(source[at]) or (at > 0 and scheme_bytes.has(source[at - 1])) {
    return false
  }

  source[source.skip(at, scheme_bytes)..].starts_with("://")
    or (source[at..].starts_with("www.") and not is_in_email)
}

// Chinese and Japanese put no space after a URL, so their punctuation ends one.
fn ends_url(c: Char) -> Bool {
  c.is_space() or c is '<' | '>' | '`' | '|' | '、' | '。' | '，' | '！' | '？' | '（' | '）' | '」'
}

// Reads a URL, or the (destination) of a Markdown link.
fn url_from(source: Str, at: Size) -> Piece {
  var rest = source[at..], end = at
  while not rest.starts_with("[[") and not rest.starts_with("**") {
    c = rest.next_char() else break
    if ends_url(c) { break }

    // At its end, these belong to the sentence or to emphasis.
    if not c is '*' | '_' | '.' | ',' | ';' | ':' | '!' | '?' | ')' {
      end = source.size - rest.size
    }

    if c == ')' and source[at] == '(' {
      end = source.size - rest.size
      break
    }
  }

  Piece { shown: source[at..end], role: :literal(:url), end }
}

// A run of * or _ counts only at the edge of a word, so snake_case and 2 * 3 stay as they are.
fn delimiter_at(source: Str, at: Size) -> Piece {
  end = run_end(source, at)
  var before = source[..at], after = source[end..]
  previous = before.next_back() else ' '
  next = after.next_char() else ' '
  can_open = not next.is_space() and not is_alphanumeric(previous)
  can_close = not previous.is_space() and not is_alphanumeric(next)
  Piece { shown: source[at..end], role: :delimiter(can_open, can_close), end }
}

// Maps the position of each delimiter that has a partner to the partner's.
fn pair_delimiters(pieces: [Piece]) -> Map<Int, Int> {
  var partners = Map<Int, Int>(), open = Map<Text, Int>()
  for index, piece in pieces {
    :delimiter(can_open, can_close) = piece.role else continue
    if can_close and open.swap_remove(piece.shown) is some(opener) {
      partners[opener] = index
      partners[index] = opener
    } else if can_open {
      open[piece.shown] = index
    }
  }

  partners
}
