// Splits a note's lines into headings, paragraphs, list items and the like.
import unicode
import ./characters
import ./indented
import ./nesting { Margin, Nesting }
import ./prose { Prose }
import ./tabs { Expanded }

pub type Kind =
  | heading(level: Int)
  | paragraph
  | item(indent: Size, bullet: Text)
  | table_row
  | field  // A line of front matter.
  | code
  | indented  // A line that's shown as it's written, like code, but whose links count.
  | rule
  | blank

pub data Block {
  kind: Kind,
  prose: Prose = Prose {},
  // How many quotes it's inside.
  quotes: Size = 0,
  // A heading's text with its markup, which a link may repeat.
  written: Text = "",
}

// A heading in a quote isn't one of the note's own.
pub fn Block.heading_level(self) -> Int? {
  if @kind is :heading(level) and @quotes == 0 { level } else { none }
}

// A rule is drawn as a line, and not as the marks that it was written with.
pub fn Block.shown_text(self) -> Str {
  if @kind is :rule { "" } else { @prose.text }
}

// A command isn't cut at its full stops.
pub fn Block.is_one_sentence(self) -> Bool { @kind is :code | :indented }

// A block whose markup hasn't been read yet, since more lines may join it.
type Draft {
  kind: Kind,
  source: Text = "",
  quotes: Size,
  has_indented_line: Bool = false,
  // Whether it ends in a colon, and has an indented block under it.
  is_lead_in: Bool = false,
}

fn Draft.block(self, take text: Prose) -> Block {
  written = if @kind is :heading(_) { @source } else { "" }
  Block { kind: @kind, prose: text, quotes: @quotes, written }
}

fn Draft.ends_in_colon(self) -> Bool {
  if @kind is not :paragraph | :item(_, _) { return false }
  var text = unicode.trim(@source)
  text.next_back() is some(':' | '：')
}

// A line, split from the marks of quotes and items that it starts with. `indent` and `column` are
// where its first bullet and its text start, counting from the last quote's mark.
type Line {
  text: Str,
  quotes: Size = 0,
  bullets: List<Str> = [],
  indent: Size,
  column: Size,
  // Whether it's indented by four columns or more, before or after the mark of any quote.
  is_indented: Bool,
  margin: Margin = Margin {},
}

// What opened a block of code, and where.
type Fence { marks: Text, quotes: Size, column: Size }

const digits = ascii_set("0123456789")

// What a line comes after. A `divider` is a heading, a rule or a closing fence, but a fence that's
// in an indented block counts as a part of that.
type Above = blank(count: Size) | paragraph | divider | indented | other

// Whether a line is read for its structure, or is a part of an indented block.
type Role = structure | indented(has_lead_in: Bool)

type Parser {
  drafts: List<Draft> = [],
  fence: Fence? = none,
  // The quotes and list items that are open.
  containers: List<nesting.Container> = [],
  above: Above = :blank(0),
  // For each fence that an indented block didn't close, how many lines come after that block. A log
  // may have thousands of tracebacks, and they mustn't each look through the rest of it.
  unclosed: Map<Fence, Size> = Map(),
}

pub fn parse(lines: [Str]) -> List<Block> {
  var parser = Parser {}
  expanded = lines.map(line => tabs.expand(line))
  for index, line in expanded { parser.read(line, expanded[index + 1..]) }
  if parser.drafts.last()?.kind == :blank { _ = parser.drafts.pop() }
  blocks_of(parser.drafts)
}

// Reads the markup of each draft. An indented block's lines are read together, with any lead-in.
fn blocks_of(drafts: [Draft]) -> List<Block> {
  var blocks = List<Block>()
  while drafts.get(blocks.size) is some(first) {
    if first.is_lead_in or first.kind is :indented {
      below = drafts[blocks.size + 1..]
      size = below.find_where(draft => draft.kind is not :indented) else below.size
      sources = drafts[blocks.size..][..1 + size].map(draft => draft.source[..])
      texts = if first.is_lead_in {
        indented.parse_with_lead_in(sources[0], sources[1..])
      } else {
        indented.parse(sources)
      }

      for text in take texts { blocks.push(drafts[blocks.size].block(text)) }
    } else if first.kind is :code {
      blocks.push(first.block(Prose { text: first.source }))
    } else {
      blocks.push(first.block(prose.parse(first.source)))
    }
  }

  blocks
}

fn Parser.read(edit self, source: Expanded, below: [Expanded]) {
  written = source.text
  if @fence is some(fence) and inside_quotes(written, fence.quotes) is some(code) {
    if fence.is_closed_by(code) {
      @fence = none
      if @above is not :indented { @above = :divider }
    } else {
      @drafts.push(Draft { kind: :code, source: code, quotes: fence.quotes })
    }

    return
  }

  var line = Line.new(source)
  inside = Nesting.new(@containers, line.margin)
  quotes = inside.quotes

  // Any other number has only wrapped to the start of a line.
  if @above is :paragraph and inside.starts_list and line.bullets[0] is not "•" | "1." | "1)" {
    line = Line { ..line, text: unquoted(written, quotes).trim(), quotes, bullets: [] }
  }

  role = @role_of(line, inside)
  is_indented = role is :indented(_)
  @fence =
    fence_of(line.text).map(marks => Fence { marks, quotes: line.quotes, column: line.column })
  if is_indented
      and @above is :indented
      and @fence is some(fence)
      and not @closes_in_block(fence, below) {
    @fence = none
  }

  count = @drafts.size
  if @fence is not none {
    if not line.bullets.is_empty() { @drafts.push(classify(Line { ..line, text: "" })) }
  } else if role is :indented(has_lead_in) {
    @add_indented(unquoted(written, quotes), quotes, has_lead_in)
  } else {
    add_line(edit @drafts, line)
  }

  @above = match @drafts.last()?.kind {
    _ if is_indented => :indented
    _ if @fence is not none => :other
    none | some(:blank) => :blank(if @above is :blank(earlier) { earlier + 1 } else { 1 })
    some(:paragraph | :item(_, _)) => :paragraph
    some(:heading(_) | :rule) => :divider
    else => :other
  }

  // A paragraph's later lines needn't repeat its margin.
  if @above is :paragraph and @drafts.size == count { return }
  @containers.truncate(inside.depth)
  @containers.extend(inside.new_quotes)
  if not is_indented { @containers.extend(inside.opened) }
}

fn Parser.role_of(self, line: Line, inside: Nesting) -> Role {
  if not inside.is_indented { return :structure }
  has_lead_in = @drafts.last()?.ends_in_colon() == true
  is_in_block = match @above {
    :blank(_) | :indented => true
    _ if fence_of(line.text) is not none or classify(line).kind is :table_row => false
    :divider => true
    :paragraph => has_lead_in and line.bullets.is_empty() and line.quotes == inside.quotes
    :other => false
  }

  if is_in_block { :indented(has_lead_in) } else { :structure }
}

fn Parser.add_indented(edit self, source: Str, quotes: Size, has_lead_in: Bool) {
  if has_lead_in { @drafts[@drafts.size - 1].is_lead_in = true }

  // Elsewhere a run of blank lines is one block, but inside an indented block they're all kept.
  if @above is :blank(count) and @drafts.get(@drafts.size - 2)?.kind == :indented {
    @drafts.grow_by(count - 1, @drafts[@drafts.size - 1])
  }

  @drafts.push(Draft { kind: :indented, source, quotes })
}

fn Line.new(source: Expanded) -> Line {
  written = source.text[..]
  var rest = written, quoted = written, quotes: Size = 0, bullets = List<Str>()
  var marks = List<nesting.Container>(), is_indented = indent_of(written) >= 4
  end = written.trim_end().size
  loop {
    start = source.column_at(end - rest.trim().size)
    if inside_quotes(rest, 1) is some(inside) {
      (rest, quoted) = (inside, inside)
      quotes += 1
      if indent_of(inside) >= 4 { is_indented = true }
      marks.push(nesting.Container { is_quote: true, mark: start, text: start + 2 })
    } else if rest.trim().cut(' ') is (marker, some(inside))
        and bullet_for(marker) is some(bullet)
        and not (bullets.is_empty() and is_rule(rest.trim())) {
      rest = inside
      bullets.push(bullet)
      text = source.column_at(end - inside.trim().size)
      marks.push(nesting.Container { is_quote: false, mark: start, text })
    } else {
      text = rest.trim()
      column = quoted.trim_end().size - text.size
      margin = Margin { marks, text: if text.is_empty() { none } else { start } }
      return Line { text, quotes, bullets, indent: indent_of(quoted), column, is_indented, margin }
    }
  }
}

fn indent_of(text: Str) -> Size { text.size - text.trim_start().size }

// Returns none if the line isn't inside that many.
fn inside_quotes(line: Str, quotes: Size) -> Str? {
  var rest = line
  for _ in 0..quotes {
    rest = (try characters.after_symbol(rest.trim_start(), ">")).trim_prefix(" ")
  }

  rest
}

fn unquoted(line: Str, quotes: Size) -> Str {
  inside_quotes(line, quotes) else panic("the line has that many marks")
}

fn bullet_for(marker: Str) -> Str? {
  if marker is "-" | "*" | "+" { return "•" }
  if marker.size > 1 and marker.trim_start_chars(digits) is "." | ")" { marker } else { none }
}

// Returns the backticks or tildes with which this text opens or closes a block of code.
fn fence_of(text: Str) -> Str? {
  rest = if text.starts_with("~") { text.trim_start_chars("~") } else { text.trim_start_chars("`") }
  size = text.size - rest.size
  if size >= 3 and not rest.has('`') { text[..size] } else { none }
}

// A fence that's four columns further in is part of the code.
fn Fence.is_closed_by(self, code: Str) -> Bool {
  text = code.trim()
  text.starts_with(@marks) and fence_of(text) == text and indent_of(code) < @column + 4
}

// Says whether a fence is closed before the indented block that it's in has ended. Otherwise its
// marks are just text, as a traceback's tildes are.
fn Parser.closes_in_block(edit self, fence: Fence, below: [Expanded]) -> Bool {
  if @unclosed.get(fence) is some(after) and below.size >= after { return false }

  var rest = below
  while rest.first() is some(line) {
    code = inside_quotes(line.text, fence.quotes) else break
    if fence.is_closed_by(code) { return true }
    if not code.is_blank() and indent_of(code) < 4 { break }
    rest = rest[1..]
  }

  @unclosed[fence] = rest.size
  false
}

// A sentence, and a link or a title in it, may run over several lines, so those are joined. The
// later ones needn't repeat the marks of a quote.
fn add_line(edit drafts: List<Draft>, line: Line) {
  next = classify(line)
  edit last = drafts.last() else {
    if next.kind is not :blank { drafts.push(next) }
    return
  }

  can_underline = next.quotes == last.quotes
    and not line.text.has(' ')
    and not (line.is_indented or last.has_indented_line)
  match (last.kind, next.kind) {
    (:blank, :blank) => last.quotes = min(last.quotes, next.quotes)
    (:paragraph, :rule) if can_underline and line.text.starts_with("=") => last.kind = :heading(1)
    (:paragraph, :rule) if can_underline and line.text.starts_with("-") => last.kind = :heading(2)
    (:paragraph | :item(_, _), :paragraph) if next.quotes <= last.quotes => {
      last.source.add(" {next.source}")
      if line.is_indented { last.has_indented_line = true }
    }
    else => drafts.push(next)
  }
}

fn classify(line: Line) -> Draft {
  (text, quotes) = (line.text, line.quotes)
  if not line.bullets.is_empty() {
    return Draft { kind: :item(line.indent, line.bullets.join(" ")), source: text, quotes }
  }

  if text.is_empty() { return Draft { kind: :blank, quotes } }
  if is_rule(text) { return Draft { kind: :rule, quotes } }
  if not line.is_indented
      and text.cut(' ') is (marker, some(rest))
      and marker.size <= 6
      and is_hashes(marker) {
    // It may end in hashes too.
    source = if rest.cut_last(' ') is (name, some(end)) and is_hashes(end) { name } else { rest }
    return Draft { kind: :heading(marker.size), source: source.trim(), quotes }
  }

  kind: Kind = if text.starts_with("|") { :table_row } else { :paragraph }
  Draft { kind, source: text, quotes, has_indented_line: line.is_indented }
}

// A rule is three or more of one mark. There may be spaces between them, unless it's =.
fn is_rule(text: Str) -> Bool {
  mark = text.get(0) else return false
  mark is '-' | '=' | '*' | '_'
    and text.bytes.all(byte => byte == mark or (byte == ' ' and mark != '='))
    and text.bytes.count(byte => byte == mark) >= 3
}

fn is_hashes(word: Str) -> Bool { word.bytes.all(byte => byte == '#') }
