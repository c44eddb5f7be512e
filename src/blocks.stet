// Splits a note's lines into headings, paragraphs, list items and the like.
import unicode
import ./fences { Fence, Lookahead }
import ./indented
import ./nesting { Nesting }
import ./prose { Prose }
import ./source_line { Line, inside_quotes, is_rule, unquoted }
import ./tabs { Expanded }

pub type Kind =
  | heading(level: Int)
  | paragraph
  | item(indent: Size, bullet: Text)
  | table_row
  | field  // A line of front matter.
  | code
  | indented  // A line that's shown as it's written, like code, but whose links count.
  | rule
  | blank

pub data Block {
  kind: Kind,
  prose: Prose = Prose {},
  // How many quotes it's inside.
  quotes: Size = 0,
  // A heading's text with its markup, which a link may repeat.
  written: Text = "",
}

// A heading in a quote isn't one of the note's own.
pub fn Block.heading_level(self) -> Int? {
  if @kind is :heading(level) and @quotes == 0 { level } else { none }
}

// A rule is drawn as a line, and not as the marks that it was written with.
pub fn Block.shown_text(self) -> Str {
  if @kind is :rule { "" } else { @prose.text }
}

// A command isn't cut at its full stops.
pub fn Block.is_one_sentence(self) -> Bool { @kind is :code | :indented }

// A block whose markup hasn't been read yet, since more lines may join it.
type Draft {
  kind: Kind,
  source: Text = "",
  quotes: Size,
  // Whether an underline would make it a heading, which all of its lines have to allow.
  may_be_heading: Bool = true,
  // Whether it ends in a colon, and has an indented block under it.
  is_lead_in: Bool = false,
}

fn Draft.block(self, take text: Prose) -> Block {
  written = if @kind is :heading(_) { @source } else { "" }
  Block { kind: @kind, prose: text, quotes: @quotes, written }
}

fn Draft.ends_in_colon(self) -> Bool {
  if @kind is not :paragraph | :item(_, _) { return false }
  var text = unicode.trim(@source)
  text.next_back() is some(':' | '：')
}

// What a line comes after. A `divider` is a heading, a rule or a closing fence, but a fence that's
// in an indented block counts as a part of that.
type Above = blank(count: Size) | paragraph | divider | indented | other

// Whether a line is read for its structure, or is a part of an indented block.
type Role = structure | indented(has_lead_in: Bool)

// Whether a line has become a part of the paragraph above it.
type Joining = joined | apart

type Parser {
  drafts: List<Draft> = [],
  fence: Fence? = none,
  // The quotes and list items that are open.
  containers: List<nesting.Container> = [],
  above: Above = :blank(0),
  lookahead: Lookahead = Lookahead.new(),
}

pub fn parse(lines: [Str]) -> List<Block> {
  var parser = Parser {}
  expanded = lines.map(line => tabs.expand(line))
  for index, line in expanded { parser.read(line, expanded[index + 1..]) }
  if parser.drafts.last()?.kind == :blank { _ = parser.drafts.pop() }
  blocks_of(parser.drafts)
}

// Reads the markup of each draft. An indented block's lines are read together, with any lead-in.
fn blocks_of(drafts: [Draft]) -> List<Block> {
  var blocks = List<Block>()
  while drafts.get(blocks.size) is some(first) {
    if first.is_lead_in or first.kind is :indented {
      below = drafts[blocks.size + 1..]
      size = below.find_where(draft => draft.kind is not :indented) else below.size
      sources = drafts[blocks.size..][..1 + size].map(draft => draft.source[..])
      texts = if first.is_lead_in {
        indented.parse_with_lead_in(sources[0], sources[1..])
      } else {
        indented.parse(sources)
      }

      for text in take texts { blocks.push(drafts[blocks.size].block(text)) }
    } else if first.kind is :code {
      blocks.push(first.block(Prose { text: first.source }))
    } else {
      blocks.push(first.block(prose.parse(first.source)))
    }
  }

  blocks
}

fn Parser.read(edit self, source: Expanded, below: [Expanded]) {
  if @fence is some(fence) and inside_quotes(source.text, fence.quotes) is some(code) {
    return @read_code(code, fence)
  }

  var line = Line.new(source)
  inside = Nesting.new(@containers, line.margin)
  rest = unquoted(source.text, inside.quotes)
  if @is_wrapped_number(line, inside) {
    line = Line { ..line, text: rest.trim(), quotes: inside.quotes, bullets: [] }
  }

  role = @role_of(line, inside)
  @fence = @fence_opened_by(line, role, below)
  if @fence is not none {
    @add_opening_fence(line, role)
  } else if role is :indented(has_lead_in) {
    @add_indented(rest, inside.quotes, has_lead_in)
  } else if @add_line(line) is :joined {
    return  // A paragraph's later lines needn't repeat its margin.
  }

  @containers.truncate(inside.depth)
  @containers.extend(inside.new_quotes)
  if role is :structure { @containers.extend(inside.opened) }
}

fn Parser.read_code(edit self, code: Str, fence: Fence) {
  if fence.is_closed_by(code) {
    @fence = none
    if @above is not :indented { @above = :divider }
  } else {
    @drafts.push(Draft { kind: :code, source: code, quotes: fence.quotes })
  }
}

// A list may break into a paragraph at 1. Any other number has only wrapped to the start of a line.
fn Parser.is_wrapped_number(self, line: Line, inside: Nesting) -> Bool {
  @above is :paragraph and inside.starts_list and line.bullets[0] is not "•" | "1." | "1)"
}

fn Parser.role_of(self, line: Line, inside: Nesting) -> Role {
  if not inside.is_four_further_in { return :structure }
  has_lead_in = @drafts.last()?.ends_in_colon() == true
  is_in_block = match @above {
    :blank(_) | :indented => true
    _ if Fence.of(line) is not none or line.is_table_row() => false
    :divider => true
    :paragraph => has_lead_in and line.bullets.is_empty() and line.quotes == inside.quotes
    :other => false
  }

  if is_in_block { :indented(has_lead_in) } else { :structure }
}

// In the middle of an indented block, marks that the block doesn't close are just text, as a
// traceback's tildes are.
fn Parser.fence_opened_by(edit self, line: Line, role: Role, below: [Expanded]) -> Fence? {
  fence = try Fence.of(line)
  is_mid_block = role is :indented(_) and @above is :indented
  if is_mid_block and not @lookahead.closes_in_block(fence, below) { none } else { fence }
}

// A fence isn't shown, but any bullets before it are.
fn Parser.add_opening_fence(edit self, line: Line, role: Role) {
  if not line.bullets.is_empty() { @drafts.push(classify(Line { ..line, text: "" })) }
  @above = if role is :indented(_) { :indented } else { :other }
}

fn Parser.add_indented(edit self, source: Str, quotes: Size, has_lead_in: Bool) {
  if has_lead_in { @drafts[@drafts.size - 1].is_lead_in = true }

  // Elsewhere a run of blank lines is one block, but inside an indented block they're all kept.
  if @above is :blank(count) and @drafts.get(@drafts.size - 2)?.kind == :indented {
    @drafts.grow_by(count - 1, @drafts[@drafts.size - 1])
  }

  @drafts.push(Draft { kind: :indented, source, quotes })
  @above = :indented
}

// A sentence, and a link or a title in it, may run over several lines, so those are joined. The
// later ones needn't repeat the marks of a quote.
fn Parser.add_line(edit self, line: Line) -> Joining {
  next = classify(line)
  if edit @drafts.last() is some(last) {
    match (last.kind, next.kind) {
      (:paragraph | :item(_, _), :paragraph) if next.quotes <= last.quotes => {
        last.source.add(" {next.source}")
        if not line.may_be_heading { last.may_be_heading = false }
        @above = :paragraph
        return :joined
      }
      (:paragraph, :rule) if underlined_level(last, line) is some(level) =>
        last.kind = :heading(level)
      (:blank, :blank) => last.quotes = min(last.quotes, next.quotes)
      else => @drafts.push(next)
    }
  } else if next.kind is not :blank {
    @drafts.push(next)
  }

  @above = match @drafts.last()?.kind {
    none | some(:blank) => :blank(if @above is :blank(earlier) { earlier + 1 } else { 1 })
    some(:paragraph | :item(_, _)) => :paragraph
    some(:heading(_) | :rule) => :divider
    else => :other
  }

  :apart
}

// Returns the level of heading that a rule makes of the paragraph above it, if it underlines that.
fn underlined_level(paragraph: Draft, rule: Line) -> Int? {
  can_underline = paragraph.may_be_heading
    and rule.may_be_heading
    and rule.quotes == paragraph.quotes
    and not rule.text.has(' ')
  match rule.text[0] {
    '=' if can_underline => 1
    '-' if can_underline => 2
    else => none
  }
}

fn classify(line: Line) -> Draft {
  (text, quotes) = (line.text, line.quotes)
  if not line.bullets.is_empty() {
    return Draft { kind: :item(line.indent, line.bullets.join(" ")), source: text, quotes }
  }

  if text.is_empty() { return Draft { kind: :blank, quotes } }
  if is_rule(text) { return Draft { kind: :rule, quotes } }
  if line.may_be_heading
      and text.cut(' ') is (marker, some(rest))
      and marker.size <= 6
      and is_hashes(marker) {
    // It may end in hashes too.
    source = if rest.cut_last(' ') is (name, some(end)) and is_hashes(end) { name } else { rest }
    return Draft { kind: :heading(marker.size), source: source.trim(), quotes }
  }

  kind: Kind = if line.is_table_row() { :table_row } else { :paragraph }
  Draft { kind, source: text, quotes, may_be_heading: line.may_be_heading }
}

fn is_hashes(word: Str) -> Bool { word.bytes.all(byte => byte == '#') }
