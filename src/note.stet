// One note, as it's read from its file. It knows nothing of the others.
import ./blocks { Block }
import ./front_matter
import ./names
import ./prose

// Without these limits, one name of thousands of words or levels would stall the start.
const max_mention_length = 200
const max_tag_levels = 20

// A range of a note's blocks.
pub data Section { start: Size, end: Size }

pub data Note {
  // Where the file is below the folder, as in "ops/Deploys.md".
  path: Text,
  // All that the file says, whatever its encoding and its line endings.
  text: Text,
  title: Text,
  // The title with any markup that its heading has.
  written_title: Text,
  nicknames: List<Text>,
  // Each tag's key, as in "ops/on-call".
  tags: List<Text>,
  blocks: List<Block>,
  // The section under each heading, by the heading's key. Of two that are alike, the first counts.
  sections: Map<Text, Section>,
}

pub fn parse(path: Str, text: Str) -> Note {
  plain = text.trim_prefix("\u{feff}").replace("\r\n", "\n").replace("\r", "\n")
  lines = plain.lines()
  front = front_matter.parse(lines)
  body = blocks.parse(lines[front.line_count..])
  heading = if front.title is none { opening_heading(body) } else { none }
  title = front.title else heading?.prose.text else file_stem(path)

  var all = front.other_lines.map(line => Block { kind: :field, prose: prose.parse(line) })
  if not all.is_empty() { all.push(Block { kind: :blank }) }
  all.append(body)

  tags = (front.tags + all.flat_map(block => block.prose.tags())).map(tag => tag_key(tag))
  Note {
    path,
    text: plain,
    written_title: heading?.written else title,
    title,
    nicknames: front.nicknames,
    tags: Set.of(tags.filter(tag => not tag.is_empty())).keys(),
    sections: sections_of(all),
    blocks: all,
  }
}

pub fn tag_key(tag: Str) -> Text {
  names.key(tag)
    .split('/')
    .filter(part => not part.is_empty())
    .first_items(max_tag_levels)
    .join("/")
}

// The names by which people know this note.
pub fn Note.spoken_names(self) -> List<Text> { [@title] + @nicknames }

// The names by which prose mentions this note.
pub fn Note.mention_names(self) -> List<Text> {
  @spoken_names().filter(name => names.length(name) <= max_mention_length)
}

// The names by which a link reaches this note. A path tells apart notes whose titles are alike.
pub fn Note.link_names(self) -> List<Text> {
  claim result.has(@title) and result.has(@path) and every name in @nicknames { result.has(name) }

  stem = @path.cut_last('.').0
  var all = @spoken_names()
  all.push_unique(@written_title)
  all + [file_stem(@path), stem, "/{stem}", file_name(@path), @path, "/{@path}"]
}

pub fn Note.whole(self) -> Section { Section { start: 0, end: @blocks.size } }

pub fn Note.section(self, heading: Str) -> Section? { @sections.get(names.key(heading)) }

fn file_name(path: Str) -> Text { path.cut_last('/').1 else path }

fn file_stem(path: Str) -> Text { file_name(path).cut_last('.').0 }

// A top-level heading is a title only if it comes first and has no peers.
fn opening_heading(body: [Block]) -> Block? {
  first = try body.first()
  is_title = first.heading_level() == 1 and body.count(block => block.heading_level() == 1) == 1
  if is_title and not first.prose.text.is_blank() { first } else { none }
}

// A section runs from its heading to the next one that's as high or higher.
fn sections_of(all: [Block]) -> Map<Text, Section> {
  var sections = Map<Text, Section>()
  for start, block in all {
    level = block.heading_level() else continue
    below = all[start + 1..]
    var size = below.find_where(next => next.heading_level() is some(other) and other <= level)
      else below.size
    if size > 0 and below[size - 1].kind is :blank { size -= 1 }
    section = Section { start, end: start + 1 + size }
    _ = sections.get_or_insert(names.key(block.prose.text), section)
    _ = sections.get_or_insert(names.key(block.written), section)
  }

  sections
}
