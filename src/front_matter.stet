// Reads the fields between two lines of --- at the top of a note. It's the part of YAML that notes
// use: `name: value`, `name: [a, b]`, and a list with a dash before each item.

pub data FrontMatter {
  title: Text? = none,
  nicknames: List<Text> = [],
  tags: List<Text> = [],
  // The lines of any other fields, which are shown, and may hold links.
  other_lines: List<Text> = [],
  // How many of the note's lines it takes up.
  line_count: Size = 0,
}

type Field = title | nicknames | tags | other

table field_named(name: Str) -> Field {
  "title"         => :title
  "aliases" or "alias" or "nicknames" or "nickname" => :nicknames
  "tags" or "tag" => :tags
  else            => :other
}

pub fn parse(lines: [Str]) -> FrontMatter {
  if lines.first()?.trim_end() != "---" { return FrontMatter {} }
  size = lines[1..].find_where(line => line.trim_end() == "---") else return FrontMatter {}
  var front = FrontMatter { line_count: size + 2 }, field = Field.other
  for line in lines[1..size + 1] {
    if line.is_blank() { continue }
    if line.trim().strip_prefix("- ") is some(item) and field is :nicknames | :tags {
      front.add(field, unquoted(item))
      continue
    }

    (name, value) = line.cut(':')
    field = field_named(name.lower_ascii())
    match (field, value) {
      (:title, some(title)) => front.add(field, unquoted(title))
      (:nicknames | :tags, some(list)) => for item in list_items(list) { front.add(field, item) }
      else => front.add(:other, line)
    }
  }

  front
}

fn FrontMatter.add(edit self, field: Field, value: Str) {
  if value.is_blank() { return }
  match field {
    :title => @title = value
    :nicknames => @nicknames.push(value)
    :tags => for tag in value.words() { @tags.push(tag.trim_prefix("#")) }
    :other => @other_lines.push(value.replace("\t", "    "))
  }
}

// Splits `a, "b, c"` at the commas that aren't quoted, with or without brackets around it all.
fn list_items(value: Str) -> List<Str> {
  var rest = value.trim().strip_prefix("[")?.strip_suffix("]") else value, items = List<Str>()
  loop {
    rest = rest.trim()
    quoted_size = if rest.get(0) is some('"' | '\'') { rest[1..].find(rest[0]) else 0 } else { 0 }
    comma = quoted_size + rest.bytes[quoted_size..].find_or_end(',')
    items.push(unquoted(rest[..comma]))
    if comma == rest.size { return items }
    rest = rest[comma + 1..]
  }
}

fn unquoted(value: Str) -> Str {
  text = value.trim()
  is_quoted = text.size >= 2 and text[0] is '"' | '\'' and text[text.size - 1] == text[0]
  if is_quoted { text[1..text.size - 1] } else { text }
}

test "lists are written in any of three ways" {
  written =
    each("aliases: [PM, \"Smith, J\"]", "alias: PM, 'Smith, J'", "Nicknames:\n  - PM\n- Smith, J")
  expect parse("---\n{written}\n---\nBody".lines()).nicknames == ["PM", "Smith, J"]
}

test "other fields are kept" {
  expect parse("---\ntitle: \"A: b\"\ntags: #x y/z\nsee:\n  - [[C]]\n---".lines()) == FrontMatter {
    title: "A: b",
    tags: ["x", "y/z"],
    other_lines: ["see:", "  - [[C]]"],
    line_count: 6,
  }
}

test "front matter has to come first, and be closed" {
  expect parse(each("", "---\ntitle: A", "\n---\ntitle: A\n---").lines()) == FrontMatter {}
}
