// Reads the fields between two lines of --- at the top of a note. It's the part of YAML that notes
// use: `name: value`, `name: [a, b]`, and a list with a dash before each item. Any may wrap.

pub data FrontMatter {
  title: Text? = none,
  nicknames: List<Text> = [],
  tags: List<Text> = [],
  // The lines that are shown: those of any other field, or one with a link or a line of comment.
  other_lines: List<Text> = [],
  // How many of the note's lines it takes up.
  line_count: Size = 0,
}

type Field = title | nicknames | tags | other

table field_named(name: Str) -> Field {
  "title"         => :title
  "aliases" or "alias" or "nicknames" or "nickname" => :nicknames
  "tags" or "tag" => :tags
  else            => :other
}

pub fn parse(lines: [Str]) -> FrontMatter {
  if lines.first()?.trim_end() != "---" { return FrontMatter {} }
  size = lines[1..].find_where(line => line.trim_end() == "---") else return FrontMatter {}
  var front = FrontMatter { line_count: size + 2 }, field = ""
  for line in lines[1..size + 1] {
    if line.is_blank() { continue }
    if continues(field, line) {
      field.add("\n{line}")
    } else {
      front.add(field)
      field = line
    }
  }

  front.add(field)
  front
}

// Says whether a line is more of the field above it, and not another, even one inside that field.
fn continues(field: Str, line: Str) -> Bool {
  word = line.trim().cut(' ').0
  is_inner_field = field.trim_end().ends_with(":") and word.ends_with(":") and word[0].is_letter()
  line[0] is ' ' | '\t' | '-' | ']' | '#' and not is_inner_field
}

fn FrontMatter.show(edit self, written: Str) {
  var is_in_link = false
  for line in written.lines().filter(line => not line.is_empty()) {
    if is_in_link {
      @other_lines[@other_lines.size - 1].add(" {line.trim()}")
    } else {
      @other_lines.push(line)
    }

    if line.cut_last('[') is (before, some(after)) and before.ends_with("[") {
      is_in_link = not after.contains("]]")
    } else if line.contains("]]") {
      is_in_link = false
    }
  }
}

// Takes all the lines of one field.
fn FrontMatter.add(edit self, with_tabs: Str) {
  written = with_tabs.replace("\t", "    ")
  uncommented = written.lines().filter(line => not line.trim().starts_with("#")).join("\n")
  (name, some(value)) = uncommented.cut(':') else return @show(written)
  field = field_named(name.trim_end().lower_ascii())
  if field is :other or written.contains("[[") or uncommented != written { @show(written) }

  bare = without_comments(value)
  lines = bare.lines().map(line => line.trim()).filter(line => not line.is_empty())
  match field {
    :title => @title = scalar(lines.join(" "))
    :nicknames => @nicknames.append(items(lines))
    :tags => for item in items(lines) {
      for tag in item.words() { @tags.push(tag.trim_prefix("#")) }
    }
    :other => {}
  }
}

// A comment starts at a # that's a word by itself, so "#ops" and "Bug #12" are kept.
fn without_comments(value: Str) -> Text {
  var kept = "", start: Size = 0, at: Size = 0
  while at < value.size {
    previous = value.get(at - 1) else ' '
    if previous == ' ' and value[at] == '#' and value.get(at + 1) is none | some(' ' | '\n') {
      kept.add(value[start..at])
      at += value.bytes[at..].find_or_end('\n')
      start = at
    } else {
      at += if previous is ' ' | '[' | ',' { quoted_size(value.bytes[at..]) else 1 } else { 1 }
    }
  }

  kept + value[start..]
}

fn items(lines: [Str]) -> List<Text> {
  var dashed = List<Text>()
  for line in lines {
    if line.cut(' ').0 == "-" {
      dashed.push(line[1..])
    } else {
      edit item = dashed.last() else return comma_items(lines.join(" "))
      item.add(" {line}")
    }
  }

  dashed.filter_map(item => scalar(item))
}

// Splits `a, "b, c"` at the commas that aren't quoted, with or without brackets around it all.
fn comma_items(value: Str) -> List<Text> {
  var rest = value.strip_prefix("[")?.strip_suffix("]") else value, found = List<Text>()
  loop {
    rest = rest.trim()
    quoted = quoted_size(rest) else 0
    comma = quoted + rest.bytes[quoted..].find_or_end(',')
    if scalar(rest[..comma]) is some(item) { found.push(item) }
    if comma == rest.size { return found }
    rest = rest[comma + 1..]
  }
}

// Returns the size of the string in quotes that the text starts with, if it does.
fn quoted_size(text: [u8]) -> Size? {
  quote = try text.first()
  if not quote is '"' | '\'' { return none }
  var at: Size = 1
  while at < text.size {
    is_escape = text[at..].starts_with(if quote == '"' { "\\" } else { "''" })
    if text[at] == quote and not is_escape { return at + 1 }
    at += if is_escape { 2 } else { 1 }
  }

  none
}

// Returns what one value means, or none if it's blank or null.
fn scalar(written: Str) -> Text? {
  text = written.trim()
  if text is "null" | "~" { return none }
  is_quoted = text.size >= 2 and text[0] is '"' | '\'' and text[text.size - 1] == text[0]
  meant: Text = if is_quoted {
    inside = text[1..text.size - 1]
    if text[0] == '"' { unescaped(inside) } else { inside.replace("''", "'") }
  } else if text.cut(' ') is (">" | ">-" | ">+" | "|" | "|-" | "|+", lines_below) {
    lines_below else ""
  } else {
    text
  }

  if meant.is_blank() { none } else { meant }
}

table hex_digit_count(escape: Char) -> Size {
  'x'  => 2
  'u'  => 4
  'U'  => 8
  else => 0
}

// A backslash that starts no escape is kept.
fn unescaped(inside: Str) -> Text {
  var text = "", rest = inside
  while rest.cut('\\') is (before, some(after)) {
    text.add(before)
    rest = after
    escape = rest.next_char() else return text + "\\"
    digits = rest.first_bytes(hex_digit_count(escape))
    if char_from_hex(digits) is some(coded) {
      text.push_char(coded)
      rest = rest[digits.size..]
    } else {
      text.add(match escape {
        '"' | '\\' | '/' | ' ' => "{escape}"
        'n' | 't' => " "
        else => "\\{escape}"
      })
    }
  }

  text + rest
}

fn char_from_hex(digits: Str) -> Char? { Char.of(try u32.of(try digits.parse_digits(16))) }

test "lists are written in any of three ways" {
  written =
    each("aliases: [PM, \"Smith, J\"]", "alias: PM, 'Smith, J'", "Nicknames:\n  - PM\n- Smith, J")
  expect parse("---\n{written}\n---\nBody".lines()).nicknames == ["PM", "Smith, J"]
}

test "other fields are kept" {
  expect parse("---\ntitle: \"A: b\"\ntags: #x y/z\nsee:\n  - [[C]]\n---".lines()) == FrontMatter {
    title: "A: b",
    tags: ["x", "y/z"],
    other_lines: ["see:", "  - [[C]]"],
    line_count: 6,
  }
}

test "front matter has to come first, and be closed" {
  expect parse(each("", "---\ntitle: A", "\n---\ntitle: A\n---").lines()) == FrontMatter {}
}
