import ./samples { id_of, library_of }

// Returns the first file's page, with a > for each level of embedding.
fn shown(files: [(Text, Text)], max_repeated: Size = max_repeated_bytes) -> List<Text> {
  library = library_of(files)
  fill(library, id_of(library, files[0].0), max_repeated).filter_map(line => {
    text = match line.content {
      :block => library.block(line.place).prose.text
      :embed(_) => ""
      :notice(notice) => "({notice})"
    }

    if text.is_empty() { none } else { "{">".repeat(line.depth)}{text}" }
  })
}

test "a section is filled in, with what it embeds in turn" {
  expect shown([
    ("a.md", "Top ![[b#two]] and ![[c]]\n\nEnd"),
    ("b.md", "## One\nx\n## Two\n![[c]]\n### Deep\ny\n## Three\nz"),
    ("c.md", "leaf"),
  ]) == ["Top b#two and c", ">Two", ">c", ">>leaf", ">Deep", ">y", ">leaf", "End"]
}

test "a note that embeds itself stops with a notice, and the rest is shown" {
  expect shown([("a.md", "![[a]]\n\nEnd")]) == ["a", ">(embeds_itself)", "End"]
  expect shown([
    ("a.md", "![[b]]"),
    ("b.md", "![[c]]"),
    ("c.md", "![[nick]]"),
    ("d.md", "---\nalias: nick\n---\n![[b]]"),
  ]) == ["b", ">c", ">>nick", ">>>b", ">>>>(embeds_itself)"]
}

test "a note may embed a section of its own that doesn't lead back" {
  expect shown([("a.md", "![[#S]]\n## S\nx")]) == ["#S", ">S", ">x", "S", "x"]
  expect shown([("a.md", "## S\n![[#S]]")]) == ["S", "#S", ">(embeds_itself)"]
}

test "an embed that can't be filled in says why" {
  expect shown([("a.md", "![[z]] ![[x/b#No]] ![[b]]"), ("x/b.md", "x"), ("y/b.md", "y")])[1..]
    == [">(no_such_note)", ">(no_such_section)", ">(ambiguous)"]
}

test "embeds that double at each level stop repeating, and leave nothing out" {
  var files = List.filled_by(40, n => ("{n}.md", "![[{n + 1}]] ![[{n + 1}]]"))
  files[0].1.add("\n\n![[last]]")
  files.push(("last.md", "x".repeat(max_repeated_bytes)))
  lines = shown(files)
  expect lines.size < max_repeated_bytes and lines.any(line => line.ends_with("(shown_above)"))
  expect lines.last() == ">{"x".repeat(max_repeated_bytes)}"
}

test "a ring of two thousand notes ends" {
  lines = shown(List.filled_by(2000, n => ("{n}.md", "![[{(n + 1) % 2000}]]")))
  expect lines.size == 2001 and lines[2000].ends_with("(embeds_itself)")
}

type Name = a | b | c
type Part = x | y

// An embed of a whole note, or of one of its two sections.
data Embed { name: Name, part: Part? }

fn Embed.target(self) -> Text {
  if @part is some(part) { "{@name}#{part}" } else { "{@name}" }
}

// A plain, recursive version. `inside` has the sections that are being shown.
fn plainly_shown(embeds: [Embed?; 6], what: Embed, inside: [Int]) -> List<Text> {
  slots = Part.all
    .filter(part => what.part is none or what.part == part)
    .map(part => Int(what.name) * 2 + Int(part))
  indent = ">".repeat(inside.size)
  if slots.any(slot => inside.has(slot)) { return ["{indent}(embeds_itself)"] }
  slots.flat_map(slot => {
    var lines: List<Text> = ["{indent}{Part.all[slot % 2]}"]
    if embeds[slot] is some(next) {
      lines.push("{indent}{next.target()}")
      lines.append(plainly_shown(embeds, next, inside + [slot]))
    }

    lines
  })
}

test "filling in embeds agrees with a plain version" (embeds: [Embed?; 6]) {
  files = Name.all.map(
    name => (
      "{name}.md",
      Part.all
        .map(part => {
          embed = embeds[Int(name) * 2 + Int(part)].map(each => "![[{each.target()}]]")
          "## {part}\n{embed else ""}\n"
        })
        .join(""),
    )
  )
  expect shown(files) == plainly_shown(embeds, Embed { name: :a, part: none }, [])
}

// Each of two notes is "## x", "### y" and "## z", with a paragraph under each. So there are six
// paragraphs, and `first..end` are those that a target brings in.
table Target | written: Str | first: Size | end: Size | notice: Notice? {
  a          | "a"          | 0           | 3         | none
  a_x        | "a#x"        | 0           | 2         | none
  a_y        | "a#y"        | 1           | 2         | none
  a_z        | "a#z"        | 2           | 3         | none
  b          | "b"          | 3           | 6         | none
  b_x        | "b#x"        | 3           | 5         | none
  b_y        | "b#y"        | 4           | 5         | none
  b_z        | "B#Z"        | 5           | 6         | none
  empty      | "empty"      | 6           | 6         | none
  no_note    | "gone"       | 0           | 0         | :no_such_note
  no_section | "b#gone"     | 0           | 0         | :no_such_section
  twin       | "twin"       | 0           | 0         | :ambiguous
}

const headings: List<(Text, Text)> = [("##", "x"), ("###", "y"), ("##", "z")]

// Up to three embeds, side by side.
type Paragraph = [Target?; 3]

fn embeds_in(paragraph: Paragraph) -> List<Target> { paragraph.filter_map(target => target) }

fn text_of(paragraph: Paragraph) -> Text {
  "p" + embeds_in(paragraph).map(target => " {target.written}").join("")
}

// A plain, recursive version, which also keeps the limit on repeats.
data PlainPage {
  paragraphs: [Paragraph; 6],
  bytes_left: Int,
  seen: List<Target> = [],
  lines: List<Text> = [],
}

// `inside` has the paragraphs whose embeds are being filled in.
fn PlainPage.show(edit self, target: Target, inside: [Int]) {
  for at in target.first..target.end {
    indent = ">".repeat(inside.size)
    @lines.extend(["{indent}{headings[at % 3].1}", "{indent}{text_of(@paragraphs[at])}"])
    for next in embeds_in(@paragraphs[at]) {
      match @admit(next, inside + [at]) {
        some(notice) => @lines.push("{indent}>({notice})")
        none => @show(next, inside + [at])
      }
    }
  }
}

fn PlainPage.admit(edit self, target: Target, inside: [Int]) -> Notice? {
  if target.notice is some(notice) { return notice }
  if inside.any(at => target.first <= at < target.end) { return :embeds_itself }
  if @seen.has(target) {
    var bytes = 1
    for at in target.first..target.end { bytes += "x\n{text_of(@paragraphs[at])}\n".size }
    if bytes > @bytes_left { return :shown_above }
    @bytes_left -= bytes
  }

  @seen.push(target)
  none
}

test "filling in embeds agrees with a plain version on embeds side by side, notices and repeats" (
  paragraphs: [Paragraph; 6],
  max_repeated: u8,
) {
  var files: List<(Text, Text)> = [
    ("a.md", ""),
    ("b.md", ""),
    ("empty.md", ""),
    ("x/twin.md", "x"),
    ("y/twin.md", "y"),
  ]
  for at, paragraph in paragraphs {
    (marker, heading) = headings[at % 3]
    embeds = embeds_in(paragraph).map(target => " ![[{target.written}]]").join("")
    files[at / 3].1.add("{marker} {heading}\np{embeds}\n")
  }

  var plain = PlainPage { paragraphs, bytes_left: max_repeated }
  plain.show(:a, [])
  expect shown(files, max_repeated) == plain.lines
}

test "a section is repeated until the page has repeated 200 KB" {
  // Each copy counts two line breaks as well.
  (size, last) = each((99_998, "x"), (99_999, "(shown_above)"))
  lines = shown([("a.md", "![[b]] ![[b]] ![[b]]"), ("b.md", "x".repeat(size))])
  expect lines.size == 4 and lines[2].starts_with(">x") and lines[3].starts_with(">{last}")
}

test "a long note that's embedded many times opens in time" {
  lines = shown([("a.md", "- ![[b]]\n".repeat(100_000)), ("b.md", "- x\n".repeat(100_000))])
  expect lines.count(line => line == ">(shown_above)") == 99_999
}

test "no notice takes longer for a longer source" {
  notices = [("b#Long", "shown_above"), ("a", "embeds_itself"), ("b#Gone", "no_such_section")]
  embeds = notices.map(((target, _)) => "![[{target}]] ".repeat(60_000)).join("")
  lines = shown([
    ("a.md", embeds + "\n- x".repeat(60_000)),
    ("b.md", "## Long" + "\n- x".repeat(100_000)),
  ])
  for (_, notice) in notices {
    expect lines.count(line => line == ">({notice})")
      == if notice == "shown_above" { 59_999 } else { 60_000 }
  }
}
