test "the title is from the front matter, or else the opening heading, or else the file" {
  expect parse("a/b.md", "---\ntitle: Front\n---\n# Heading").title == "Front"
  expect parse("a/b.md", "\u{feff}# Heading\r\n## Part").title == "Heading"
  expect parse("a/v1.2.md", each("", "Text\n# Late", "# One\n# Two", "## Low")).title == "v1.2"
}

test "a link can name the file, but prose can't" {
  note = parse("ops/pager.md", "---\naliases: [Rota]\n---\n# On call")
  expect note.spoken_names() == ["On call", "Rota"]
  expect note.link_names() == [
    "On call", "Rota", "pager", "ops/pager", "/ops/pager", "pager.md", "ops/pager.md",
    "/ops/pager.md",
  ]
}

test "tags come from the front matter and the text, once each" {
  expect parse("a.md", "---\ntags: [Ops//Pager/, /]\n---\n#ops/pager #new\n```\n#code\n```").tags
    == ["ops/pager", "new"]
}

test "a link in a field of the front matter is part of the note" {
  note = parse("a.md", "---\nowner: [[Ann]]\n---\nText")
  expect note.blocks.map(block => block.prose.text) == ["owner: Ann", "", "Text"]
  expect note.blocks[0].prose.links.size == 1
}

test "a section has its subsections, and the first of two alike counts" {
  note = parse("a.md", "## Plan\na\n### Step\nb\n\n## PLAN\nc\n# End")
  expect note.sections.get("plan") == Section { start: 0, end: 4 }
  expect note.sections.get("step") == Section { start: 2, end: 4 }
  expect note.sections.get("end") == Section { start: 7, end: 8 }
}

test "a quoted heading is neither a title nor the edge of a section" {
  note = parse("a.md", "# Own\n> # Quoted\n\nEnd")
  expect note.title == "Own" and note.section("Own") == note.whole()
  expect note.section("Quoted") is none
}

const fragments: List<Text> = [
  "---\n", "\n", "# ", "## ", "é", "tags:", "alias: ", "[", "]", "\"", ",", "- ", "```", "\r",
]

test "any text is a note, whose sections are inside it" (choices: List<u8>) {
  note = parse("a.md", "---\n" + choices.map(choice => fragments[choice % fragments.size]).join(""))
  for _, section in note.sections { expect section.start < section.end <= note.blocks.size }
}

test "a lone CR ends a line" { expect parse("a.md", "# Title\r\rText").title == "Title" }

test "a note is the same with any kind of line end" (choices: List<u8>) {
  text = choices.map(choice => fragments[choice % fragments.size]).join("").replace("\r", "")
  expect parse("a.md", text.replace("\n", each("\r", "\r\n"))) == parse("a.md", text)
}

test "a note never has a blank title" {
  blank = each(" ", "\u{a0}", "\u{3000}")
  expect parse("a.md", each("# {blank}", "# `{blank}`", "---\ntitle: {blank}\n---")).title == "a"
}
