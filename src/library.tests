import ./samples { id_of, library_of }

// Returns the paths that a link could mean, and its heading.
fn resolve(link: Str) -> (List<Text>, Text?) {
  library = library_of([
    ("from.md", link),
    ("Mercury.md", ""),
    ("planets/Mercury.md", "---\naliases: [Hermes]\n---"),
    ("gods/messenger.md", "# Hermes"),
    ("style.md", "# C# style"),
    ("C.md", ""),
  ])
  reference = library.references_in(Place { note: id_of(library, "from.md"), block: 0 })[0]
  (library.targets(reference).map(id => library.notes[id].path), reference.heading)
}

test "a link resolves by title, file name or path, in any case" {
  expect resolve(each("[[c#  STYLE]]", "[[Style]]", "[[style.md|x]]", "![[/style]]"))
    == (["style.md"], none)
}

test "a name that several notes have leads to them all, and a path to one" {
  expect resolve(each("[[Mercury]]", "[[Mercury.md]]")).0 == ["Mercury.md", "planets/Mercury.md"]
  expect resolve("[[Hermes]]").0 == ["gods/messenger.md", "planets/Mercury.md"]
  expect resolve("[[planets/Mercury]]").0 == ["planets/Mercury.md"]
  expect resolve("[[/Mercury]]").0 == ["Mercury.md"]
}

test "in a link, the heading comes after the longest name that a note has" {
  expect resolve("[[C# style#Naming]]") == (["style.md"], "Naming")
  expect resolve("[[C#Calling F# code]]") == (["C.md"], "Calling F# code")
  expect resolve("[[#Top]]") == (["from.md"], "Top")
}

// Says whether the text has just one link, which leads to this file, and to a section that it has.
fn reaches(text: Str, path: Str, contents: Str) -> Bool {
  library = library_of([("from.md", text), (path, contents)])
  from = Place { note: id_of(library, "from.md"), block: 0 }
  [link] = library.references_in(from).filter(each => each.kind is not :mention) else return false
  id = id_of(library, path)
  heading = link.heading else return library.targets(link) == [id]
  library.targets(link) == [id] and library.notes[id].section(heading) is not none
}

test "a name that's copied into a link reaches its note" {
  (link, contents) = each(
    ("[[Cat]]", "# Cat #"),
    ("[[pet#Food]]", "## Food ##"),
    ("[[The `cat` command]]", "# The `cat` command"),
    ("![[pet#The `-n` flag]]", "## The `-n` flag"),
    ("[[Cat [draft]]]", "# Cat [draft]"),
    ("see: [[[Cat]], dog]", "# Cat"),
    ("[[pet.md]]", ""),
    ("[[/home/pet.md]]", ""),
  )
  expect reaches(link, "home/pet.md", contents)
}

table NamePart | written: Str | shown: Str {
  plain        | "Cat"        | "Cat"
  sharp        | "C#"         | "C#"
  code         | "`a_b`"      | "a_b"
  bold         | "**big**"    | "big"
  dunder       | "__init__"   | "init"
  escaped      | "\\*"        | "*"
  bracketed    | "[old]"      | "[old]"
  remark       | "(new)"      | "(new)"
}

test "a title or a heading is reached as it's written and as it's shown" (
  before: [NamePart?; 2],
  after: [NamePart?; 2],
  is_closed: Bool,
) {
  parts = before.filter_map(part => part) + [NamePart.plain] + after.filter_map(part => part)
  written = parts.map(part => part.written).join(" ")
  heading = if is_closed { "{written} ##" } else { written }
  for name in [written, parts.map(part => part.shown).join(" ")] {
    for (open, close) in [("", ""), ("!", "."), ("[", "]"), ("[", ", x]"), ("(**", "**)")] {
      expect reaches("{open}[[{name}]]{close}", "pet.md", "# {heading}")
      expect reaches("{open}[[pet#{name}]]{close}", "pet.md", "## {heading}")
    }
  }
}

test "a file is reached by its name or its path, with or without its extension" {
  (folder, extension) = (each("", "a/", "a/v1.2/"), each(".md", ".markdown", ".TXT"))
  name = each("", folder, "/{folder}") + "pet" + each("", extension)
  expect reaches("[[{name}]]", "{folder}pet{extension}", "# Cat")
}

test "a link to no note has no targets" {
  expect resolve(each("[[Venus]]", "[[Venus#Moons]]")).0.is_empty()
}

test "a block's references come with their sentences" {
  library = library_of([("a.md", "[[x]]\n\nNo link. To [[Yo! Sushi]] and\n[[y]]. End.\n\n[[z]]")])
  place = Place { note: 0, block: 2 }
  text = library.block(place).prose.text
  expect library.references_in(place).map(each => "{each.sentence.span.of(text)}")
    == ["To Yo! Sushi and y. ", "To Yo! Sushi and y. "]
  expect library.references_in(Place { note: 0, block: 1 }).is_empty()
}

test "a title or a nickname is a mention, but not a file's name, or anything in code" {
  library = library_of([
    ("pager.md", "---\naliases: [Rota]\n---\n# On call"),
    ("z.md", "The pager, the rota, [[On call]] and on\ncall.\n```\nRota\n```"),
  ])
  found = library.references.filter(each => each.sentence.place.note == 1)
  expect found.map(each => (each.kind, library.targets(each)))
    == [(:mention, [0]), (:link, [0]), (:mention, [0])]
}

// Pieces of a paragraph. Those with a stop inside would end a sentence if they weren't references.
table Fragment | source: Str {
  link         | "[[Cat]]"
  labeled      | "[[Yo! Sushi|No. 1]]"
  embed        | "![[Cat#Food. Drink]]"
  broken       | "[[Gone]]"
  title        | "cat"
  title_stop   | "yo! sushi"
  title_end    | "Go!"
  wide_title   | "はい。そう"
  code         | "`cat. `"
  bold         | "**"
  space        | " "
  stop         | ". "
  wide_stop    | "。"
  closer       | "\""
  line         | "\n"
  paragraph    | "\n\n"
}

// The side pane cuts each sentence at its reference, and the reader tells references apart by where
// they start.
test "references are apart, and each is inside a sentence that overlaps no other" (
  fragments: List<Fragment>,
) {
  text = fragments.map(fragment => fragment.source).join("")
  library =
    library_of([("a.md", text), ("Cat.md", "---\naliases: [Yo! Sushi, Go!, はい。そう]\n---")])
  for index, each in library.references {
    (place, sentence) = (each.sentence.place, each.sentence.span)
    expect sentence.start <= each.span.start < each.span.end <= sentence.end
    expect sentence.end <= library.block(place).prose.text.size
    if each.kind is :mention { expect library.targets(each) == [id_of(library, "Cat.md")] }
    if library.references.get(index + 1) is some(next) and next.sentence.place == place {
      expect each.span.end <= next.span.start
      expect next.sentence == each.sentence or sentence.end <= next.sentence.span.start
    }
  }
}

test "a title that two notes share is ambiguous, even if it's too long to be mentioned" {
  title = "a".repeat(201)
  expect library_of([("a.md", "# {title}"), ("b.md", "# {title}")]).is_ambiguous(title)
}
