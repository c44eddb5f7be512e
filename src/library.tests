import ./samples { id_of, library_of }

// Returns the paths that a link could mean, and its heading.
fn resolve(link: Str) -> (List<Text>, Text?) {
  library = library_of([
    ("from.md", link),
    ("Mercury.md", ""),
    ("planets/Mercury.md", "---\naliases: [Hermes]\n---"),
    ("gods/messenger.md", "# Hermes"),
    ("style.md", "# C# style"),
    ("C.md", ""),
  ])
  reference = library.references_in(Place { note: id_of(library, "from.md"), block: 0 })[0]
  (library.targets(reference).map(id => library.notes[id].path), reference.heading)
}

test "a link resolves by title, file name or path, in any case" {
  expect resolve(each("[[c#  STYLE]]", "[[Style]]", "[[style.md|x]]", "![[/style]]"))
    == (["style.md"], none)
}

test "a name that several notes have leads to them all, and a path to one" {
  expect resolve("[[Mercury]]").0 == ["Mercury.md", "planets/Mercury.md"]
  expect resolve("[[Hermes]]").0 == ["gods/messenger.md", "planets/Mercury.md"]
  expect resolve("[[planets/Mercury]]").0 == ["planets/Mercury.md"]
  expect resolve("[[/Mercury]]").0 == ["Mercury.md"]
}

test "a heading comes after the longest name" {
  expect resolve("[[C# style#Naming]]") == (["style.md"], "Naming")
  expect resolve("[[C#Calling F# code]]") == (["C.md"], "Calling F# code")
  expect resolve("[[#Top]]") == (["from.md"], "Top")
}

test "a link to no note has no targets" {
  expect resolve(each("[[Venus]]", "[[Venus#Moons]]")).0.is_empty()
}

test "a block's references come with their sentences" {
  library = library_of([("a.md", "[[x]]\n\nNo link. To [[Yo! Sushi]] and\n[[y]]. End.\n\n[[z]]")])
  place = Place { note: 0, block: 2 }
  text = library.block(place).prose.text
  expect library.references_in(place).map(each => "{each.sentence.span.of(text)}")
    == ["To Yo! Sushi and y. ", "To Yo! Sushi and y. "]
  expect library.references_in(Place { note: 0, block: 1 }).is_empty()
}

test "a title or a nickname is a mention, but not a file's name, or anything in code" {
  library = library_of([
    ("pager.md", "---\naliases: [Rota]\n---\n# On call"),
    ("z.md", "The pager, the rota, [[On call]] and on\ncall.\n```\nRota\n```"),
  ])
  found = library.references.filter(each => each.sentence.place.note == 1)
  expect found.map(each => (each.kind, library.targets(each)))
    == [(:mention, [0]), (:link, [0]), (:mention, [0])]
}
