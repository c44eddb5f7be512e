import ./samples { backlinks_of, id_of, library_of }

test "a sentence is listed once, and as a link if it has one" {
  text = "Cat is near. The cat, [[Cat]] and [[Cat#Gone|it]]. No pet. A cat or a cat.\n\n![[Cat]]"
  expect backlinks_of([("Cat.md", ""), ("b.md", text)])
    == (["The cat, Cat and it.", "Cat"], ["Cat is near.", "A cat or a cat."])
}

test "a note's links to itself come last, and its mentions of itself don't count" {
  expect backlinks_of([("Cat.md", "A cat. See [[#Food]]."), ("z.md", "To [[Cat]].")])
    == (["To Cat.", "See #Food."], [])
}

test "sentences are in the order that they're written, whichever name they use" {
  text = "To [[c.md]]. To [[Puss]]. To [[Cat]]. To [[c]]. To [[c.md]] too. A puss. A cat. Puss."
  expect backlinks_of([("c.md", "---\nalias: Puss\n---\n# Cat"), ("b.md", text)])
    == (
      ["To c.md.", "To Puss.", "To Cat.", "To c.", "To c.md too."],
      ["A puss.", "A cat.", "Puss."],
    )
}

test "a longer title wins even in its own note" {
  expect backlinks_of([("Cat.md", ""), ("Cat food.md", "Cat food is dear.")]) == ([], [])
}

test "a sentence's reason is its link, even after a mention" {
  library = library_of([("Cat.md", ""), ("z.md", "The cat is [[Cat|here]].")])
  expect reason(library, find(library, 0).linking[0], 0).kind is :link
}

type Name = ant | bee | cow
type Setting = paragraph | item | heading | quote | table_row | bold | embed | labeled | field

table written(setting: Setting, name: Str) -> Text {
  :paragraph | _ => "Some\ntext [[{name}]] here"
  :item      | _ => "- [[{name}#Part]]"
  :heading   | _ => "## [[{name}]]"
  :quote     | _ => "> [[{name}]]"
  :table_row | _ => "| [[{name}\\|x]] |"
  :bold      | _ => "**[[{name}]]**"
  :embed     | _ => "![[{name}]]"
  :labeled   | _ => "[[{name.upper_ascii()}|Yo! X]]"
  :field     | _ => "owner: [[{name}]]"
}

data Draft { title: Name, nickname: Name?, links: List<(Setting, Name)> }

test "from the files on, each link is a backlink of every note that has its name" (
  drafts: List<Draft>,
) {
  var files = List<(Text, Text)>()
  for index, draft in drafts {
    var front = "title: {draft.title}\nalias: {draft.nickname?.name else ""}\n", body = ""
    for (setting, name) in draft.links {
      edit part = if setting is :field { front } else { body }
      part.add("{written(setting, name.name)}\n\n")
    }

    files.push(("{index}.md", "---\n{front}---\n{body}"))
  }

  library = library_of(files)
  for index, target in drafts {
    linking = find(library, id_of(library, "{index}.md")).linking
    for source_index, source in drafts {
      source_id = id_of(library, "{source_index}.md")
      expect linking.count(sentence => sentence.place.note == source_id)
        == source.links.count(((_, name)) => name == target.title or name == target.nickname)
    }
  }
}

test "a quote's items are apart, and its paragraphs are whole" {
  text =
    each("> - one\n> - see [[Big cat]]\n> - two", "> > see [[Big\n> > cat]]", "> see [[Big\ncat]]")
  expect backlinks_of([("Big cat.md", ""), ("b.md", text)]) == (["see Big cat"], [])
}

test "a link in a title, or one that wraps in a field, is a backlink" {
  field = each("title: Lunch with [[Big cat]]", "summary: Lunch with [[Big\n  cat]]")
  expect backlinks_of([("Big cat.md", ""), ("b.md", "---\n{field}\n---")]).0.size == 1
}

test "a link counts once in any field, however the value is written" {
  name = each("title", "aliases", "nickname", "tags", "owner")
  link = each("[[Big cat]]", "[[Big\n    cat]]", "[[Big\n    cat|the\n    one]]")
  value = each(" {link}", " \"a {link}\"", " [x, '{link}']", "\n  - x\n  - {link}", " >\n  {link}")
  expect backlinks_of([("Big cat.md", ""), ("b.md", "---\n{name}:{value}\n---")]).0.size == 1
}
