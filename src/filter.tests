fn sample_notes() -> List<Note> {
  [
    note.parse("Old deploys.md", "#ops/deploys/old #ops"),
    note.parse("Deploys at night.md", "#ops/deploys"),
    note.parse("Deploys.md", "#ops-team"),
    note.parse("Café.md", "---\nalias: Canteen\n---\n#Office/food"),
    note.parse("Bug #12.md", ""),
  ]
}

test "the tree has each ancestor, and counts a note once" {
  expect tag_tree(sample_notes())
      .map(tag => "{"  ".repeat(tag.depth())}{tag.name()} {tag.note_count}")
    == ["office 1", "  food 1", "ops 2", "  deploys 2", "    old 1", "ops-team 1"]
}

test "a tag takes in those below it, but not those that only start like it" {
  expect matching(sample_notes(), "", "ops") == [0, 1]
  expect matching(sample_notes(), "", "ops/deploys/old") == [0]
  expect matching(sample_notes(), "#OPS/deploys/", none) == [0, 1]
  expect matching(sample_notes(), each("#op", "#deploys"), none).is_empty()
}

test "each word is part of a title or a nickname, whatever its case and accents" {
  expect matching(sample_notes(), each("CAFE", "teen"), none) == [3]
  expect matching(sample_notes(), "night dep", none) == [1]
  expect matching(sample_notes(), "#12", none) == [4]
  expect matching(sample_notes(), " ", none) == [0, 1, 2, 3, 4]
}

test "an exact title comes first, and then those that start so" {
  expect matching(sample_notes(), "deploys", none) == [2, 1, 0]
}

test "spacing doesn't stop a title from being exact" {
  notes = [note.parse("On call rota.md", ""), note.parse("On  call.md", "")]
  expect matching(notes, each("on call", " on   call", "on\u{a0}call"), none) == [1, 0]
}

test "a typed tag ignores accents, but one that's chosen in the tree doesn't" {
  notes = [note.parse("a.md", "#café/menu"), note.parse("b.md", "#cafe")]
  expect matching(notes, each("#cafe", "#CAFÉ"), none) == [0, 1]
  expect matching(notes, "", "café") == [0]
}

test "a title and a tag narrow together" {
  expect matching(sample_notes(), "old", "ops") == [0]
  expect matching(sample_notes(), "night #ops", "ops/deploys/old").is_empty()
}

// A word of a name or a tag. Some start like others, and `ab_team` sorts between "ab" and "ab/b" as
// text.
table Part | written: Str | key: Str | folded: Str {
  ab       | "ab"         | "ab"     | "ab"
  b        | "B"          | "b"      | "b"
  accented | "Áb"         | "áb"     | "ab"
  ab_team  | "ab-t"       | "ab-t"   | "ab-t"
}

table Gap  | written: Str {
  one      | " "
  two      | "  "
  no_break | "\u{a0}"
}

data Parts { first: Part, second: Part?, third: Part? }

fn Parts.list(self) -> List<Part> { [@first, @second, @third].filter_map(part => part) }

fn Parts.written(self, separator: Str) -> Text { @list().map(part => part.written).join(separator) }

fn Parts.folded(self, separator: Str) -> Text { @list().map(part => part.folded).join(separator) }

data Draft { title: Parts, nickname: Parts?, gap: Gap, tags: List<Parts> }

fn Draft.note(self) -> Note {
  nickname = @nickname.map(name => name.written(@gap.written)) else ""
  tags = @tags.map(tag => "#{tag.written("/")}").join(" ")
  note.parse("a.md", "---\ntitle: {@title.written(@gap.written)}\nalias: {nickname}\n---\n{tags}")
}

fn Draft.is_under(self, path: [Part]) -> Bool {
  @tags.any(tag => tag.list().first_items(path.size) == path)
}

fn key_of(path: [Part]) -> Text { path.map(part => part.key).join("/") }

// A plain version, which walks down through every tag that there could be.
fn plain_tree(drafts: [Draft], above: [Part]) -> List<(Size, Text, Tag)> {
  Part.all.sorted_by(part => part.key).flat_map(part => {
    path = above + [part]
    note_count = drafts.count(draft => draft.is_under(path))
    if note_count == 0 { return [] }
    [(above.size, "{part.key}", Tag { key: key_of(path), note_count })] + plain_tree(drafts, path)
  })
}

test "the tree agrees with a plain version" (drafts: List<Draft>) {
  tree = tag_tree(drafts.map(draft => draft.note()))
  expect tree.map(tag => (tag.depth(), "{tag.name()}", tag)) == plain_tree(drafts, [])
}

type Typed = word(Part) | hashtag(Parts)

// A plain version, which works on the parts and not on the text that's made from them.
fn plain_rank(draft: Draft, query: [Typed], chosen: Parts?) -> Int? {
  if chosen is some(tag) and not draft.is_under(tag.list()) { return none }
  names = [draft.title, draft.nickname].filter_map(name => name).map(name => name.folded(" "))
  var words = List<Text>()
  for typed in query {
    match typed {
      :word(part) => {
        if not names.any(name => name.contains(part.folded)) { return none }
        words.push(part.folded)
      }
      :hashtag(tag) => {
        wanted = "{tag.folded("/")}/"
        if not draft.tags.any(own => "{own.folded("/")}/".starts_with(wanted)) { return none }
        words.push("#")
      }
    }
  }

  whole = words.join(" ")
  if names.has(whole) { 0 } else if names.any(name => name.starts_with(whole)) { 1 } else { 2 }
}

test "the filter agrees with a plain version" (
  drafts: List<Draft>,
  typed: [Typed?; 3],
  gap: Gap,
  chosen: Parts?,
) {
  notes = drafts.map(draft => draft.note())
  query = typed.filter_map(each => each)
  words = query.map(each => match each {
    :word(part) => "{part.written}"
    :hashtag(tag) => "#{tag.written("/")}"
  })

  var expected = List<NoteId>()
  for rank in 0..=2 {
    for id, draft in drafts {
      if plain_rank(draft, query, chosen) == rank { expected.push(id) }
    }
  }

  tag = chosen.map(parts => key_of(parts.list()))
  expect matching(notes, words.join(gap.written), tag) == expected
}

test "a tag counts as its first 20 levels, and is shown as it's written" (
  stem: [Part; 19],
  ends: [List<Part>; 2],
  is_in_text: Bool,
) {
  paths = ends.map(end => stem.map(part => part) + end)
  written = paths.map(path => "#{path.map(part => part.written).join("/")}").join(" ")
  tagged = note.parse("a.md", if is_in_text { written } else { "---\ntags: {written}\n---" })
  if is_in_text { expect tagged.blocks[0].prose.text == written }

  keys = paths.flat_map(path => List.filled_by(20, last => key_of(path.first_items(last + 1))))
  tree = tag_tree([tagged])
  expect Set.of(tree.map(tag => tag.key)) == Set.of(keys) and tree.all(tag => tag.note_count == 1)
  for typed in keys.map(key => "#{key}") + [written] {
    expect matching([tagged], typed, none) == [0]
  }
}

test "a tag in underscore emphasis is in the tree" {
  text = "_#ops_ and __#qa__ and _#on_call_ and _see #late_ and a_#no"
  expect tag_tree([note.parse("a.md", text)]).map(tag => tag.key)
    == ["late", "on_call", "ops", "qa"]
}
