fn sample_notes() -> List<Note> {
  [
    note.parse("Old deploys.md", "#ops/deploys/old #ops"),
    note.parse("Deploys at night.md", "#ops/deploys"),
    note.parse("Deploys.md", "#ops-team"),
    note.parse("Café.md", "---\nalias: Canteen\n---\n#Office/food"),
    note.parse("Bug #12.md", ""),
  ]
}

test "the tree has each ancestor, and counts a note once" {
  expect tag_tree(sample_notes())
      .map(tag => "{"  ".repeat(tag.depth())}{tag.name()} {tag.note_count}")
    == ["office 1", "  food 1", "ops 2", "  deploys 2", "    old 1", "ops-team 1"]
}

test "a tag takes in those below it, but not those that only start like it" {
  expect matching(sample_notes(), "", "ops") == [0, 1]
  expect matching(sample_notes(), "", "ops/deploys/old") == [0]
  expect matching(sample_notes(), "#OPS/deploys/", none) == [0, 1]
  expect matching(sample_notes(), each("#op", "#deploys"), none).is_empty()
}

test "each word is part of a title or a nickname, whatever its case and accents" {
  expect matching(sample_notes(), each("CAFE", "teen"), none) == [3]
  expect matching(sample_notes(), "night dep", none) == [1]
  expect matching(sample_notes(), "#12", none) == [4]
  expect matching(sample_notes(), " ", none) == [0, 1, 2, 3, 4]
}

test "an exact title comes first, and then those that start so" {
  expect matching(sample_notes(), "deploys", none) == [2, 1, 0]
}

test "a title and a tag narrow together" {
  expect matching(sample_notes(), "old", "ops") == [0]
  expect matching(sample_notes(), "night #ops", "ops/deploys/old").is_empty()
}
