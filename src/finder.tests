import ./samples { library_of }

const ant = ("Ant.md", "#a")
const bee = ("Bee.md", "#b/c")
const beetle = ("Beetle.md", "#b/c")

// Filters by "be" under #b/c, and selects Beetle. Returns the tag and the selected file once the
// folder has these files.
fn kept_with(files: [(Text, Text)]) -> (Text?, Text?) {
  (before, after) = (library_of([ant, bee, beetle]), library_of(files))
  var finder = Finder.new(before.notes)
  finder.set_filter(before.notes, "be", 3)
  finder.selected = 1
  next = finder.carried_over(before.notes, after.notes)
  expect next.query == "be" and next.matches == filter.matching(after.notes, "be", next.tag())
  (next.tag(), next.chosen().map(id => after.notes[id].path))
}

test "after r, the tag and the selected file are kept, wherever they move to" {
  expect kept_with([bee, beetle]) == ("b/c", "Beetle.md")
  expect kept_with([ant, ("Bear.md", "#aa #b/c"), bee, beetle]) == ("b/c", "Beetle.md")
  expect kept_with([ant, bee, ("Beetle.md", "# Bean\n#b/c/d")]) == ("b/c", "Beetle.md")
}

test "after r, a tag that has gone gives way to all notes, and not to its parent" {
  expect kept_with([ant, ("Bee.md", "#b"), ("Beetle.md", "#b/d")]) == (none, "Beetle.md")
}

test "after r, a file that's no longer listed gives way to the first" {
  other = each(("Beet.md", "#b/c"), ("Beetle.md", "#b"), ("Beetle.md", "# Scarab\n#b/c"))
  expect kept_with([ant, ("Bear.md", "#b/c"), bee, other]) == ("b/c", "Bear.md")
  expect kept_with([ant]) == (none, none)
}
