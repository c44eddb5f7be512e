import ./samples { id_of, library_of, team_notes }

// Returns each result's title, and its sentence if it has one.
fn found(typed: Str, files: [(Text, Text)] = team_notes()) -> List<Text> {
  all = Index.new(Frozen.of(library_of(files)))
  parsed = query.parse(typed)
  results = all.search(parsed)
  expect results.note_count == Set.of(results.hits.map(hit => hit.note)).size
  results.hits.map(hit => {
    title = all.library.notes[hit.note].title
    spot = hit.spot else return title
    "{title}: {all.snippet(hit.note, spot, parsed.terms, 80).text.trim()}"
  })
}

test "embedded text is found only where it's written, and code is found too" {
  expect found("once") == ["Deploys: Run ship undo at once."]
  expect found("--all") == ["Deploys: ledger sync --all"]
}

test "a note needs every term, and comes first if one sentence has them all" {
  expect found("ship undo") == [
    "Deploys: Ship small changes.",
    "Deploys: Run ship undo at once.",
    "Deploys: ship status",
    "Apollo: We ship it weekly.",
    "Apollo: Undo nothing.",
  ]
  expect found("\"ship undo\"") == ["Deploys: Run ship undo at once."]
  expect found(each("ship zebra", "", "\"\"")).is_empty()
}

test "a match may run past a sentence, but not past a paragraph" {
  expect found("\"AT  once. tell\"") == ["Deploys: Run ship undo at once."]
  expect found("\"ledger is in the cafe") == ["Apollo: The ledger is in the café."]
  expect found(each("\"fridays. rollback\"", "\"status ledger\"")).is_empty()
}

test "a title, a nickname and a link's label count, but not the link's target" {
  expect found("okafor") == ["Ann Okafor"]
  expect found("lead") == ["Deploys: Tell the lead."]
  expect found("billing ledger") == ["Apollo: The ledger is in the café."]
}

test "a tag keeps only the notes under it" {
  expect found("ledger") == [
    "Ann Okafor: Ann reads the ledger.",
    "Apollo: The ledger is in the café.",
    "Deploys: ledger sync --all",
  ]
  expect found("ledger #ops") == ["Deploys: ledger sync --all"]
  expect found("ledger #op").is_empty()
  expect found("#ops") == ["Deploys"]
  expect found("#op", [("Bug #op.md", "")]).is_empty()
}

test "only what's shown is searched" {
  files: List<(Text, Text)> = [
    ("n.md", "---\ntags: hid\nowner: Kim\n---\n## *Kim*\n\n| Kim |\n\n1. Kim\n\n***\n> Kim"),
  ]
  expect found("kim", files) == ["n: owner: Kim", "n: Kim", "n: | Kim |", "n: Kim", "n: Kim"]
  expect found(each("hid", "*", "1.", ">", "##"), files).is_empty()
}

// Some words are parts of others, or the same once they're folded.
table Word | written: Str    | shown: Str  | folded: Str {
  ab       | "ab"            | "ab"        | "ab"
  accented | "**Á\u{301}b**" | "Á\u{301}b" | "ab"
  aba      | "`aba`"         | "aba"       | "aba"
  sharp    | "[[z|aß]]"      | "aß"        | "ass"
  b        | "B"             | "B"         | "b"
}

table Gap  | written: Str | shown: Str {
  one      | " "          | " "
  wide     | " \u{a0} "   | " \u{a0} "
  new_line | "\n"         | " "
}

table Term | typed: Str   | folded: Str {
  a        | "A"          | "a"
  ab       | "áb"         | "ab"
  s        | "s"          | "s"
  words    | "\"b  a\""   | "b a"
  across   | "\"b. a\""   | "b. a"
  repeated | "\"ab. ab\"" | "ab. ab"
  stop     | "\". \""     | "."
  name     | "ss!"        | "ss!"
}

data Phrase { first: Word, gap: Gap, second: Word? }

fn Phrase.written(self) -> Text {
  "{@first.written}{@second.map(word => "{@gap.written}{word.written}") else ""}."
}

fn Phrase.shown(self) -> Text {
  "{@first.shown}{@second.map(word => "{@gap.shown}{word.shown}") else ""}."
}

fn Phrase.folded(self) -> Text {
  "{@first.folded}{@second.map(word => " {word.folded}") else ""}."
}

data Draft { paragraphs: [[Phrase?; 3]; 2], nickname: Word?, is_tagged: Bool }

fn Draft.sentences(self) -> List<List<Phrase>> {
  @paragraphs.map(paragraph => paragraph.filter_map(phrase => phrase))
}

// It also embeds the first note, whose text isn't its own.
fn Draft.written(self) -> Text {
  nickname = @nickname.map(word => "{word.shown}!") else ""
  body = @sentences().map(all => all.map(phrase => phrase.written()).join(" ")).join("\n\n")
  "---\nalias: {nickname}\ntags: {if @is_tagged { "t/u" } else { "tu" }}\n---\n{body}\n\n![[0]]"
}

// A plain version, which works on the words and not on the text that's made from them. It returns
// the note's group and its results.
fn plain_results(title: Str, draft: Draft, terms: [Term]) -> (Int, List<Text>)? {
  var lines = List<Text>(), matched = Set<Term>(), group = 1
  for paragraph in draft.sentences() {
    for at, phrase in paragraph {
      rest = paragraph[at..].map(each => each.folded()).join(" ")
      starting = terms.filter(term => {
        rest.find_bytes(term.folded) is some(start) and start < phrase.folded().size
      })

      matched.extend(starting)
      if not starting.is_empty() { lines.push("{title}: {phrase.shown()}") }
      if starting == terms and not terms.is_empty() { group = 0 }
    }
  }

  nickname = draft.nickname.map(word => "{word.folded}!") else ""
  if not terms.all(term => matched.has(term) or nickname.contains(term.folded)) { return none }
  (group, if lines.is_empty() { ["{title}"] } else { lines })
}

test "the search agrees with a plain version" (
  drafts: [Draft; 4],
  chosen: [Term?; 3],
  wants_tag: Bool,
) {
  terms = chosen.filter_map(term => term)
  var expected = List<Text>()
  for group in 0..=1 {
    for number, draft in drafts {
      is_wanted = if wants_tag { draft.is_tagged } else { not terms.is_empty() }
      if is_wanted
          and plain_results("{number}", draft, terms) is some((own, lines))
          and own == group {
        expected.append(lines)
      }
    }
  }

  files = List.filled_by(drafts.size, number => ("{number}.md", drafts[number].written()))
  typed = terms.map(term => term.typed).join(" ") + if wants_tag { " #T" } else { "" }
  expect found(typed, files.reversed()) == expected
}

test "a number that starts a wrapped line is found, and is part of a mention" {
  (first, rest) = each(("", ""), ("> ", "> "), ("- ", "  "))
  net = """
    {first}The gateway listens on port
    {rest}8080. We copied that from Apollo
    {rest}11. Nobody knows why.
    """
  files: List<(Text, Text)> = [
    ("Ann.md", "Hello."),
    ("Apollo.md", ""),
    ("Apollo 11.md", ""),
    ("Net.md", net),
  ]
  expect found("8080", files) == ["Net: The gateway listens on port 8080."]

  library = library_of(files)
  [mention] = library.references else panic("there's one mention")
  expect library.targets(mention) == [id_of(library, "Apollo 11.md")]
  expect mention.sentence.span.of(library.block(mention.sentence.place).prose.text).trim()
    == "We copied that from Apollo 11."
}
