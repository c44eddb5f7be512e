// Helpers that build a library for a test.
import ./backlinks
import ./directory { NoteId }
import ./library { Library, Sentence }
import ./mentions { Vocabulary }
import ./note
import ./prose

// Each file is a path and its text.
pub fn library_of(files: [(Text, Text)]) -> Library {
  Library.new(files.map(((path, text)) => note.parse(path, text)))
}

pub fn id_of(library: Library, path: Str) -> NoteId {
  library.notes.find_where(each => each.path == path) else panic("no note is at {path}")
}

// Three notes to search. Apollo embeds a section of Deploys.
pub fn team_notes() -> List<(Text, Text)> {
  [
    (
      "Deploys.md",
      """
        #ops/deploys

        Ship small changes. Never on Fridays.

        ## Rollback

        Run `ship undo` at
        once. Tell [[Ann Okafor|the lead]].

        ```
        ship status
        ledger sync --all
        ```
        """,
    ),
    (
      "Apollo.md",
      """
        ---
        aliases: [billing]
        ---
        The **ledger** is in the café. We ship it weekly. Undo nothing.

        ![[Deploys#Rollback]]
        """,
    ),
    ("Ann Okafor.md", "Ann reads the ledger."),
  ]
}

// The paragraphs "Entry 1.", "Entry 2." and so on, each with `ending` after its number.
pub fn entries(count: Size, ending: Str = ".") -> List<Text> {
  List.filled_by(count, n => "Entry {n + 1}{ending}")
}

pub fn log_of(count: Size, ending: Str = ".") -> Text { entries(count, ending).join("\n\n") }

pub const link_to_ann = " [[Ann]]."

// Three notes to change before `r`. Apollo links to Ann, and Deploys has a tag.
pub fn changing_notes() -> List<(Text, Text)> {
  [
    ("Ann.md", "Ann reads the ledger."),
    ("Apollo.md", "Ask [[Ann]] about Mercury."),
    ("Deploys.md", "#ops\n\nShip small changes."),
  ]
}

// Five notes with links of every kind. Log and the planet Mercury are longer than a screen.
pub fn linked_notes() -> List<(Text, Text)> {
  [
    (
      "Deploys.md",
      "Tell [[On call]] and [[Nobody]].\n\n![[On call#Hours]]\n\n[[Mercury#Size]] or the log.",
    ),
    (
      "pager.md",
      "---\nalias: Rota\n---\n# On call\nAsk Ann.\n## Hours\nNine to five. We watch deploys.",
    ),
    ("Log.md", "- entry\n".repeat(60) + "\nAt last [[Deploys]] ran. The end."),
    ("metals/Mercury.md", "A liquid."),
    ("planets/Mercury.md", "- fact\n".repeat(60) + "## Size\nSmall."),
  ]
}

fn texts(library: Library, sentences: [Sentence]) -> List<Text> {
  sentences.map(each => "{each.span.of(library.block(each.place).prose.text).trim()}")
}

// Returns the sentences that link to the first file, and those that mention it.
pub fn backlinks_of(files: [(Text, Text)]) -> (List<Text>, List<Text>) {
  library = library_of(files)
  found = backlinks.find(library, id_of(library, files[0].0))
  (texts(library, found.linking), texts(library, found.mentioning))
}

// Returns the words that mention one of these titles, in the order of the text.
pub fn mentioned(titles: [Str], source: Str) -> List<Text> {
  paragraph = prose.parse(source)
  found = Vocabulary.new(titles.map(title => "{title}")).find(paragraph)
  found.sorted_by(each => each.span.start).map(each => "{each.span.of(paragraph.text)}")
}

// It has abbreviations, and an e-mail address that looks like a URL.
pub const prices = """
  Prices etc. are with Ann at 5 p.m. on Jan. 5.

  See ann@www.example.org now.

  Buy pens etc. Desk has them.
  """
