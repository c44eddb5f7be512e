// The program's state, and what the user can do to it. It knows nothing about keys or drawing.
import ./directory { NoteId }
import ./finder { Finder }
import ./library { Library }
import ./reader { Reader, Visit }

// `search` is the finder with the cursor in its filter.
pub type Screen = finder | search | reader

pub type App {
  // The state is copied for each key, so what's large is shared.
  pub readonly library: Frozen<Library>,
  // What was left out when the folder was read.
  pub readonly problems: Frozen<List<Text>>,
  pub finder: Finder,
  pub reader: Reader? = none,
  pub screen: Screen = :finder,
}

pub fn App.new(take library: Library, take problems: List<Text>) -> App {
  App {
    finder: Finder.new(library.notes),
    library: Frozen.of(library),
    problems: Frozen.of(problems),
  }
}

pub fn App.open(edit self, note: NoteId) {
  @reader = Reader.new(@library, Visit { note })
  @screen = :reader
}

pub fn App.search(edit self) {
  @finder.set_filter(@library.notes, "", @finder.tag_row)
  @screen = :search
}
