// The program's state, and what the user can do to it. It knows nothing about keys or drawing.
import ./finder { Finder }
import ./library { Library }

pub type App {
  // The state is copied for each key, so what's large is shared.
  pub readonly library: Frozen<Library>,
  // What was left out when the folder was read.
  pub readonly problems: Frozen<List<Text>>,
  pub finder: Finder,
}

pub fn App.new(take library: Library, take problems: List<Text>) -> App {
  App {
    finder: Finder.new(library.notes),
    library: Frozen.of(library),
    problems: Frozen.of(problems),
  }
}
