// Types into the view, with no terminal.
import io
import extra/term_ui as ui
import extra/tui { Frame, Run, Style }
import /test/key_codes { down }
import ./app { App }
import ./folder { Contents }
import ./note
import ./samples { library_of, link_to_ann, log_of }
import ./screens { page_text }
import ./view

pub data Driver {
  app: App,
  session: ui.Session,
  // What `r` finds: each note's text by its path, and what's left out, unless the folder has moved.
  files: Map<Text, Text>,
  problems: List<Text> = [],
  has_moved: Bool = false,
}

pub fn Driver.new(files: [(Text, Text)], size: (Int, Int) = (80, 24)) -> Driver {
  Driver {
    app: App.new(library_of(files), []),
    session: ui.Session.new(size),
    files: Map.of_pairs(files),
  }
}

pub fn Driver.frame(edit self) -> Frame {
  @session.render((edit provider) => with ui.View = edit provider {
    view.show(edit @app, () => {
      if @has_moved { fail io.Error { path: "notes", reason: :missing } }
      Contents { notes: @files.map((path, text) => note.parse(path, text)), problems: @problems }
    })
  })
}

// Returns the text on the screen afterward.
pub fn Driver.press(edit self, keys: Str) -> Text {
  @session.send_keys(keys, uses_alt: false)
  @frame().text()
}

pub fn Driver.highlighted(edit self) -> Text { ui.highlighted_text(@frame()).trim() }

// Returns the text of the page's row that has the selection.
pub fn Driver.selected_row(edit self) -> Text? {
  row = try @frame().runs().first_where(runs => runs.any(run => run.style.reverse))
  page_text(row.map(run => run.text).join(""))[0]
}

// Returns each run on the screen whose style fits.
pub fn Driver.runs(edit self, fits: fn(Style) -> Bool) -> List<Run> {
  @frame().runs().flat_map(row => row).filter(run => fits(run.style))
}

pub fn Driver.styled(edit self, fits: fn(Style) -> Bool) -> List<Text> {
  @runs(fits).map(run => run.text)
}

// Returns the text of each match on the screen, in a piece for each of its rows and styles. The
// current one is in brackets.
pub fn Driver.matches(edit self) -> List<Text> {
  @runs(style => style.background is :blue | :magenta)
    .map(run => if run.style.background is :magenta { "[{run.text}]" } else { run.text })
}

// Leaves Log with Entry 50 at the top, by that entry's link.
pub fn leave_log() -> Driver {
  var driver = Driver.new([("Ann.md", "Hello."), ("Log.md", log_of(100, link_to_ann))])
  expect driver.press("{down}\r{"j".repeat(98)}n").lines()[2].contains("Entry 50 Ann.")
  expect driver.press("\r").contains("╭ Ann")
  driver
}

// Opens the first note, which is in a folder with Ann.
pub fn opened(path: Str, text: Str, others: [(Text, Text)] = []) -> Driver {
  var driver = Driver.new([(path, text), ("Ann.md", "Hello.")] + others)
  _ = driver.press("/{path.cut('.').0}\r")
  driver
}

// These have every kind of link, embed and mention, and are longer than a small screen.
pub fn tangle(size: (Int, Int)) -> Driver {
  Driver.new(
    [
      (
        "Ant.md",
        "[[Bee#Far]] ![[Bee]] [[Cow]] [[Gone]] #a/b\n\n" + "- a cow 日本語 [[Ant]]\n".repeat(12),
      ),
      (
        "Bee.md",
        "> An ant.\n\n---\n" + "Buzz buzz. ".repeat(40) + "\n## Far\n![[Ant]] ![[Cow]] ![[#No]]",
      ),
      ("x/Cow.md", ""),
      ("y/Cow.md", "---\nsee: [[Ant]]\n---\n\x1b[2J #c"),
    ],
    size,
  )
}
