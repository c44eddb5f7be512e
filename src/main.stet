// linked-notes FOLDER
//
// Reads a folder of notes, and shows them on the terminal until the user quits.
import cli
import io
import screen_io { ScreenIo }
import system
import terminal
import extra/term_ui as ui
import ./app { App }
import ./folder
import ./library { Library }
import ./view

// Reads a folder of linked notes, with their backlinks, embedded sections and mentions.
data Options {
  folder: cli.File,  // the folder of .md, .markdown and .txt files
}

Options is cli.Cli { folder as "FOLDER" }

// With the mouse off, the terminal can still select text. No key uses Alt.
const screen_options = ui.Options { uses_mouse: false, uses_alt: false }

// How long the program has to finish after a signal such as SIGTERM.
const time_to_stop = 5s

// Takes over the terminal, runs the view until it ends, and then puts the terminal back.
fn run_on_screen(edit app: App, path: Path) -> ui.Ending {
  (ending, received) = terminal.full_screen(time_to_stop, screen => with ScreenIo = screen.io() {
    ui.run(edit app, screen_options, (edit draft, edit provider) => with ui.View = edit provider {
      view.show(edit draft, () => folder.load(path))
    })
  })

  // If a signal stopped the program, it exits by that signal once main has returned.
  if received is some(signal) { Signals.exit_with_signal(signal) }
  ending
}

fn print_problems(problems: [Text]) {
  for problem in problems {
    Log.line("linked-notes: left out {system.unquoted_line(problem)}")
  }
}

fn main() -> u8 {
  options = cli.read<Options>("linked-notes") catch e { return cli.report(e) }
  contents = folder.load(options.folder.path()) catch e { return io.report(1, "linked-notes: {e}") }
  if contents.notes.is_empty() {
    print_problems(contents.problems)
    return io.report(
      1,
      "linked-notes: there are no .md, .markdown or .txt notes in {options.folder}",
    )
  }

  var app = App.new(Library.new(contents.notes), contents.problems)
  ending = run_on_screen(edit app, options.folder.path()) catch e {
    return io.report(1, "linked-notes: can't use the terminal: {e}")
  }

  print_problems(app.problems)
  match ending {
    :quit => 0
    :interrupted => 130  // as a shell reports Ctrl-C
  }
}
