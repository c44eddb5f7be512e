// Runs the built program, PROGRAM, on the folder notes/ and on a terminal of its own.
import exec
import settings
import tasks
import extra/tui

// `pane` is a terminal emulator, which plays the program's output.
pub type Screen { child: exec.Child, pane: tui.Pane }

pub fn Screen.start() -> Screen {
  program = settings.program("PROGRAM") else panic("PROGRAM isn't set")
  options = exec.Start {
    input: :terminal,
    output: :terminal,
    rows: 24,
    columns: 80,
    input_permit: exec.any_input(),
  }

  :started(child) = exec.start("{program} notes", options) else panic("it didn't start")
  Screen { child, pane: tui.Pane.new(80, 24, 0) }
}

// Types the keys, waits until the screen shows `text`, and prints how long that took.
pub fn Screen.press(edit self, keys: Str, text: Str) {
  start = Clock.monotonic()
  terminal = Exec.stream(@child, :input) else panic("it has no terminal")
  terminal.add(keys.bytes)
  while not @pane.frame(0).text().contains(text) {
    output = tasks.limit_waits(60s, () => terminal.next()) catch _ { none }
    _ = @pane.push(output else panic("it didn't show {text}, but {@pane.frame(0).text()}"))
  }

  Console.print("{(Clock.monotonic() - start).ms()} ms until {text}")
}

pub fn Screen.quit(edit self) {
  terminal = Exec.stream(@child, :input) else panic("it has no terminal")
  terminal.add("q".bytes)

  // Read to the end, since it can't end while the terminal's buffer is full.
  while tasks.limit_waits(60s, () => terminal.next()) is not none {}
  if not exec.wait_for_end(@child) is :exited(0) { panic("it didn't end cleanly") }
}
