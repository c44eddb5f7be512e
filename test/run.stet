// Reads two notes with the built program. Whole screens are tested in src/, without a terminal.
import io
import ./screen { Screen }

fn main() {
  io.make_folders("notes")
  io.save("notes/Deploys.md", "Ask [[Pager]] first.")
  io.save("notes/Pager.md", "Who is awake.")

  var screen = Screen.start()
  screen.press("", "2 of 2")
  screen.press("/pag\r", "Links (1)")
  screen.press("\t\r", "Pager › Deploys")
  screen.press("b", "Who is awake.")
  screen.press("sask", "1 result in 1 note")
  screen.press("\r]", "Match 1 of 1")
  screen.quit()
}
