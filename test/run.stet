// Reads two notes with the built program. Whole screens are tested in src/, without a terminal.
import io
import ./screen { Screen }

fn main() {
  io.make_folders("notes")
  io.save("notes/Deploys.md", "Ask [[Pager]] first.")
  io.save("notes/Pager.md", "Who is awake.")

  var screen = Screen.start()
  screen.press("", "2 of 2")
  screen.press("/pag\r", "Links (1)")
  screen.press("\t\r", "Pager › Deploys")
  screen.press("b", "Who is awake.")
  screen.press("sask", "1 result in 1 note")
  screen.press("\r]", "Match 1 of 1")

  io.rename("notes", "elsewhere")
  screen.press("r", "The folder can't be read")
  screen.press("n\r", "Who is awake.")
  io.rename("elsewhere", "notes")
  screen.press("r", "Read again: nothing has changed")
  io.save("notes/Rota.md", "See [[Pager]].")
  screen.press("r", "Links (2)")
  io.rename("notes/Pager.md", "notes/Phone.md")
  screen.press("r", "1 new, 0 changed, 1 gone. Pager.md has gone.")
  screen.quit()
}
