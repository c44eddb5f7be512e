import /test/key_codes { backspace, down, escape }
import ./driver { Driver, leave_log }
import ./samples { changing_notes }
import ./screens { footer_text, list_rows, message }

test "r's message has each count in its place, or says that nothing has changed" {
  expect read_again(Changes { added: 1, changed: 2000, gone: 3 }, Losses {}, 0)
    == "Read again: 1 new, 2,000 changed, 3 gone"
  expect read_again(Changes {}, Losses {}, 0) == "Read again: nothing has changed"
}

// Opens Ann, Bee and Log in turn. Then Bee is deleted, and a symbolic link is made.
fn start_with_losses() -> Driver {
  var driver = Driver.new([("Ann.md", "Hello."), ("Bee.md", "Buzz."), ("Log.md", "Old text.")])
  expect driver.press("\r" + "{escape}{down}\r".repeat(2)).starts_with(" Ann › Bee › Log\n")
  _ = driver.files.swap_remove("Bee.md")
  driver.problems = ["Link.md: symbolic links aren't followed"]
  driver
}

test "r's message has the counts, the dropped steps, what's left out and then my lost place" {
  var driver = start_with_losses()
  driver.files["Log.md"] = "New text."
  driver.files["Cow.md"] = "Moo."
  expect driver.press("r").lines()[22..].map(row => row.trim()).join(" ")
    == "Read again: 1 new, 1 changed, 1 gone. 1 step was dropped from the trail. "
      + "1 file is left out. Log has changed."
  expect driver.press(backspace).contains("╭ Ann")
}

test "r's message names the open note's file, if that has gone, right after the counts" {
  var driver = start_with_losses()
  _ = driver.files.swap_remove("Log.md")
  screen = driver.press("r")
  expect list_rows(screen) == ["Ann  Ann.md"]
  expect screen.lines()[22..].map(row => row.trim()).join(" ")
    == "Read again: 0 new, 0 changed, 2 gone. Log.md has gone. "
      + "1 step was dropped from the trail. 1 file is left out."
  expect driver.press(escape).contains("╭ Ann")
}

test "r's message names a file that has gone, however long its path" {
  path = "teams/platform/{"y".repeat(each(1, 30, 200))}/Quarterly-review.md"
  var driver = Driver.new([(path, ""), ("Zed.md", "")], (each(30, 80), 24))
  _ = driver.press("\r")
  _ = driver.files.swap_remove(path)
  screen = driver.press("r")
  expect screen.replace("\n", "").contains(path) and screen.contains("Notes: 1 of 1")
}

test "r counts the steps that it drops, and what's left out" {
  var driver = leave_log()
  driver.files["Log.md"] = driver.files["Log.md"].replace("Entry 50 [[Ann]].\n\n", "")
  _ = driver.press("rbf")
  _ = driver.files.swap_remove("Log.md")
  driver.problems = ["New.md: symbolic links aren't followed"]
  screen = driver.press("r")
  expect screen.starts_with(" Ann\n╭ Ann")
    and footer_text(screen)
      == "Read again: 0 new, 0 changed, 1 gone. 1 step was dropped from the trail. 1 file is left out."
  expect footer_text(driver.press("r")) == "Read again: nothing has changed. 1 file is left out."
}

test "r counts the dropped steps before and after the open note, and names that note's file" {
  var driver = Driver.new(changing_notes())
  expect driver.press("\r/dep\r/ann\r/ann\rb").starts_with(" Ann › Deploys › Ann › Ann\n")
  _ = driver.files.swap_remove("Ann.md")
  expect footer_text(driver.press("r"))
    .ends_with("1 gone. Ann.md has gone. 2 steps were dropped from the trail.")
}

test "r in a note says that a file is left out" {
  var driver = Driver.new(changing_notes())
  _ = driver.press("\r")
  driver.problems = ["New.md: symbolic links aren't followed"]
  expect message(driver.press("r")) == "Read again: nothing has changed. 1 file is left out."
}

test "what's left out is brought up to date, even if no note has changed" {
  var driver = Driver.new(changing_notes())
  driver.problems = ["Bee.md: access is denied"]
  screen = driver.press("r")
  expect screen.contains("1 left out") and screen.contains("Bee.md: access is denied")
  expect message(screen) == "Read again: nothing has changed. 1 file is left out."
  driver.problems = []
  expect not driver.press("r").contains("left out")
}

test "on any screen and at any width, all of r's message shows, and counts what's left out" {
  var driver = Driver.new(changing_notes())
  driver.session.resize((each(20, 40, 80), 24))
  _ = driver.press(each("", "t", "\r", "\r\t"))
  for (count, said) in [(1, "1 file is"), (1200, "1,200 files are")] {
    driver.problems = List.filled(count, "New.md: it's locked")
    driver.files["Deploys.md"] = "{count}"
    for found in ["0 new, 1 changed, 0 gone", "nothing has changed"] {
      expect footer_text(driver.press("r")).ends_with("Read again: {found}. {said} left out.")
    }
  }

  driver.problems = []
  expect footer_text(driver.press("r")) == "Read again: nothing has changed"
}
