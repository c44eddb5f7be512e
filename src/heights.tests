import ./driver { Driver }
import ./screens { footer_text, page_text }

test "a long message covers the page's last rows, and doesn't move it" {
  text = List.filled_by(50, n => "- [[x]] {n}\n").join("")
  var driver = Driver.new([("Log.md", text)], (22, 24))
  before = page_text(driver.press("\r" + "n".repeat(30)))
  driver.problems = ["New.md: it's locked"]
  screen = driver.press("rr")
  expect footer_text(screen).ends_with("1 file is left out.") and page_text(screen) == before[..18]
  expect page_text(driver.press("j"))[..18] == before[1..]
}
