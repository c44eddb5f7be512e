import ./driver { Driver, tangle }
import ./screens { footer_text, page_text }

test "a long message covers the page's last rows, and doesn't move it" {
  text = List.filled_by(50, n => "- [[x]] {n}\n").join("")
  var driver = Driver.new([("Log.md", text)], (22, 24))
  before = page_text(driver.press("\r" + "n".repeat(30)))
  driver.problems = ["New.md: it's locked"]
  screen = driver.press("rr")
  expect footer_text(screen).ends_with("1 file is left out.") and page_text(screen) == before[..18]
  expect page_text(driver.press("j"))[..18] == before[1..]
}

test "a message doesn't move the panes on 60 columns" {
  var driver = tangle((60, 12))
  before = driver.press("\r")
  expect driver.press("b").lines()[..10] == before.lines()[..10]
}

test "no key changes the height of the panes, at any width" {
  for columns in 30..90 by 3 {
    var driver = tangle((columns, 12))
    bottom = driver.press("\r").lines().find_where(line => line.starts_with("╰"))
    expect bottom is not none
    for key in ["n", "b", " ", "\t", "f"] {
      expect driver.press(key).lines().find_where(line => line.starts_with("╰")) == bottom
    }
  }
}
