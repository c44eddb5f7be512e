import /test/key_codes { down }
import ./driver { Driver }

test "two notes with one long title can be told apart" {
  title = "Quarterly infrastructure capacity review"
  (old_path, new_path) =
    ("teams/platform/reviews/2025/{title}.md", "teams/platform/reviews/2026/{title}.md")
  var driver = Driver.new([("a.md", "[[{title}]]"), (old_path, ""), (new_path, "")])
  screen = driver.press(each("\rn\r", ""))
  expect screen.contains("2025") and screen.contains("2026")
}

test "notes that share a title show their whole paths, at any length and width" {
  (title, folder) = ("z".repeat(each(1, 30, 60)), "y".repeat(each(1, 60)))
  var driver = Driver.new(
    [("a.md", "[[{title}]]"), ("{folder}/α.md", "# {title}"), ("{folder}/β.md", "# {title}")],
    (each(40, 80, 120), 24),
  )

  // These show the list, the choice, and a trail that has both.
  for keys in ["", "\rn\r", "\r/a\rn\r{down}\rt"] {
    screen = driver.press(keys)
    expect screen.contains("α") and screen.contains("β")
  }
}
