import /test/key_codes { backspace, clear, down, escape, page_down, page_up, up }
import ./driver { Driver }
import ./samples { team_notes }
import ./screens { result_rows }

test "s opens the search from the list or a note, and an empty query lists nothing" {
  var driver = Driver.new(team_notes())
  expect result_rows(driver.press(each("s", "ts", "\rs", "\r\ts", "sa{clear}", "s\"\" ")))
    == ["Type to search the text of every note."]
}

test "an s that's typed in the filter stays there" {
  var driver = Driver.new(team_notes())
  expect driver.press("/s").contains("Notes: 1 of 3")
}

test "the results follow what's typed, with their matches highlighted" {
  var driver = Driver.new(team_notes())
  expect result_rows(driver.press("sonce"))
    == ["1 result in 1 note", "Deploys  Deploys.md", "Run ship undo at once."]
  expect result_rows(driver.press("{clear}ship undo"))[0] == "5 results in 2 notes"
  expect driver.matches() == ["Ship", "ship", "undo", "ship", "ship", "Undo"]
  expect result_rows(driver.press("{clear}ship zebra")) == ["No results."]
}

test "a note that fits by a name shows that name, and no sentence" {
  var driver = Driver.new(team_notes())
  expect result_rows(driver.press("sokafor")) == ["1 result in 1 note", "Ann Okafor  Ann Okafor.md"]
  expect driver.matches() == ["Okafor"]
  expect result_rows(driver.press("{clear}bill"))
    == ["1 result in 1 note", "Apollo (billing)  Apollo.md"]
}

test "the arrows and the page keys select, and a new query selects its first result" {
  var driver = Driver.new([("a.md", List.filled_by(2000, n => "- word {n}\n").join(""))])
  expect result_rows(driver.press("sword{down}{down}{up}"))[0] == "2,000 results in 1 note"
  expect driver.highlighted().ends_with(" 1")
  _ = driver.press(page_down.repeat(3))
  far = driver.app.search.selected
  expect far > 20 and driver.highlighted().ends_with(" {far}")
  _ = driver.press(page_up)
  expect 1 < driver.app.search.selected < far - 5
  _ = driver.press(backspace)
  expect driver.highlighted().ends_with(" 0")
}

test "the search opens again with its query and its selected result" {
  var driver = Driver.new(team_notes())
  _ = driver.press("sship{down}{down}")
  before = driver.frame().runs()
  _ = driver.press("{escape}\rs")
  expect driver.frame().runs() == before
}

test "the list's filter and tag neither affect the search nor are changed by it" {
  var driver = Driver.new(team_notes())
  before = driver.press("t{down}\r/dep{escape}")
  expect before.contains("Notes in #ops: 1 of 3")
  expect result_rows(driver.press("sledger"))[0] == "3 results in 3 notes"
  expect driver.press(escape) == before
}

test "Esc returns to the list with its focus and its scrolling" {
  files = List.filled_by(100, n => ("{n}.md", "#t{n}"))
  var driver = Driver.new(files)
  _ = driver.press(each("", "t", "/{escape}") + down.repeat(50) + up.repeat(5))
  before = driver.frame().runs()
  _ = driver.press("st1{down}\t{page_down}{escape}")
  expect driver.frame().runs() == before
}

test "other screens' keys are just text, and Esc returns to the note as it was" {
  var driver = Driver.new(team_notes())
  _ = driver.press("\r/dep\rn")
  (before, trail) = (driver.frame().runs(), driver.app.trail)
  expect result_rows(driver.press("sq?b")) == ["No results."] and driver.app.search.typed == "q?b"
  _ = driver.press(escape)
  expect driver.frame().runs() == before and driver.highlighted() == "the lead"
  expect driver.app.trail == trail and not driver.session.has_quit()
}

test "notes whose titles are alike show their whole paths, and a sentence, at any length" {
  (title, folder) = ("z".repeat(each(1, 60, 6000)), "y".repeat(each(1, 60)))
  var driver = Driver.new(
    [("{folder}/α.md", "# {title}\nOne yak."), ("{folder}/β.md", "# {title}\nOne yak.")],
    (each(40, 80), 24),
  )
  screen = driver.press("syak")
  expect screen.contains("α") and screen.contains("β") and screen.count("One yak.") == 2
}
