import /test/key_codes { down, escape, up }
import ./driver { tangle }

test "? lists the keys" {
  var driver = tangle((80, 24))
  expect driver.press(each("?", "\r?")).contains("go back, go forward")
  expect not driver.press(escape).contains("go back, go forward")
}

test "the help lists the search's keys, and fits on 24 rows" {
  var driver = tangle((80, 24))
  screen = driver.press("?")
  for text in [
    "In the list",
    "s               search",
    "]  [",
    "select a result",
    "only underlined",
  ] {
    expect screen.contains(text)
  }
}

test "the help says that r reads the folder again" {
  var driver = tangle((80, 24))
  expect driver.press("?").contains("r               read the folder again")
}

test "the keys fit on one row of 80 columns" {
  var driver = tangle((80, 24))
  screen = driver.press(each("\rn", "\r\t", "\r{escape}/a{escape}"))
  expect screen.lines()[22].starts_with("╰") and screen.lines()[23].ends_with("q quit")
}

test "the row of keys under the list offers search and reread, and always fits on 80 columns" {
  var driver = tangle((80, 24))
  (typed, own_keys) = each<(Text, Str)>(
    ("", "enter open  / filter  t tags"),
    ("\r{escape}", "enter open  / filter  t tags  escape back"),
    ("\r{escape}/a{escape}", "enter open  / filter  t tags  c clear"),
    ("\r{escape}t", "enter list notes  / filter  t tags"),
    ("\r{escape}t{down}", "enter list notes  / filter  t tags  c clear"),
  )
  expect driver.press(typed).lines()[23] == "{own_keys}  s search  r reread  ? keys  q quit"
}

const keys: List<Text> = [
  "\r",
  "\r",
  "\t",
  "n",
  "p",
  " ",
  "b",
  "f",
  "t",
  "m",
  "c",
  "/",
  "?",
  "s",
  "r",
  "]",
  "[",
  up,
  down,
  escape,
]

test "any keys can be pressed on a screen of any size" (choices: List<u8>, columns: u8, rows: u8) {
  var driver = tangle((Int(columns), rows % 40))
  for choice in choices.first_items(40) { _ = driver.press(keys[choice % keys.size]) }
}
