import ./blocks
import ./outlines { Container, outline }
import ./samples { backlinks_of, library_of }

const command_parts: List<Text> = [
  "# ", "- ", "> ", "2. ", "| ", "---", "*a*", "__", "\\*", "`a", "[[a|b]]", "[[", "]]", "www.a",
  "  ", "\n", "\n\n\n",
]

// What an indented block may come directly under, and the text of the blocks that it shows as.
table Opener | source: Str     | shown: Str {
  blank_line | "a\n\n"         | "a;;"
  hashes     | "## a\n"        | "a;"
  underline  | "a\n===\n"      | "a;"
  rule       | "_ _ _\n"       | ";"
  fence      | "~~~\n~~~\n"    | ""
  colon      | "*a*\nb:\n"     | "a b:;"
  spaces     | "a:\u{a0} \t\n" | "a:\u{a0};"
  wide_colon | "実行：\n"      | "実行：;"
}

test "an indented block keeps every character, whatever it's under, inside any quotes and items" (
  choices: List<u8>,
  containers: [Container?; 3],
  opener: Opener,
) {
  around = containers.filter_map(container => container)
  (first, rest) = (around.map(each => each.first).join(""), around.map(each => each.rest).join(""))
  if opener is :hashes | :underline and rest.contains("    ") { return }  // That's no heading.

  lines = (
    "x\n" + choices.map(choice => command_parts[choice % command_parts.size]).join("") + "x"
  ).lines().map(line => if line.is_blank() { "" } else { "     {line}" })
  above = opener.source.lines().map(line => "{rest}{line}\n").join("")
  block = lines.map(line => "{rest}{line}").join("\n")

  // The margin is left out as far as the last quote's mark, and the space after that.
  margin = rest.cut_last('>').1 else " {rest}"
  kept = lines.map(line => if line.is_empty() { ";" } else { "{"{margin}{line}"[1..]};" })
  for (gap, blank) in [("\n", ""), ("\n\n", ";")] {
    shown = outline("{first}Run:\n{rest}\n{above}{block}{gap}Done *now*.")
    expect shown.map(each => "{each.1};").join("")
      == "Run:;;{opener.shown}{kept.join("")}{blank}Done now.;"
  }
}

test "an indented block reads the same whether its quotes start on its first line or above it" {
  (opener, quotes) = (each(Opener.all), each("> ", ">> ", "  > > "))
  (first, rest) = each(("", ""), ("- ", "  "), ("> ", "> "))
  above = "{first}Run:\n{rest}\n{opener.source.lines().map(line => "{rest}{line}\n").join("")}"
  for indent in 0..7 {
    margin = "{rest}{quotes}{" ".repeat(indent)}"
    block = "{margin}*a*\n{margin}> b\n{rest}{quotes}\n{margin}- c\n{rest}{quotes}*d*"
    shown = blocks.parse("{above}{block}".lines())
    count = if indent >= 4 { 5 } else { 4 }  // An item takes in the last line.
    expect shown.last_items(count)
      == blocks.parse("{above}{rest}{quotes}\n{block}".lines()).last_items(count)
    expect shown.any(each => each.prose.text.contains("*a*")) == (indent >= 4)
  }
}

fn is_as_written(text: Str) -> Bool { outline(text).last()?.1.contains("*a*") == true }

test "an indented block is four columns beyond the margin or its item's text" {
  (above, margin) = each(
    ("", 0),
    ("b\n\n", 0),
    ("- b\n\n", 2),
    ("10. b\nlazy\n\n", 4),
    ("1.\tb\n\n", 4),
    ("- b\n  - c\n\n    d\n\n", 4),
    ("- b\n  - c\n\n  d\n\n", 2),
    ("- b\n\nc\n\n", 0),
    ("- b\n# c\n\n", 0),
    ("> - b\n\n", 0),
    ("b\n80. c\n\n", 0),
    ("- b\n# c\n", 0),
    ("- b\n---\n", 0),
    ("- b\n  # c\n", 2),
    ("1. ```\n   b\n   ```\n", 3),
    ("b\n    c:\n", 0),
    ("> b:\n", 0),
    ("- b\n  - c:\n", 4),
    ("10. b\nlazy:\n", 4),
    ("1.\tb:\n", 4),
  )
  for indent in 0..12 {
    expect is_as_written("{above}{" ".repeat(indent)}*a*") == (indent >= margin + 4)
    expect is_as_written("{above}{"\t".repeat(indent)}*a*") == (indent * 4 >= margin + 4)
  }
}

test "an indented line is joined under text or a table row, and in an indented list or quote" {
  above = each(
    "b\n",
    "- b\n",
    "b:\nc\n",
    "**b:**\n",
    "| b |\n",
    "| b:\n",
    "b\n    1. c\n\n    2. ",
    "b\n    > c\n    >\n    > ",
  )
  expect not is_as_written("{above}{if above.ends_with("\n") { "        " } else { "" }}*a*")
}

test "under a colon, an indented line that would start a list item or a quote does" {
  (above, margin) = each(("b:\n", "    "), ("1. b:\n", "       "), ("> b:\n", ">     "))
  for mark in ["- ", "* ", "1. ", "1) ", "> ", "> - "] {
    all = blocks.parse("{above}{margin}{mark}*a*".lines())
    expect all.size == 2 and all[1].prose.text == "a"
  }

  for mark in ["8080. ", "# ", "-", "--- "] { expect is_as_written("{above}{margin}{mark}*a*") }
}

test "under a heading, a rule or a fence, a bullet or a quote's mark is part of an indented block" {
  expect is_as_written("{each("# b", "***", "```\n```")}\n    {each("- ", "1. ", "> ")}*a*")
}

test "an indented fence or table row that follows no blank line starts no block" {
  above = each("# b", "***", "```\nb\n```", "b:")
  expect outline("{above}\n    | *a* |\n    | c |")[1..]
    == [(:table_row, "| a |"), (:table_row, "| c |")]
  expect outline("{above}\n    ```\n    a\n    ```\n    ~~~\nc")[1..]
    == [(:code, "    a"), (:code, "c")]
  expect outline("{above}\n    a\n    | *c* |\n    ~~~^^^")[1..]
    == [(:indented, "    a"), (:indented, "    | *c* |"), (:indented, "    ~~~^^^")]
}

const link_parts: List<Text> = [
  "[[Big cat]]",
  "![[Big\n    cat]]",
  "[[Big cat|a\n    big\n    cat]]",
  "`",
  "a`b\n    c`",
  "*",
  "\\",
  "[[",
  "]]",
  " ",
  "\n    a",
]

// A letter after each part keeps backticks from making a fence.
fn link_text(choices: [u8]) -> Text {
  "a" + choices.map(choice => "{link_parts[choice % link_parts.size]}a").join("")
}

fn link_count(text: Str) -> Size {
  library = library_of([("Big cat.md", ""), ("b.md", text)])
  library.references.count(each => each.kind is not :mention and each.name == "big cat")
}

test "an indented block loses no link that its lines have, alone or as a paragraph" (
  choices: List<u8>,
) {
  text = link_text(choices)
  for above in ["Run:\n\n", "# Run\n", "***\n", "```\n```\n", "Run:\n", "Don`t run [[this:\n"] {
    count = link_count("{above}    {text}")
    expect count >= link_count(text) and count <= text.count("[[Big")
    expect count >= link_count(text.replace("\n    ", "\n\n"))
  }
}

test "an indented block loses no link that it would have if it were joined to the colon above" (
  before: List<u8>,
  after: List<u8>,
) {
  (first, second) = (link_text(before), link_text(after))
  for (end, start) in [("", ""), ("[[Big cat|see", "this]]"), ("`b", "c`")] {
    count = link_count("{first}{end}:\n    {start}{second}")
    expect count >= link_count("{first}{end}: {start}{second}")
    expect count <= "{first}{end}{second}".count("[[Big")
  }
}

test "a link that wraps after a colon is listed on its first line, and its rest is no mention" {
  text = "*See* [[Big cat]] and [[Project:\n    Cat]] now\n    rm /a/*/b/*"
  files: List<(Text, Text)> = [("Project: Cat.md", ""), ("Cat.md", ""), ("b.md", text)]
  expect backlinks_of(files) == (["See Big cat and [[Project:"], [])
  expect backlinks_of(files[1..]) == ([], [])
  expect library_of(files).notes[0].blocks[1..].map(block => block.prose.text)
    == ["    Cat]] now", "    rm /a/*/b/*"]
}

test "an indented block's tags and mentions count, a line at a time, but not in a link or in backticks" {
  text = """
    Run:

        feed cat. Then #ops *cat*
        echo `cat [[Cat]] #no` [[Big
        cat #not]] www.x.example/cat
        see [[Cat|a cat]]
    """
  expect backlinks_of([("Cat.md", ""), ("b.md", text)])
    == (["see [[Cat|a cat]]"], ["feed cat. Then #ops *cat*"])
  expect library_of([("b.md", text)]).notes[0].tags == ["ops"]
}
