fn outline(text: Str) -> List<(Kind, Text)> {
  parse(text.lines()).map(block => (block.kind, block.prose.text))
}

test "the lines of a paragraph are joined, so a link can wrap" {
  expect outline("\nSee [[On\ncall]] now.\n\n\nNext.\n\n")
    == [(:paragraph, "See On call now."), (:blank, ""), (:paragraph, "Next.")]
}

test "headings are marked or underlined" {
  expect outline("# One\n### Three\nTop\n===\nUnder\n---\n#tag here") == [
    (:heading(1), "One"),
    (:heading(3), "Three"),
    (:heading(1), "Top"),
    (:heading(2), "Under"),
    (:paragraph, "#tag here"),
  ]
}

test "each item and table row stands alone" {
  expect outline("- a\n  more\n\t* b\n12. c\n| d |\n| e |\n---") == [
    (:item(0, "•"), "a more"),
    (:item(4, "•"), "b"),
    (:item(0, "12."), "c"),
    (:table_row, "| d |"),
    (:table_row, "| e |"),
    (:rule, ""),
  ]
}

test "a quote has paragraphs too" {
  expect outline("> a\n> b\n>\n> c") == [(:paragraph, "a b"), (:blank, ""), (:paragraph, "c")]
  expect parse("> a\n> b\n>\n> c\n> > d".lines()).map(block => block.quotes) == [1, 1, 1, 2]
}

test "code ends with the quote that it's in" {
  expect outline("> ```\n> a\n[[b]]") == [(:code, "a"), (:paragraph, "b")]
}

test "fenced code is kept as written, until a fence as long as its own" {
  expect outline("````sh\n  # [[a]]\n```\n~~~~\n````\n[[b]]")
    == [(:code, "  # [[a]]"), (:code, "```"), (:code, "~~~~"), (:paragraph, "b")]
  expect outline("```a``` b\n# c") == [(:paragraph, "a b"), (:heading(1), "c")]
}

test "an empty note has no blocks" { expect outline(each("", "\n \n")).is_empty() }

test "tildes fence code too, and backticks don't close it" {
  expect outline("~~~\n[[a]]\n```\n~~~\n[[b]]")
    == [(:code, "[[a]]"), (:code, "```"), (:paragraph, "b")]
}

// Each is written with `first` before its first line, and `rest` before the others.
table Container | first: Str | rest: Str {
  quoted        | "> "       | "> "
  tight_quoted  | ">"        | ">"
  bulleted      | "- "       | "  "
  numbered      | "10. "     | "    "
}

// `shown` has the text of each block, with a ; after it, and with code in backticks.
table Sample  | source: Str                  | shown: Str {
  wrapped     | "a [[b\nc]] d"               | "a b c d;"
  items       | "* a\n* [[b\n  c]]"          | "a;b c;"
  backticks   | "```sh\n[[a]]\n\n> - b\n```" | "`[[a]]`;`> - b`;"
  tildes      | "~~~\n[[a]]\n~~~"            | "`[[a]]`;"
  inner_fence | "~~~\n     ~~~\n~~~"         | "`~~~`;"
  after_text  | "a\n```\nb\n```\nc"          | "a;`b`;c;"
  rows        | "a\n| b |\n| c |"            | "a;| b |;| c |;"
}

test "blocks read the same inside any quotes and items" (parts: List<(Sample, [Container?; 3])>) {
  var text = ""
  for (sample, containers) in parts {
    around = containers.filter_map(container => container)
    for index, line in sample.source.lines() {
      margin = around.map(each => if index == 0 { each.first } else { each.rest }).join("")
      text.add("{margin}{line}\n")
    }

    text.add("\n")
  }

  shown = outline(text)
    .filter(((_, words)) => not words.is_blank())
    .map(((kind, words)) => if kind is :code { "`{words.trim()}`;" } else { "{words};" })
  expect shown.join("") == parts.map(part => part.0.shown).join("")
}

table Gap | written: Str {
  tight   | ""
  space   | " "
  tab     | "\t"
}

test "a spaced line of one mark reads as *** does" (before: List<Gap>, after: List<Gap>) {
  gaps = before + [Gap.space] + after
  for mark in ["*", "-", "_"] {
    line = mark + gaps.map(gap => gap.written + mark).join("")
    for above in ["", "a\n", "- a\n", "> a\n", "| a |\n"] {
      for margin in ["", "  ", "\t", "> ", ">>"] {
        if above == "" and margin == "\t" {
          expect outline("\t{line}") == [(:indented, "\t{line}".replace("\t", "    "))]
          continue
        }

        is_alike =
          parse("{above}{margin}{line} \nb".lines()) == parse("{above}{margin}***\nb".lines())
        expect is_alike == (line.count(mark) >= 3)
      }
    }
  }
}

test "a line with anything else in it is no rule, and nor is code" {
  text = each("* - *", "* * * a", "+ + +", "= = =", "- * * *", "1. - - -", "```\n* * *")
  expect outline(text).all(((kind, _)) => kind is not :rule)
}

const wrapped_words: List<Text> = ["port", "8080.", "11)", "0.", "01.", "2.", "[[a", "b]]"]

test "a paragraph reads the same wherever it's wrapped" (
  words: List<(u8, Bool)>,
  containers: [Container?; 3],
  is_after_item: Bool,
) {
  around = containers.filter_map(container => container)
  start = "{if is_after_item { "1. One\n\n" } else { "" }}{around.map(each => each.first).join("")}"
  margin = around.map(each => each.rest).join("")
  var whole = "{start}On", wrapped = "{start}On"
  for (choice, starts_line) in words {
    word = wrapped_words[choice % wrapped_words.size]
    whole.add(" {word}")
    wrapped.add(if starts_line { "\n{margin}{word}" } else { " {word}" })
  }

  expect parse(wrapped.lines()) == parse(whole.lines())
}

test "so it does without a quote's mark, and in an item that's written with tabs" {
  text =
    each("> On\n80. a", "- > On\n  80. a", "1.\tOn\n\t80. a", "-\tOn\n\t80. a", "On\n    80. a")
  expect outline(text).map(block => block.1) == ["On 80. a"]
}

test "a list may start at 1 in mid-paragraph, and its later items at any number" {
  margin = each("", "> ", "    ")
  (one, two) = each(("1.", "2."), ("1)", "7)"))
  between = each("", "\n{margin}   more", "\n{margin}more", "\n{margin}   - inner")
  all = outline("{margin.trim()}Steps:\n{margin}{one} One{between}\n{margin}{two} Two")
  indent = margin.trim_prefix("> ").size
  expect all[0] == (:paragraph, "Steps:") and all[1].0 == :item(indent, one)
  expect all.last() == (:item(indent, two), "Two")
}

test "a list that isn't in mid-paragraph starts at any number" {
  above = each("", "a\n\n", "# a\n", "| a |\n", "a\n```\n```\n", "a\n> ", "1. a\n\n   b\n")
  expect outline("{above}5. Five").last() == (:item(0, "5."), "Five")
}

test "a line that's indented by four columns is never a heading, and underlines none" {
  above = each("", "a\n", "a\n\n", "- a\n", "10. a\n\n", "| a |\n", "```\n```\n")
  text = each("_# b", "_## b ##", "b\n_===", "b\n_---", "_b\n===", "b\n_c\n---", "_> # b")
  for indent in ["    ", "\t", " \t", "         "] {
    for quote in ["", "> "] {
      lines = (above + text.replace("_", indent)).lines().map(line => "{quote}{line}")
      expect outline(lines.join("\n")).all(((kind, _)) => kind is not :heading(_))
    }
  }
}

test "three columns leave a heading as it is" {
  expect outline(each("   # b", "   b\n   ===", ">    # b", "   > # b")) == [(:heading(1), "b")]
}

const command_parts: List<Text> = [
  "# ", "- ", "> ", "2. ", "| ", "---", "*a*", "__", "\\*", "`a", "[[a|b]]", "[[", "]]", "www.a",
  "  ", "\n", "\n\n\n",
]

// What an indented block may come directly under, and the text of the blocks that it shows as.
table Opener | source: Str     | shown: Str {
  blank_line | "a\n\n"         | "a;;"
  hashes     | "## a\n"        | "a;"
  underline  | "a\n===\n"      | "a;"
  rule       | "_ _ _\n"       | ";"
  fence      | "~~~\n~~~\n"    | ""
  colon      | "*a*\nb:\n"     | "a b:;"
  spaces     | "a:\u{a0} \t\n" | "a:\u{a0};"
  wide_colon | "実行：\n"      | "実行：;"
}

test "an indented block keeps every character, whatever it's under, inside any quotes and items" (
  choices: List<u8>,
  containers: [Container?; 3],
  opener: Opener,
) {
  around = containers.filter_map(container => container)
  (first, rest) = (around.map(each => each.first).join(""), around.map(each => each.rest).join(""))
  if opener is :hashes | :underline and rest.contains("    ") { return }  // That's no heading.

  lines = (
    "x\n" + choices.map(choice => command_parts[choice % command_parts.size]).join("") + "x"
  ).lines().map(line => if line.is_blank() { "" } else { "     {line}" })
  above = opener.source.lines().map(line => "{rest}{line}\n").join("")
  block = lines.map(line => "{rest}{line}").join("\n")

  // The margin is left out as far as the last quote's mark, and the space after that.
  margin = rest.cut_last('>').1 else " {rest}"
  kept = lines.map(line => if line.is_empty() { ";" } else { "{"{margin}{line}"[1..]};" })
  for (gap, blank) in [("\n", ""), ("\n\n", ";")] {
    shown = outline("{first}Run:\n{rest}\n{above}{block}{gap}Done *now*.")
    expect shown.map(each => "{each.1};").join("")
      == "Run:;;{opener.shown}{kept.join("")}{blank}Done now.;"
  }
}

test "a block reads the same whether its quotes start on its first line or above it" {
  (opener, quotes) = (each(Opener.all), each("> ", ">> ", "  > > "))
  (first, rest) = each(("", ""), ("- ", "  "), ("> ", "> "))
  above = "{first}Run:\n{rest}\n{opener.source.lines().map(line => "{rest}{line}\n").join("")}"
  for indent in 0..7 {
    margin = "{rest}{quotes}{" ".repeat(indent)}"
    block = "{margin}*a*\n{margin}> b\n{rest}{quotes}\n{margin}- c\n{rest}{quotes}*d*"
    shown = parse("{above}{block}".lines())
    count = if indent >= 4 { 5 } else { 4 }  // An item takes in the last line.
    expect shown.last_items(count)
      == parse("{above}{rest}{quotes}\n{block}".lines()).last_items(count)
    expect shown.any(each => each.prose.text.contains("*a*")) == (indent >= 4)
  }
}

fn is_as_written(text: Str) -> Bool { outline(text).last()?.1.contains("*a*") == true }

test "it's four columns beyond the margin or its item's text" {
  (above, margin) = each(
    ("", 0),
    ("b\n\n", 0),
    ("- b\n\n", 2),
    ("10. b\nlazy\n\n", 4),
    ("1.\tb\n\n", 4),
    ("- b\n  - c\n\n    d\n\n", 4),
    ("- b\n  - c\n\n  d\n\n", 2),
    ("- b\n\nc\n\n", 0),
    ("- b\n# c\n\n", 0),
    ("> - b\n\n", 0),
    ("b\n80. c\n\n", 0),
    ("- b\n# c\n", 0),
    ("- b\n---\n", 0),
    ("- b\n  # c\n", 2),
    ("1. ```\n   b\n   ```\n", 3),
    ("b\n    c:\n", 0),
    ("> b:\n", 0),
    ("- b\n  - c:\n", 4),
    ("10. b\nlazy:\n", 4),
    ("1.\tb:\n", 4),
  )
  for indent in 0..12 {
    expect is_as_written("{above}{" ".repeat(indent)}*a*") == (indent >= margin + 4)
    expect is_as_written("{above}{"\t".repeat(indent)}*a*") == (indent * 4 >= margin + 4)
  }
}

test "other indented lines are text" {
  above = each(
    "b\n",
    "- b\n",
    "b:\nc\n",
    "**b:**\n",
    "| b |\n",
    "| b:\n",
    "b\n    1. c\n\n    2. ",
    "b\n    > c\n    >\n    > ",
  )
  expect not is_as_written("{above}{if above.ends_with("\n") { "        " } else { "" }}*a*")
}

test "under a colon, a line that would start a list item or a quote does" {
  (above, margin) = each(("b:\n", "    "), ("1. b:\n", "       "), ("> b:\n", ">     "))
  for mark in ["- ", "* ", "1. ", "1) ", "> ", "> - "] {
    all = parse("{above}{margin}{mark}*a*".lines())
    expect all.size == 2 and all[1].prose.text == "a"
  }

  for mark in ["8080. ", "# ", "-", "--- "] { expect is_as_written("{above}{margin}{mark}*a*") }
}

test "under a heading, a rule or a fence, such a line is in the block" {
  expect is_as_written("{each("# b", "***", "```\n```")}\n    {each("- ", "1. ", "> ")}*a*")
}

test "an indented fence or table row that follows no blank line starts no block" {
  above = each("# b", "***", "```\nb\n```", "b:")
  expect outline("{above}\n    | *a* |\n    | c |")[1..]
    == [(:table_row, "| a |"), (:table_row, "| c |")]
  expect outline("{above}\n    ```\n    a\n    ```\n    ~~~\nc")[1..]
    == [(:code, "    a"), (:code, "c")]
  expect outline("{above}\n    a\n    | *c* |\n    ~~~^^^")[1..]
    == [(:indented, "    a"), (:indented, "    | *c* |"), (:indented, "    ~~~^^^")]
}

test "an indented fence is still a fence, and the block goes on after it" {
  expect outline("a\n\n    ```\n    [[b]]\n    ```\n    *c*").map(each => each.1)
    == ["a", "", "    [[b]]", "    *c*"]
  expect parse("a\n\n    ```\n    [[b]]".lines())[2].kind is :code
}

test "but marks in the middle of a block, which nothing in it closes, are text" {
  marks = each("~~~~^^^", "```", "> ~~~")
  expect outline("    a\n    {marks}\n\n    b\n\n*c*\n~~~~\n```").map(each => each.1)
    == ["    a", "    {marks}", "", "    b", "", "c", "```"]
  expect outline("    a\n    ```\n\n    b\n    ```")[1..] == [(:code, ""), (:code, "    b")]
}

test "marks that one block left open may still be a fence in the next" {
  expect outline("    a\n    ~~~^\n    ~~~^\nb:\n    c\n    ~~~\n    d\n    ~~~")
      .map(each => each.0)
    == [:indented, :indented, :indented, :paragraph, :indented, :code]
}
