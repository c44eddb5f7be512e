fn outline(text: Str) -> List<(Kind, Text)> {
  parse(text.lines()).map(block => (block.kind, block.prose.text))
}

test "the lines of a paragraph are joined, so a link can wrap" {
  expect outline("\nSee [[On\ncall]] now.\n\n\nNext.\n\n")
    == [(:paragraph, "See On call now."), (:blank, ""), (:paragraph, "Next.")]
}

test "headings are marked or underlined" {
  expect outline("# One\n### Three\nTop\n===\nUnder\n---\n#tag here") == [
    (:heading(1), "One"),
    (:heading(3), "Three"),
    (:heading(1), "Top"),
    (:heading(2), "Under"),
    (:paragraph, "#tag here"),
  ]
}

test "each item and table row stands alone" {
  expect outline("- a\n  more\n\t* b\n12. c\n| d |\n| e |\n---") == [
    (:item(0, "•"), "a more"),
    (:item(4, "•"), "b"),
    (:item(0, "12."), "c"),
    (:table_row, "| d |"),
    (:table_row, "| e |"),
    (:rule, ""),
  ]
}

test "a quote has paragraphs too" {
  expect outline("> a\n> b\n>\n> c") == [(:quote, "a b"), (:quote, ""), (:quote, "c")]
}

test "fenced code is kept as written, until a fence as long as its own" {
  expect outline("````sh\n  # [[a]]\n```\n~~~~\n````\n[[b]]")
    == [(:code, "  # [[a]]"), (:code, "```"), (:code, "~~~~"), (:paragraph, "b")]
  expect outline("```a``` b\n# c") == [(:paragraph, "a b"), (:heading(1), "c")]
}

test "an empty note has no blocks" { expect outline(each("", "\n \n")).is_empty() }

test "tildes fence code too, and backticks don't close it" {
  expect outline("~~~\n[[a]]\n```\n~~~\n[[b]]")
    == [(:code, "[[a]]"), (:code, "```"), (:paragraph, "b")]
}
