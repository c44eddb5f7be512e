import ./outlines { Container, outline }

test "the lines of a paragraph are joined, so a link can wrap" {
  expect outline("\nSee [[On\ncall]] now.\n\n\nNext.\n\n")
    == [(:paragraph, "See On call now."), (:blank, ""), (:paragraph, "Next.")]
}

test "headings are marked or underlined" {
  expect outline("# One\n### Three\nTop\n===\nUnder\n---\n#tag here") == [
    (:heading(1), "One"),
    (:heading(3), "Three"),
    (:heading(1), "Top"),
    (:heading(2), "Under"),
    (:paragraph, "#tag here"),
  ]
}

test "each item and table row stands alone" {
  expect outline("- a\n  more\n\t* b\n12. c\n| d |\n| e |\n---") == [
    (:item(0, "•"), "a more"),
    (:item(4, "•"), "b"),
    (:item(0, "12."), "c"),
    (:table_row, "| d |"),
    (:table_row, "| e |"),
    (:rule, ""),
  ]
}

test "a quote has paragraphs too" {
  expect outline("> a\n> b\n>\n> c") == [(:paragraph, "a b"), (:blank, ""), (:paragraph, "c")]
  expect parse("> a\n> b\n>\n> c\n> > d".lines()).map(block => block.quotes) == [1, 1, 1, 2]
}

// `shown` has the text of each block, with a ; after it, and with code in backticks.
table Sample  | source: Str                  | shown: Str {
  wrapped     | "a [[b\nc]] d"               | "a b c d;"
  items       | "* a\n* [[b\n  c]]"          | "a;b c;"
  backticks   | "```sh\n[[a]]\n\n> - b\n```" | "`[[a]]`;`> - b`;"
  tildes      | "~~~\n[[a]]\n~~~"            | "`[[a]]`;"
  inner_fence | "~~~\n     ~~~\n~~~"         | "`~~~`;"
  after_text  | "a\n```\nb\n```\nc"          | "a;`b`;c;"
  rows        | "a\n| b |\n| c |"            | "a;| b |;| c |;"
}

test "blocks read the same inside any quotes and items" (parts: List<(Sample, [Container?; 3])>) {
  var text = ""
  for (sample, containers) in parts {
    around = containers.filter_map(container => container)
    for index, line in sample.source.lines() {
      margin = around.map(each => if index == 0 { each.first } else { each.rest }).join("")
      text.add("{margin}{line}\n")
    }

    text.add("\n")
  }

  shown = outline(text)
    .filter(((_, words)) => not words.is_blank())
    .map(((kind, words)) => if kind is :code { "`{words.trim()}`;" } else { "{words};" })
  expect shown.join("") == parts.map(part => part.0.shown).join("")
}

table Gap | written: Str {
  tight   | ""
  space   | " "
  tab     | "\t"
}

test "a spaced line of one mark reads as *** does" (before: List<Gap>, after: List<Gap>) {
  gaps = before + [Gap.space] + after
  for mark in ["*", "-", "_"] {
    line = mark + gaps.map(gap => gap.written + mark).join("")
    for above in ["", "a\n", "- a\n", "> a\n", "| a |\n"] {
      for margin in ["", "  ", "\t", "> ", ">>"] {
        if above == "" and margin == "\t" {
          expect outline("\t{line}") == [(:indented, "\t{line}".replace("\t", "    "))]
          continue
        }

        is_alike =
          parse("{above}{margin}{line} \nb".lines()) == parse("{above}{margin}***\nb".lines())
        expect is_alike == (line.count(mark) >= 3)
      }
    }
  }
}

test "mixed marks, marks with text, marks after a bullet and marks in code make no rule" {
  text = each("* - *", "* * * a", "+ + +", "= = =", "- * * *", "1. - - -", "```\n* * *")
  expect outline(text).all(((kind, _)) => kind is not :rule)
}

const wrapped_words: List<Text> = ["port", "8080.", "11)", "0.", "01.", "2.", "[[a", "b]]"]

test "a paragraph reads the same wherever it's wrapped" (
  words: List<(u8, Bool)>,
  containers: [Container?; 3],
  is_after_item: Bool,
) {
  around = containers.filter_map(container => container)
  start = "{if is_after_item { "1. One\n\n" } else { "" }}{around.map(each => each.first).join("")}"
  margin = around.map(each => each.rest).join("")
  var whole = "{start}On", wrapped = "{start}On"
  for (choice, starts_line) in words {
    word = wrapped_words[choice % wrapped_words.size]
    whole.add(" {word}")
    wrapped.add(if starts_line { "\n{margin}{word}" } else { " {word}" })
  }

  expect parse(wrapped.lines()) == parse(whole.lines())
}

test "a wrapped number stays in its paragraph without a quote's mark, and after tabs" {
  text =
    each("> On\n80. a", "- > On\n  80. a", "1.\tOn\n\t80. a", "-\tOn\n\t80. a", "On\n    80. a")
  expect outline(text).map(block => block.1) == ["On 80. a"]
}

test "a list may start at 1 in mid-paragraph, and its later items at any number" {
  margin = each("", "> ", "    ")
  (one, two) = each(("1.", "2."), ("1)", "7)"))
  between = each("", "\n{margin}   more", "\n{margin}more", "\n{margin}   - inner")
  all = outline("{margin.trim()}Steps:\n{margin}{one} One{between}\n{margin}{two} Two")
  indent = margin.trim_prefix("> ").size
  expect all[0] == (:paragraph, "Steps:") and all[1].0 == :item(indent, one)
  expect all.last() == (:item(indent, two), "Two")
}

test "a list that isn't in mid-paragraph starts at any number" {
  above = each("", "a\n\n", "# a\n", "| a |\n", "a\n```\n```\n", "a\n> ", "1. a\n\n   b\n")
  expect outline("{above}5. Five").last() == (:item(0, "5."), "Five")
}

test "a line that's indented by four columns is never a heading, and underlines none" {
  above = each("", "a\n", "a\n\n", "- a\n", "10. a\n\n", "| a |\n", "```\n```\n")
  text = each("_# b", "_## b ##", "b\n_===", "b\n_---", "_b\n===", "b\n_c\n---", "_> # b")
  for indent in ["    ", "\t", " \t", "         "] {
    for quote in ["", "> "] {
      lines = (above + text.replace("_", indent)).lines().map(line => "{quote}{line}")
      expect outline(lines.join("\n")).all(((kind, _)) => kind is not :heading(_))
    }
  }
}

test "a heading may be indented by three columns" {
  expect outline(each("   # b", "   b\n   ===", ">    # b", "   > # b")) == [(:heading(1), "b")]
}

test "an empty note has no blocks" { expect outline(each("", "\n \n")).is_empty() }
