fn front_of(fields: Str) -> FrontMatter { parse("---\n{fields}\n---".lines()) }

test "a value may wrap, or have a comment or an escaped quote" {
  expect front_of("aliases: [PM,\n  Boss]").nicknames == ["PM", "Boss"]
  expect front_of("tags: [ops] # old stuff").tags == ["ops"]
  expect front_of("title: >-\n  On call").title == "On call"
  expect front_of("title: 'Ann''s list'").title == "Ann's list"
  expect front_of("aliases: null").nicknames.is_empty()
}

table Scalar  | written: Str       | meant: Str {
  word        | "PM"               | "PM"
  apostrophe  | "Ann's"            | "Ann's"
  numbered    | "C# bug #12"       | "C# bug #12"
  wrapped     | "On\n    call"     | "On call"
  single      | "'Ann''s, #1 # é'" | "Ann's, #1 # é"
  double      | `"a \"b\", \\"`    | `a "b", \`
  coded       | `"Caf\xE9 \u6771"` | "Café 東"
  quoted_null | "'null'"           | "null"
}

// How a list is written: what comes before its first item, between two, and after the last.
table Form  | open: Str       | between: Str                | close: Str {
  bare      | " "             | ", "                        | ""
  bracketed | " ["            | ","                         | "]"
  spread    | " [\n  "        | ", # it's old\n  "          | ",\n]"
  below     | "\n  ["         | ",\n   "                    | "]"
  dashed    | "\n- "          | "\n- "                      | ""
  untidy    | " # a, b\n  - " | " # c\n  -\n\n  # d\n  -\t" | ""
}

test "a value reads the same however it's written" (
  title: Scalar,
  items: List<Scalar>,
  form: Form,
  has_comment: Bool,
) {
  end = if has_comment { " # note" } else { "" }
  list = form.open + items.map(item => item.written).join(form.between) + form.close
  front = front_of("aliases:{list}{end}\ntitle: {title.written}{end}\nsee:\n  - x")
  expect front.title == title.meant
  expect front.nicknames == items.map(item => "{item.meant}")
  expect front.other_lines.last_items(2) == ["see:", "  - x"]
}

test "a field inside a field, or one that's commented out, is no part of a title" {
  expect front_of("title:\n  en: Cat").title is none
  expect front_of("title: Cat\n#draft: true").title == "Cat"
}

test "a quote or a backslash that should have been escaped is kept" {
  expect front_of(`alias: ['Ann's', "C:\users\"]`).nicknames == ["Ann's", `C:\users\`]
}

test "a spaced rule neither opens nor closes front matter" {
  rule = each("- - -", "--- -", "-\t--")
  expect parse(each("{rule}\ntitle: A\n---", "---\ntitle: A\n{rule}").lines()) == FrontMatter {}
}
