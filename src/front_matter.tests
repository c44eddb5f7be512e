fn front_of(fields: Str) -> FrontMatter { parse("---\n{fields}\n---".lines()) }

test "a value may wrap, or have a comment or an escaped quote" {
  expect front_of("aliases: [PM,\n  Boss]").nicknames == ["PM", "Boss"]
  expect front_of("tags: [ops] # old stuff").tags == ["ops"]
  expect front_of("title: >-\n  On call").title == "On call"
  expect front_of("title: 'Ann''s list'").title == "Ann's list"
  expect front_of("aliases: null").nicknames.is_empty()
}
