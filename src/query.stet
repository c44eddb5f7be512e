// Reads what's typed in the search.
import unicode
import ./filter
import ./folding { fold }
import ./prose

// The terms and the tags are folded.
pub data Query { terms: List<Text> = [], tags: List<Text> = [] }
  where terms.all(term => not term.is_empty())

pub fn Query.is_empty(self) -> Bool { @terms.is_empty() and @tags.is_empty() }

pub fn parse(typed: Str) -> Query {
  var written = List<Str>(), tags = List<Text>()
  for index, part in typed.split('"').list() {
    is_quoted = index % 2 == 1
    if is_quoted {
      written.push(part)
      continue
    }

    for word in unicode.words(part) {
      if prose.starts_with_tag(word) and filter.typed_tag(word) is some(tag) {
        tags.push(tag)
      } else {
        written.push(word)
      }
    }
  }

  terms = written.map(term => "{fold(term).trim()}").filter(term => not term.is_empty())
  Query { terms: Set.of(terms).keys(), tags }
}

test "spaces separate terms, and quotes join them" {
  expect parse(" Ship\u{a0}CAFÉ ship --all") == Query { terms: ["ship", "cafe", "--all"] }
  expect parse("a\" AT  once. tell \"b").terms == ["a", "at once. tell", "b"]
  expect parse("a \"is in the").terms == ["a", "is in the"]
}

test "a term with nothing to match is ignored" {
  expect parse(each("", " ", "\"", "\"\" \" \"", "\u{301}", "\"\u{301} \u{301}\"")).is_empty()
}

test "an unquoted tag isn't a term" {
  expect parse("#Ops/Café/ x #c++") == Query { terms: ["x"], tags: ["ops/cafe", "c++"] }
  expect parse("#12 \"#include\" # #!/bin/sh c#")
    == Query { terms: ["#12", "#include", "#", "#!/bin/sh", "c#"] }
}
