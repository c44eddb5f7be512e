import unicode

// Returns the text with each match in brackets.
fn marked(text: Str, terms: [Text]) -> Text {
  var shown = "", done: Size = 0
  for span in find(text, terms) {
    shown.add("{text[done..span.start]}[{span.of(text)}]")
    done = span.end
  }

  shown + text[done..]
}

test "a term matches inside a word, whatever its case, accents and spacing" {
  expect marked("  Reshipped CAFÉS", ["cafe", "ship"]) == "  Re[ship]ped [CAFÉ]S"
  expect marked("at \u{a0} once", ["at once"]) == "[at \u{a0} once]"
  expect marked("Cafe\u{301}s, Ann’s", ["es", "n's"]) == "Caf[e\u{301}s], An[n’s]"
}

test "matches that overlap count as one, but not those that only touch" {
  expect marked("banana", ["ana"]) == "b[anana]"
  expect marked("shipment", ["hip", "shipm", "me"]) == "[shipme]nt"
  expect marked("see", ["e"]) == "s[e][e]"
}

test "part of a character matches all of it, once" {
  expect marked("Maße", ["s"]) == "Ma[ß]e"
  expect marked("ﬁx", each(["ix"], ["fi", "x", "ix"])) == "[ﬁx]"
}

test "every character that has two forms is matched whole, in either and by either" {
  for code in 0x80..0x30000 {
    written = "{Char.of(u32(code)) else continue}"
    if unicode.nfd(written) == written or written.is_blank() { continue }
    forms = [written, unicode.nfd(written), unicode.nfc(written)]
    term = folding.fold(written)
    for form in forms {
      expect folding.fold(form) == term
      if not term.is_empty() { expect marked("1 {form}2", [term]) == "1 [{form}]2" }
    }
  }
}
