// Returns each link as "shown>target", with a ! before an embed.
fn links_of(source: Str) -> List<Text> {
  prose = parse(source)
  prose.links.map(
    link => "{if link.is_embed { "!" } else { "" }}{link.span.of(prose.text)}>{link.target}"
  )
}

fn marks_of(source: Str) -> List<Text> {
  prose = parse(source)
  prose.marks.map(mark => "{mark.kind.name} {mark.span.of(prose.text)}")
}

test "a link shows its label, or else its target" {
  source = "See [[Deploys]], [[ Café#Menu | the menu ]] and ![[Pager]]!"
  expect parse(source).text == "See Deploys, the menu and Pager!"
  expect links_of(source) == ["Deploys>Deploys", "the menu>Café#Menu", "!Pager>Pager"]
  expect links_of(`| [[A\|b]] | [[C|]] |`) == ["b>A", "C>C"]
  expect links_of("[[[RFC] Caching]]") == ["[RFC] Caching>[RFC] Caching"]
}

test "brackets that make no link stay as they are" {
  source = each("[[open", "[[]]", "[[ |x]]", "shut]]", "![", "a [b] c")
  expect parse(source) == Prose { text: source }
}

test "an unclosed link doesn't swallow the next one" { expect links_of("[[a and [[b]]") == ["b>b"] }

test "code and escapes hide markup" {
  expect links_of("`[[a]]` \\[[b]] ``x ` [[c]]`` [[d]]") == ["d>d"]
  expect marks_of("`#a` \\#b") == ["code #a"]
  expect links_of("a ` alone [[b]]") == ["b>b"]
}

test "a URL is literal" {
  expect marks_of("at https://x.example/#top or [docs](a/b.md).")
    == ["url https://x.example/#top", "url (a/b.md)"]
  expect links_of("https://x.example[[a]]") == ["a>a"]
}

test "emphasis needs a pair of delimiters at the edges of words" {
  expect parse("**Bold [[a]]** and _slanted_.").text == "Bold a and slanted."
  expect marks_of("**Bold [[a]]** and _slanted_.") == ["strong Bold a", "emphasis slanted"]
  expect parse("snake_case_name, 2 * 3 * 4, *open")
    == Prose { text: "snake_case_name, 2 * 3 * 4, *open" }
}

const fragments: List<Text> = [
  "[[", "]]", "[", "]", "(", "|", "!", "#", "`", "*", "_", "\\", " ", "é", "a", "x://",
]

test "every span is in the text, and links are in order" (choices: List<u8>) {
  prose = parse(choices.map(choice => fragments[choice % fragments.size]).join(""))
  for mark in prose.marks {
    expect prose.text.slice(mark.span.start, mark.span.end) is not none
  }

  for index, link in prose.links {
    expect not link.span.of(prose.text).is_empty()
    expect index == 0 or prose.links[index - 1].span.end <= link.span.start
  }
}

test "markup reads the same with any kind of space" {
  source = "a #b *c* https://d.example #e 2 * 3 [[f| ]]"
  for code in 0..0x10000 {
    space = Char.of(u32(code)) else continue
    if not space.is_space() { continue }
    respaced = source.replace(" ", "{space}")
    expect marks_of(respaced) == marks_of(source) and links_of(respaced) == links_of(source)
  }
}

test "emphasis and tags read the same beside a symbol in either of its forms" {
  for code in 0x2190..0x2b00 {
    symbol = "{Char.of(u32(code)) else continue}"
    source = "{symbol}*a*{symbol} {symbol}_#b_"
    expect unicode.nfc(parse(unicode.nfd(source)).text) == parse(unicode.nfc(source)).text
    expect marks_of(unicode.nfd(source)) == marks_of(source)
  }
}

test "tags are nested, and start a word" {
  expect parse("#ops/on-call, (#équipe) #v2/ and C# or a#b #12 # #").tags()
    == ["ops/on-call", "équipe", "v2"]
}

test "a tag may follow a wide space" { expect parse("会議\u{3000}#ops").tags() == ["ops"] }

test "a joiner doesn't cut a tag" { expect parse("#a\u{200c}b\u{200e}").tags() == ["a\u{200c}b"] }

test "emphasis of any kind leaves a tag as it is" {
  (open, close) = each(("*", "*"), ("_", "_"), ("__", "__"), ("**_", "_**"), ("_**", "**_"))
  name = each("ops", "on_call", "_draft", "a_/é-2")
  inside = each("", "see ") + "#{name}" + each("", " now", ".", "/")
  for (before, after) in [("", ""), ("a ", " b"), ("(", ")"), ("“", "”"), ("a—", ", b")] {
    prose = parse("{before}{open}{inside}{close}{after}")
    expect prose.tags() == [name]
    expect prose.text == "{before}{inside}{after}"
  }
}

test "no tag ends in an underscore" (choices: List<u8>) {
  rest = choices.map(choice => ["_", "/", "\u{200e}", "a", "-", " #"][choice % 6]).join("")
  expect parse("#{rest}").tags().all(tag => tag != "" and not tag.ends_with("_"))
}

test "an underscore that's in a word, or escaped, starts no tag" {
  source = each("a_#no", "é__#no_", "1_#no", "a\u{ad}_#no", "\\_#no", "_#12_")
  expect parse(source).tags().is_empty()
}
