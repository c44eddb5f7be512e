import ./samples { backlinks_of, mentioned }
import ./symbols { Symbol }

test "a name with no letter or digit is never mentioned" {
  expect mentioned(["_", "-", "?!"], "a _ b - c ?!").is_empty()
}

test "a mention ignores case, spacing and the way an accent is typed" {
  expect mentioned(["Café Menu"], "CAFE\u{301} \u{a0} menu, not cafe menu")
    == ["CAFE\u{301} \u{a0} menu"]
  expect mentioned(["Ann's list"], "On Ann’s **list**") == ["Ann’s list"]
}

test "a title may hold punctuation, or have no spaces around it" {
  expect mentioned(["C", "C++", "v1.2", "-"], "C++ - C, v1.2 and v1.23") == ["C++", "C", "v1.2"]
  expect mentioned(["東京"], "明日は東京へ") == ["東京"]
}

test "the longest title wins, even if it starts later" {
  expect mentioned(["Apollo", "Apollo Program"], "Apollo Program, Apollo programs")
    == ["Apollo Program", "Apollo"]
  expect mentioned(["New York", "York Minster", "New"], "New York Minster")
    == ["New", "York Minster"]
}

test "of two overlapping titles that are as long, the earlier wins" {
  expect mentioned(["bb cc", "aa bb"], "aa bb cc") == ["aa bb"]
}

test "a title's length is in characters" {
  expect mentioned(["ééé x", "x abcd"], "ééé x abcd") == ["x abcd"]
  expect mentioned(["Maß ab", "ab cdef"], "Maß ab cdef") == ["ab cdef"]
  expect mentioned(["Mass ab", "Maß ab", "ab cdef"], "Mass ab cdef") == ["Mass ab"]
}

test "links, code, tags and URLs mention nothing" {
  expect mentioned(["Cat", "big cat"], "big [[cat]] [[x|cat]] `cat` #cat https://x.example/cat")
    .is_empty()
}

type Word = a | bb | ab | ccc

// A plain version, from the spec's words: it takes the longest title that still fits, over and
// over.
fn plainly_mentioned(titles: [List<Word>], text_words: [Word]) -> List<Text> {
  var free: List<Word?> = text_words.map(word => word), found = List<(Int, Text)>()
  loop {
    var best: (Int, Int, Text)? = none
    for start in 0..text_words.size {
      for title in titles {
        fits = title.size > 0
          and every i in 0..title.size { start + i < free.size and free[start + i] == title[i] }
        if fits and spelled(title).size > (best?.2.size else 0) {
          best = (start, title.size, spelled(title))
        }
      }
    }

    (start, size, text) = best else return found.sorted().map(each => each.1)
    for i in start..start + size { free[i] = none }
    found.push((start, text))
  }
}

fn spelled(text_words: [Word]) -> Text { text_words.map(word => word.name).join(" ") }

test "finding mentions agrees with a plain version" (
  drafts: List<(Word, Word?, Word?)>,
  text_words: List<Word>,
) {
  titles = drafts.map(((first, second, third)) => [first, second, third].filter_map(word => word))
  written = titles.map(title => spelled(title))
  expect mentioned(written.map(title => title[..]), spelled(text_words))
    == plainly_mentioned(titles, text_words)
}

fn is_letter_at(symbols: [Symbol], at: Int) -> Bool {
  symbols.get(at)
    is some(:a | :s | :e | :accented_e | :accented_s | :sharp_s | :cyrillic | :digit | :underscore)
}

// A stop or an apostrophe between letters is in their word, except in a final 's.
fn is_in_word(symbols: [Symbol], at: Int) -> Bool {
  if is_letter_at(symbols, at) { return true }
  is_possessive = symbols.get(at + 1) == :s and not is_letter_at(symbols, at + 2)
  is_letter_at(symbols, at - 1) and is_letter_at(symbols, at + 1) and match symbols[at] {
    :stop => true
    :apostrophe => not is_possessive
    else => false
  }
}

fn cuts_word(written: [Symbol], at: Int) -> Bool {
  symbols = written.filter(symbol => symbol != :soft_hyphen)
  before = written[..at].count(symbol => symbol != :soft_hyphen)
  (is_in_word(symbols, before - 1) and is_in_word(symbols, before))
    or (symbols.get(before - 1) == :katakana and symbols.get(before) == :katakana)
}

fn meaning(symbols: [Symbol]) -> Text { symbols.map(symbol => symbol.meaning).join("") }

// A plain version, which tries every title on every stretch of the text, and looks only at the two
// ends of that stretch. `is_taken` starts as the symbols that are in a link or in code.
fn plain_stretches(
  titles: [List<Symbol>],
  text: [Symbol],
  take is_taken: List<Bool>,
) -> List<Span> {
  var fitting = List<(Int, Size, Size)>()
  for title in titles {
    if title.all(
      each => each is :space | :underscore | :apostrophe | :stop | :hyphen | :dash | :soft_hyphen
    ) {
      continue
    }

    for start in 0..text.size {
      for end in start + 1..=min(start + 2 * title.size, text.size) {
        if meaning(text[start..end]) != meaning(title) { continue }
        if not cuts_word(text, start) and not cuts_word(text, end) {
          fitting.push((-title.size, start, end))
        }
      }
    }
  }

  var found = List<Span>()
  for (_, start, end) in fitting.sorted() {
    if is_taken[start..end].has(true) { continue }
    for at in start..end { is_taken[at] = true }
    found.push(Span { start, end })
  }

  found.sorted_by(span => span.start)
}

type Markup = plain | bold | link | code
type Small = Int where 0 <= it <= 11

// A symbol as it's written in the text. A title may start at it, and be `title_size` symbols long.
data Written { symbol: Symbol, is_usual: Bool, markup: Small, title_size: Small }

// Most symbols are plain, or few titles would be clear of links and code.
fn Written.markup_kind(self) -> Markup { Markup.all.get(@markup - 8) else :plain }

fn Written.shown(self) -> Str {
  if @is_usual { @symbol.usual } else { @symbol.other }
}

fn paragraph_of(text: [Written]) -> Prose {
  var paragraph = Prose {}
  for each in text {
    span = Span { start: paragraph.text.size, end: paragraph.text.size + each.shown().size }
    paragraph.text.add(each.shown())
    match each.markup_kind() {
      :plain => {}
      :bold => paragraph.marks.push(prose.Mark { span, kind: :strong })
      :code => paragraph.marks.push(prose.Mark { span, kind: :code })
      :link => paragraph.links.push(prose.Link { span, target: "elsewhere" })
    }
  }

  paragraph
}

// The titles are cut from the text, so that they nearly fit it, and often overlap.
fn expect_plain_mentions(drawn: [Written]) {
  var text = List<Written>()
  for each in drawn {
    if each.symbol != :space or text.last()?.symbol != :space { text.push(each) }
  }

  symbols = text.map(each => each.symbol)
  titles = List
    .filled_by(text.size, start => copy symbols[start..].first_items(text[start].title_size))
    .filter(title => title.first() != :space and title.last() != :space)
  written = titles.map(title => title.map(symbol => symbol.usual).join(""))
  found = Vocabulary.new(written).find(paragraph_of(text))
  is_taken = text.map(each => each.markup_kind() is :link | :code)
  expect found.map(each => each.span).sorted_by(span => span.start)
    == plain_stretches(titles, symbols, is_taken).map(span => Span {
      start: text[..span.start].sum(each => each.shown().size),
      end: text[..span.end].sum(each => each.shown().size),
    })
}

test "finding mentions agrees with a plain version on punctuation, accents and links" (
  drawn: List<Written>,
) {
  expect_plain_mentions(drawn.first_items(30))
}

test "a title is whole, or not, whichever two symbols come before or after it" {
  for (first, second) in Symbol.all.flat_map(first => Symbol.all.map(second => (first, second))) {
    for is_usual in [true, false] {
      beside = [first, second].map(symbol => Written { symbol, is_usual, markup: 0, title_size: 0 })
      title = Written { symbol: :a, is_usual, markup: 0, title_size: 1 }
      expect_plain_mentions([title] + beside)
      expect_plain_mentions(beside + [title])
    }
  }
}

test "a piece's key is the one that a name would have" (text: Text) {
  for piece in words.split(text) {
    expect piece_key(piece.of(text)).trim() == names.key(piece.of(text))
  }
}

test "no part of a URL is a mention, but what follows it may be" {
  url = each(
    "s3://logs/cat",
    "HTTPS://x.example/cat",
    "www.x.example/cat",
    "https://x.example/?a[]=cat",
  )
  expect mentioned(["Cat"], url).is_empty()
  expect mentioned(["Cat"], each("https://x.example。Cat", "[[Dog]](Cat)")) == ["Cat"]
}

const url_starts: List<Text> = ["https://", "HTTP://", "s3://", "cat+ssh://", "www."]
const url_marks: List<Text> = ["/", "?a[]=", "/*/", "#", "/(", ")/", ",", ":", "/é/", "/_"]
const url_ends: List<Text> = [" ", ". ", "\u{a0}", "\u{3000}", "。", "、", "）", "|", ">", "[[x]] "]

test "a URL hides all of itself, and nothing more" (start: u8, marks: List<u8>, is_bold: Bool) {
  path = marks.map(mark => "{url_marks[mark % url_marks.size]}cat").join("")
  url = "{url_starts[start % url_starts.size]}x.example{path}"
  for end in url_ends {
    source = if is_bold { "Cat **{url}**{end}CAT" } else { "Cat {url}{end}CAT" }
    expect mentioned(["Cat"], source) == ["Cat", "CAT"]
    expect prose.parse(source).text == "Cat {url}{prose.parse(end).text}CAT"
  }

  expect mentioned(["Cat"], "**{url}**とCat") == ["Cat"]
}

// Each is two characters long as names are measured, whatever its bytes and its key.
const name_parts: List<Text> = ["ab", "ßß", "e\u{301}é", "東京", " \u{a0} a", "-🙂"]

test "a name is mentioned up to 200 characters, and is linked to at any length" {
  length = each(199, 200, 201, 202, 2000)
  start = if length % 2 == 0 { "Cat nn" } else { "Cat n" }
  name = start + each(name_parts).repeat((length - start.size) / 2)
  long = "---\n{each("title", "alias")}: {name}\n---"
  source = "{name}\n\n[[{name}|Link]]"
  is_mentioned = length <= 200
  expect backlinks_of([("long.md", long), ("Cat.md", ""), ("z.md", source)])
    == (["Link"], if is_mentioned { [name] } else { [] })
  expect backlinks_of([("Cat.md", ""), ("long.md", long), ("z.md", source)])
    == ([], if is_mentioned { [] } else { [name] })
}

test "an overlong name isn't mentioned along with a shorter way to spell it" {
  name = "ß".repeat(101)
  (short, long) = ("# {name}", "# {"ss".repeat(101)}")
  expect backlinks_of([("a.md", short), ("b.md", long), ("c.md", name)]).1.has(name)
  expect backlinks_of([("b.md", long), ("a.md", short), ("c.md", name)]) == ([], [])
}
