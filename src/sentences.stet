// Splits a text into sentences, and finds the one around each link or mention.
import unicode
import ./characters { is_attached, is_in_abbreviation }
import ./spans { Span }

// Returns where each sentence starts, and then where the last ends. `spans` are in order and don't
// overlap. No sentence ends inside one, as it otherwise would in "Yes! Minister".
pub fn bounds(text: Str, spans: [Span]) -> List<Size> {
  var found: List<Size> = [0]
  for offset in ends(text) {
    next = spans.get(spans.partition_point(span => span.end <= offset))
    if not (next is some(span) and span.start < offset) { found.push(offset) }
  }

  found
}

pub fn around(text: Str, spans: [Span]) -> List<Span> {
  claim result.size == spans.size

  all = bounds(text, spans)
  spans.map(span => {
    after = all.partition_point(bound => bound <= span.start)
    Span { start: all[after - 1], end: all[after] }
  })
}

const abbreviations: List<Text> = ["cf", "dr", "e.g", "i.e", "mr", "mrs", "ms", "prof", "st", "vs"]

// These often end a sentence too, so what follows them decides.
const closing_abbreviations: List<Text> = [
  "etc", "a.m", "p.m", "jan", "feb", "mar", "apr", "jun", "jul", "aug", "sep", "sept", "oct", "nov",
  "dec",
]

const time_bytes = ascii_set("0123456789.")

fn is_stop(c: Char) -> Bool { c is '.' | '!' | '?' | '؟' | '।' or is_wide_stop(c) }

// These need no space after them.
fn is_wide_stop(c: Char) -> Bool { c is '。' | '！' | '？' }

fn is_closer(c: Char) -> Bool { c is ')' | '"' | '\'' | '”' | '’' | '」' }

// Returns where each sentence ends, after its spaces. The last ends where the text does.
fn ends(text: Str) -> List<Size> {
  var found = List<Size>(), rest = text
  while rest.next_char() is some(stop) {
    if not is_stop(stop) { continue }
    before = text[..text.size - rest.size - stop.utf8_size()]
    (closers, closed) = unicode.split_prefix_where(rest, c => is_stop(c) or is_closer(c))
    (spaces, next) = unicode.split_prefix_where(closed, c => c.is_space())
    rest = next
    if rest.is_empty() or (spaces.is_empty() and not is_wide_stop(stop)) { continue }
    if stop == '.' and goes_on(last_word(before), closers, rest) { continue }
    found.push(text.size - rest.size)
  }

  found + [text.size]
}

fn last_word(text: Str) -> Text {
  (_, word) = unicode.split_suffix_where(text, c => is_in_abbreviation(c))

  // Any marks at its start belong to the symbol before it.
  unicode.split_prefix_where(word, c => is_attached(c)).1.lower_ascii()
}

// Says whether a sentence goes on after a word's full stop. `closers` come right after that stop.
fn goes_on(word: Str, closers: Str, rest: Str) -> Bool {
  if abbreviations.has(word) { return true }
  closing_abbreviations.has(word.trim_start_chars(time_bytes))  // A time may be written 5p.m.
    and not closers.chars.any(c => is_stop(c))
    and rest.bytes.decode_char(0) is some((next, _))
    and (unicode.is_lower(next) or unicode.is_digit(next))
}
