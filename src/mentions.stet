// Finds the titles and nicknames that a paragraph mentions without linking to them.
import ./emails
import ./names
import ./overlaps { Candidate }
import ./prose { Prose }
import ./spans { Span }
import ./words

// Maps the key of each name to the name's length, and each shorter run of words that begins one
// to 0. So a search stops at the first word that no name continues with.
pub type Vocabulary { lengths: Map<Text, Size> }

pub fn Vocabulary.new(spoken_names: [Text]) -> Vocabulary {
  var lengths = Map<Text, Size>()
  for name in spoken_names {
    key = names.key(name)

    // A note that's called "-" isn't mentioned by every dash.
    if not words.has_word(key) { continue }
    for piece in words.split(key) { _ = lengths.get_or_insert(key[..piece.end], 0) }
    lengths[key] = max(lengths[key], names.length(name))
  }

  Vocabulary { lengths }
}

// The mentions don't overlap each other, or any link, code, tag or URL.
pub fn Vocabulary.find(self, paragraph: Prose) -> List<Candidate> {
  claim every i in 0..result.size, j in 0..i { not result[i].span.overlaps(result[j].span) }

  // Part of an e-mail address is never a mention.
  claim every each in result {
    not emails.is_inside(paragraph.text, each.span.start)
      and not emails.is_inside(paragraph.text, each.span.end)
  }

  text = paragraph.text
  var is_literal = List.filled(text.size, false)
  literals = paragraph.marks.filter(mark => mark.kind.is_literal).map(mark => mark.span)
  for span in literals + paragraph.links.map(link => link.span) {
    overlaps.occupy(edit is_literal, span)
  }

  is_in_email = emails.insides(text)
  all = words.split(text)
  keys = all.map(piece => piece_key(piece.of(text)))
  var candidates = List<Candidate>(), name = ""
  for first in 0..all.size {
    if is_in_email[all[first].start] { continue }
    name.clear()
    for last in first..all.size {
      if last > first and keys[last] == " " and name.ends_with(" ") { continue }
      name.add(keys[last])
      length = @lengths.get(name) else break
      if not overlaps.is_free(is_literal, all[last]) { break }
      if length > 0 and not is_in_email[all[last].end] {
        span = Span { start: all[first].start, end: all[last].end }
        candidates.push(Candidate { span, name, length })
      }
    }
  }

  overlaps.keep_longest(candidates, text.size)
}

fn piece_key(piece: Str) -> Text {
  // Nearly every piece is a space or an ASCII word, and folding those in full would slow the start.
  if piece == " " or (piece.is_ascii() and piece[0] > ' ') { return piece.lower_ascii() }
  key = names.key(piece)
  if key.is_empty() { " " } else { key }
}
