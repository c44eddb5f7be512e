// One block of a note, as the search reads it.
import extra/tui
import ./folding
import ./library { Library, Place }
import ./matches
import ./sentences
import ./snippet { Snippet }
import ./spans { Span }

// Where one sentence is in the block's text, and in the folded text.
pub data Part { shown: Span, folded: Span }

pub type Passage { pub readonly folded: Text, pub readonly sentences: List<Part> }
  // Each byte of the folded text is in one sentence, and no more.
  claim covers(@sentences, @folded.size)

spec fn covers(sentences: [Part], size: Int) -> Bool {
  every at in 0..size {
    any part in sentences { part.folded.start <= at < part.folded.end }
  }
    and every part in sentences { part.folded.start <= part.folded.end <= size }
    and every i in 0..sentences.size, j in 0..i {
      sentences[j].folded.end <= sentences[i].folded.start
    }
}

pub spec fn Passage.has_match_from(self, sentence: Part, term: [u8]) -> Bool {
  any at in sentence.folded.start..sentence.folded.end { appears_at(@folded, term, at) }
}

pub fn Passage.new(library: Library, place: Place) -> Passage {
  claim result.folded == folding.fold(library.block(place).shown_text())

  block = library.block(place)
  text = block.shown_text()
  folded = folding.fold(text)
  if folded.is_empty() { return Passage { folded, sentences: [] } }

  bounds: List<Size> = if block.is_one_sentence() {
    [0, text.size]
  } else {
    sentences.bounds(text, library.references_in(place).map(each => each.span))
  }

  Passage { sentences: parts(bounds, folding.origins(text, folded.size)), folded }
}

fn parts(bounds: [Size], origins: [Size]) -> List<Part> {
  claim covers(result, origins.size)

  var found = List<Part>(), start: Size = 0
  for index in 1..bounds.size {
    invariant start <= origins.size and covers(found, start)

    shown = Span { start: bounds[index - 1], end: bounds[index] }
    end = start + origins[start..].partition_point(origin => origin < shown.end)
    found.push(Part { shown, folded: Span { start, end } })
    start = end
  }

  if start < origins.size { panic("the last sentence ends where its text does") }
  found
}

// Says whether a match of the term starts in the sentence. It may end in a later one.
pub fn Passage.starts_match(self, sentence: Part, term: Str) -> Bool {
  require not term.is_empty()
  claim result == @has_match_from(sentence, term)

  @reach(sentence, term).contains(term)
}

// Returns the folded text that such a match could cover.
fn Passage.reach(self, sentence: Part, term: Str) -> [u8] {
  @folded.bytes[sentence.folded.start..min(sentence.folded.end + term.size - 1, @folded.size)]
}

// Returns the first match that starts in a sentence, which has to have one, as a span of the
// sentence's own text. `text` is the whole block's.
pub fn Passage.first_match(self, text: Str, sentence: Part, terms: [Text]) -> Span {
  unfolded([@first_folded_match(sentence, terms)], text, sentence)[0]
}

fn Passage.first_folded_match(self, sentence: Part, terms: [Text]) -> Span {
  found = terms.filter_map(term => {
    start = sentence.folded.start + try @reach(sentence, term).find_bytes(term)
    Span { start, end: start + term.size }
  })

  found.min_by(span => (span.start, -span.end)) else panic("a result has a match")
}

// Returns that sentence for a row of this many columns. A pasted log can be one sentence of
// megabytes, so the matches that are too far after the first to be in the row are left out.
pub fn Passage.snippet(self, text: Str, sentence: Part, terms: [Text], columns: Size) -> Snippet {
  (own, shown) = (sentence.folded, sentence.shown.of(text))
  first = @first_match(text, sentence, terms)
  row_size = folding.fold(tui.truncate(shown[first.start..], columns)).size
  row_end = min(@first_folded_match(sentence, terms).start + row_size, own.end)

  longest = terms.map(term => term.size).max() else 0
  from = max(own.start - longest, 0)
  found = matches.occurrences(@folded.bytes[from..min(row_end + longest, @folded.size)], terms)
    .map(span => Span { start: from + span.start, end: from + span.end })
    .filter(span => span.overlaps(own))
  Snippet { text: shown, matches: matches.merged(unfolded(found, text, sentence)), first }
}

// Turns matches in the folded text into spans of one sentence, and cuts them at its edges.
fn unfolded(spans: [Span], text: Str, sentence: Part) -> List<Span> {
  own = sentence.folded
  inside = spans.map(span => Span {
    start: max(span.start, own.start) - own.start,
    end: min(span.end, own.end) - own.start,
  })

  matches.unfolded(inside, sentence.shown.of(text))
}
