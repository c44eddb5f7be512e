// The text of every note, folded once so that each key of a search only has to look through it.
import parallel
import ./directory { NoteId }
import ./filter
import ./folding { fold }
import ./library { Library, Place }
import ./passage { Passage }
import ./query { Query }
import ./snippet { Snippet }

// One sentence of a note: its block, and its position among that block's sentences.
pub data Spot { block: Size, sentence: Size }

// One result. It has no spot if its note fits, but no match starts in that note's text.
pub data Hit { note: NoteId, spot: Spot? }

pub data Results { hits: List<Hit> = [], note_count: Size = 0 }

// Each note has a passage for each of its blocks.
pub type Index { library: Frozen<Library>, passages: List<List<Passage>> }

pub fn Index.new(take library: Frozen<Library>) -> Index {
  passages = parallel.filled_by(library.notes.size, note => passages_of(library.value, note))
  Index { library, passages }
}

fn passages_of(library: Library, note: NoteId) -> List<Passage> {
  List.filled_by(library.notes[note].blocks.size, block => Passage.new(library, Place {
    note,
    block,
  }))
}

// Returns the sentence of a result that these terms gave, for a row of this many columns.
pub fn Index.snippet(self, note: NoteId, spot: Spot, terms: [Text], columns: Size) -> Snippet {
  own = @passages[note][spot.block]
  text = @library.notes[note].blocks[spot.block].shown_text()
  own.snippet(text, own.sentences[spot.sentence], terms, columns)
}

// Returns where in its block the first match that starts in that sentence is.
pub fn Index.first_match(self, note: NoteId, spot: Spot, terms: [Text]) -> Size {
  own = @passages[note][spot.block]
  text = @library.notes[note].blocks[spot.block].shown_text()
  sentence = own.sentences[spot.sentence]
  sentence.shown.start + own.first_match(text, sentence, terms).start
}

pub fn Index.search(self, query: Query) -> Results {
  if query.is_empty() { return Results {} }
  notes = @fitting_notes(query)
  var hits = List<Hit>()
  for note in notes { hits.append(@hits_in(note, query.terms)) }

  Results { hits, note_count: notes.size }
}

// Those that have every term in one sentence come first.
fn Index.fitting_notes(self, query: Query) -> List<NoteId> {
  var closest = List<NoteId>(), others = List<NoteId>()
  for note in filter.matching(@library.notes, "", none) {
    if not @fits(note, query) { continue }
    if query.terms.is_empty() or @has_all_in_one_sentence(note, query.terms) {
      closest.push(note)
    } else {
      others.push(note)
    }
  }

  closest + others
}

fn Index.fits(self, note: NoteId, query: Query) -> Bool {
  candidate = @library.notes[note]
  names = candidate.spoken_names().map(name => fold(name))
  query.tags.all(tag => filter.has_typed_tag(candidate, tag)) and query.terms.all(term => {
    names.any(name => name.contains(term))
      or @passages[note].any(each => each.folded.contains(term))
  })
}

fn Index.has_all_in_one_sentence(self, note: NoteId, terms: [Text]) -> Bool {
  @passages[note].any(each => {
    each.sentences.any(part => terms.all(term => each.starts_match(part, term)))
  })
}

fn Index.hits_in(self, note: NoteId, terms: [Text]) -> List<Hit> {
  var hits = List<Hit>()
  for block, each in @passages[note] {
    for sentence, part in each.sentences {
      if terms.any(term => each.starts_match(part, term)) {
        hits.push(Hit { note, spot: Spot { block, sentence } })
      }
    }
  }

  if hits.is_empty() { [Hit { note, spot: none }] } else { hits }
}
