// The text of every note, folded once so that each key of a search only has to look through it.
import parallel
import ./directory { NoteId }
import ./filter
import ./folding { fold }
import ./library { Library, Place }
import ./note { Note }
import ./passage { Passage }
import ./query { Query }
import ./snippet { Snippet }

// One sentence of a note: its block, and its position among that block's sentences.
pub data Spot { block: Size, sentence: Size }

// One result. It has no spot if its note fits, but no match starts in that note's text.
pub data Hit { note: NoteId, spot: Spot? }

pub data Results { hits: List<Hit> = [], note_count: Size = 0 }

// Each note has a passage for each of its blocks.
pub type Index { pub readonly library: Frozen<Library>, passages: List<List<Passage>> }
  // No text is left out or out of date.
  claim @passages.size == @library.notes.size
  claim every id, note in @library.notes { has_text_of(@passages[id], note) }

spec fn has_text_of(passages: [Passage], note: Note) -> Bool {
  passages.size == note.blocks.size
    and every at, block in note.blocks { passages[at].folded == fold(block.shown_text()) }
}

// A note fits if it's under every tag, and every term is in its title, a nickname or a block.
spec fn is_fit(note: Note, query: Query) -> Bool {
  every tag in query.tags { filter.is_under_typed(note, tag) } and every term in query.terms {
    fold(note.title).contains(term)
      or any nickname in note.nicknames { fold(nickname).contains(term) }
      or any block in note.blocks { fold(block.shown_text()).contains(term) }
  }
}

spec fn starts_any(passages: [Passage], spot: Spot, query: Query) -> Bool {
  spot.block < passages.size
    and spot.sentence < passages[spot.block].sentences.size
    and any term in query.terms {
      passages[spot.block].has_match_from(passages[spot.block].sentences[spot.sentence], term)
    }
}

// A note's results are its sentences in which a match starts, or else one with no sentence.
spec fn is_due(passages: [Passage], spot: Spot?, query: Query) -> Bool {
  match spot {
    some(given) => starts_any(passages, given, query)
    none => every other: Spot { not starts_any(passages, other, query) }
  }
}

pub fn Index.new(take library: Frozen<Library>) -> Index {
  passages = parallel.filled_by(library.notes.size, note => passages_of(library.value, note))
  Index { library, passages }
}

fn passages_of(library: Library, note: NoteId) -> List<Passage> {
  claim has_text_of(result, library.notes[note])

  List.filled_by(library.notes[note].blocks.size, block => Passage.new(library, Place {
    note,
    block,
  }))
}

// Returns the sentence of a result that these terms gave, for a row of this many columns.
pub fn Index.snippet(self, note: NoteId, spot: Spot, terms: [Text], columns: Size) -> Snippet {
  own = @passages[note][spot.block]
  text = @library.notes[note].blocks[spot.block].shown_text()
  own.snippet(text, own.sentences[spot.sentence], terms, columns)
}

// Returns where in its block the first match that starts in that sentence is.
pub fn Index.first_match(self, note: NoteId, spot: Spot, terms: [Text]) -> Size {
  own = @passages[note][spot.block]
  text = @library.notes[note].blocks[spot.block].shown_text()
  sentence = own.sentences[spot.sentence]
  sentence.shown.start + own.first_match(text, sentence, terms).start
}

pub fn Index.search(self, query: Query) -> Results {
  // It lists all that's due from the notes that fit, and nothing else, once each.
  claim every hit: Hit {
    result.hits.has(hit)
      == (not query.is_empty()
        and hit.note < @library.notes.size
        and is_fit(@library.notes[hit.note], query)
        and is_due(@passages[hit.note], hit.spot, query))
  }

  claim every i in 0..result.hits.size, j in 0..i { result.hits[i] != result.hits[j] }

  if query.is_empty() { return Results {} }
  notes = @fitting_notes(query)
  var hits = List<Hit>()
  for at, note in notes {
    invariant every hit: Hit {
      hits.has(hit) == (notes[..at].has(hit.note) and is_due(@passages[hit.note], hit.spot, query))
    }

    hits.append(@hits_in(note, query))
  }

  Results { hits, note_count: notes.size }
}

// No match is missed: wherever a term is in a note that fits, a listed sentence has its start.
pub proof fn misses_nothing(all: Index, query: Query, place: Place, term: Text, at: Int) {
  require place.note < all.library.notes.size and is_fit(all.library.notes[place.note], query)
  require place.block < all.library.notes[place.note].blocks.size and query.terms.has(term)
  require appears_at(fold(all.library.block(place).shown_text()), term, at)
  claim if all.search(query) returns results {
    any sentence, part in all.passages[place.note][place.block].sentences {
      part.folded.start <= at < part.folded.end
        and results.hits.has(Hit { note: place.note, spot: Spot { block: place.block, sentence } })
    }
  }
}

// Those that have every term in one sentence come first.
fn Index.fitting_notes(self, query: Query) -> List<NoteId> {
  claim every id: NoteId {
    result.has(id) == (id < @library.notes.size and is_fit(@library.notes[id], query))
  }

  claim every i in 0..result.size, j in 0..i { result[i] != result[j] }

  fitting = filter.unfiltered(@library.notes).filter(note => @fits(note, query))
  if query.terms.is_empty() { return fitting }

  closest = Set.of(fitting.filter(note => @has_all_in_one_sentence(note, query.terms)))
  fitting.sorted_by(note => not closest.has(note))
}

fn Index.fits(self, note: NoteId, query: Query) -> Bool {
  claim result == is_fit(@library.notes[note], query)

  candidate = @library.notes[note]
  names = candidate.spoken_names().map(name => fold(name))
  query.tags.all(tag => filter.has_typed_tag(candidate, tag)) and query.terms.all(term => {
    names.any(name => name.contains(term))
      or @passages[note].any(each => each.folded.contains(term))
  })
}

fn Index.has_all_in_one_sentence(self, note: NoteId, terms: [Text]) -> Bool {
  @passages[note].any(each => {
    each.sentences.any(part => terms.all(term => each.starts_match(part, term)))
  })
}

fn Index.hits_in(self, note: NoteId, query: Query) -> List<Hit> {
  claim every hit: Hit {
    result.has(hit) == (hit.note == note and is_due(@passages[note], hit.spot, query))
  }

  claim every i in 0..result.size, j in 0..i { result[i] != result[j] }

  var hits = List<Hit>()
  for block, each in @passages[note] {
    invariant has_listed(hits, note, @passages[note], query, block, 0)

    for sentence, part in each.sentences {
      invariant has_listed(hits, note, @passages[note], query, block, sentence)

      if query.terms.any(term => each.starts_match(part, term)) {
        hits.push(Hit { note, spot: Spot { block, sentence } })
      }
    }
  }

  prove every spot: Spot {
    if starts_any(@passages[note], spot, query) { hits.has(Hit { note, spot }) }
  }

  if hits.is_empty() { [Hit { note, spot: none }] } else { hits }
}

// Says that the hits are those that are due before this sentence of this block, once each.
spec fn has_listed(
  hits: [Hit],
  note: NoteId,
  passages: [Passage],
  query: Query,
  block: Int,
  sentence: Int,
) -> Bool {
  every hit: Hit {
    hits.has(hit)
      == (hit.note == note
        and hit.spot is some(spot)
        and (spot.block < block or (spot.block == block and spot.sentence < sentence))
        and starts_any(passages, spot, query))
  } and every i in 0..hits.size, j in 0..i { hits[i] != hits[j] }
}
