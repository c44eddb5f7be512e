// The sentences that refer to a note.
import ./directory { NoteId }
import ./library { Library, Place, Reference, Sentence }
import ./note { Note }

pub data Backlinks { linking: List<Sentence>, mentioning: List<Sentence> }

spec fn links_to(library: Library, reference: Reference, target: NoteId) -> Bool {
  reference.kind != :mention and library.targets(reference).has(target)
}

spec fn mentions(library: Library, reference: Reference, target: NoteId) -> Bool {
  reference.kind == :mention
    and library.targets(reference).has(target)
    and reference.sentence.place.note != target
}

// Reading the folder again does this twice for each step of the trail, so it doesn't look through
// every reference.
pub fn find(library: Library, target: NoteId) -> Backlinks {
  // Every link that resolves is among its target's backlinks, and nothing else is.
  claim every each in library.references {
    if links_to(library, each, target) { result.linking.has(each.sentence) }
  }

  claim every sentence in result.linking {
    any each in library.references {
      each.sentence == sentence and links_to(library, each, target)
    }
  }

  // Every sentence elsewhere that mentions it is listed too, and as a mention only if it has no
  // link.
  claim every each in library.references {
    if mentions(library, each, target) {
      result.linking.has(each.sentence) or result.mentioning.has(each.sentence)
    }
  }

  claim every sentence in result.mentioning {
    not result.linking.has(sentence) and any each in library.references {
      each.sentence == sentence and mentions(library, each, target)
    }
  }

  // No sentence is listed twice.
  claim every i in 0..result.linking.size, j in 0..i { result.linking[i] != result.linking[j] }
  claim every i in 0..result.mentioning.size, j in 0..i {
    result.mentioning[i] != result.mentioning[j]
  }

  var linking = Set<Sentence>(), own = Set<Sentence>(), mentioning = Set<Sentence>()
  candidates = library.candidates_for(target)
  for index, position in candidates {
    // Every link so far is listed. The prover can find this and the next, but only by a long
    // search.
    invariant every at, each in library.references {
      if candidates[..index].has(at) and links_to(library, each, target) {
        linking.has(each.sentence) or own.has(each.sentence)
      }
    }

    // Nothing else is.
    invariant every sentence: Sentence {
      if linking.has(sentence) or own.has(sentence) {
        any each in library.references {
          each.sentence == sentence and links_to(library, each, target)
        }
      }
    }

    invariant every at, each in library.references {
      if candidates[..index].has(at) and mentions(library, each, target) {
        mentioning.has(each.sentence)
      }
    }

    invariant every sentence in mentioning {
      sentence.place.note != target and any each in library.references {
        each.sentence == sentence and mentions(library, each, target)
      }
    }

    invariant every sentence in linking { sentence.place.note != target }
    invariant every sentence in own { sentence.place.note == target }

    reference = library.references[position]
    if not library.targets(reference).has(target) { continue }
    is_own = reference.sentence.place.note == target
    if reference.kind is :mention {
      if not is_own { mentioning.add(reference.sentence) }
    } else if is_own {
      own.add(reference.sentence)
    } else {
      linking.add(reference.sentence)
    }
  }

  Backlinks {
    linking: linking.keys() + own.keys(),
    mentioning: mentioning.difference(linking).keys(),
  }
}

// From the notes as they were read to the side pane: a block has a sentence among a note's links
// just when one of the block's own links leads to that note.
pub proof fn links_are_backlinks(notes: [Note], place: Place, target: NoteId) {
  claim if Library.new(notes) returns library {
    if find(library, target) returns found {
      found.linking.any(sentence => sentence.place == place) == library.has_link_to(place, target)
    }
  }
}

// The links and the mentions are numbered as one list.
pub fn Backlinks.count(self) -> Size {
  claim result == (@linking + @mentioning).size

  @linking.size + @mentioning.size
}

pub fn Backlinks.get(self, index: Size) -> Sentence? {
  // The numbers below `count` reach every sentence, links first, and the others reach none.
  claim result == (@linking + @mentioning).get(index)

  if index < @linking.size { @linking[index] } else { @mentioning.get(index - @linking.size) }
}

spec fn is_reason(
  library: Library,
  reference: Reference,
  sentence: Sentence,
  target: NoteId,
) -> Bool {
  reference.sentence == sentence and library.targets(reference).has(target)
}

// Returns the reference for which a sentence is among the target's backlinks: its first link there,
// or else its first mention.
pub fn reason(library: Library, sentence: Sentence, target: NoteId) -> Reference {
  proved require any each in library.references { is_reason(library, each, sentence, target) }
  claim never panics
  claim library.references.has(result) and is_reason(library, result, sentence, target)

  // Any other reason is a later one of the same kind, or a mention where this is a link.
  claim every each in library.references {
    if is_reason(library, each, sentence, target) {
      if (each.kind is :mention) == (result.kind is :mention) {
        result.span.start <= each.span.start
      } else {
        each.kind is :mention
      }
    }
  }

  reasons = library.references_in(sentence.place)
    .filter(each => each.sentence == sentence and library.targets(each).has(target))
  reasons.min_by(each => each.kind is :mention) else panic("a backlink has a reference")
}
