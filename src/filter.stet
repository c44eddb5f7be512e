// Narrows the notes by title and nested tag.
import unicode
import ./directory { NoteId }
import ./folding { fold }
import ./note { Note, tag_key }

// `note_count` includes the notes of the tags below it.
pub data Tag { key: Text, note_count: Size }

pub fn Tag.depth(self) -> Size { @key.count("/") }

pub fn Tag.name(self) -> Str { @key.cut_last('/').1 else @key }

// A tag takes in itself, and those that continue it after a slash.
spec fn takes_in(tag: [u8], own: [u8]) -> Bool {
  tag.size <= own.size and own[..tag.size] == tag and (own.size == tag.size or own[tag.size] == '/')
}

spec fn is_under(candidate: Note, tag: [u8]) -> Bool {
  any own in candidate.tags { takes_in(tag, own) }
}

// Returns every tag and its ancestors, each just before its children.
pub fn tag_tree(notes: [Note]) -> List<Tag> {
  // A tag's count is the number of notes under it, and no row is empty.
  claim every tag in result {
    0 < tag.note_count == notes.count(each => is_under(each, tag.key))
  }

  // Every tag that a note is under has a row.
  claim every each in notes, key: Text {
    if is_under(each, key) {
      any tag in result { tag.key == key }
    }
  }

  var counts = Map<Text, Int>()
  for index, each in notes {
    invariant every key: Text {
      (counts.get(key) else 0) == notes[..index].count(done => is_under(done, key))
    }

    invariant every _, count in counts { count > 0 }

    count_once(edit counts, lineages(each))
  }

  counts
    .map((key, note_count) => Tag { key, note_count })
    .sorted_by(tag => tag.key.split('/').map(part => "{part}"))
}

fn count_once(edit counts: Map<Text, Int>, keys: Set<Text>) {
  claim every key: Text {
    counts.get(key)
      == if keys.has(key) { ((old counts).get(key) else 0) + 1 } else { (old counts).get(key) }
  }

  for key in keys { counts.get_or_insert(key, 0) += 1 }
}

// For a note with the tag "a/b", that's "a" and "a/b".
fn lineages(candidate: Note) -> Set<Text> {
  claim every key: Text { result.has(key) == is_under(candidate, key) }

  var keys = Set<Text>()
  for own in candidate.tags { add_lineage(edit keys, own) }

  keys
}

fn add_lineage(edit keys: Set<Text>, own: Str) {
  claim every key: Text { keys.has(key) == ((old keys).has(key) or takes_in(key, own)) }

  for end in 0..own.size {
    invariant every key: Text {
      keys.has(key) == ((old keys).has(key) or (key.size < end and takes_in(key, own)))
    }

    if own[end] == '/' { keys.add(own[..end]) }
  }

  keys.add(own)
}

fn is_within(own: Str, tag: Str) -> Bool {
  claim result == takes_in(tag, own)

  own.strip_prefix(tag) is some(rest) and (rest.is_empty() or rest.starts_with("/"))
}

// Returns the folded key that a word names, if it starts with a #.
pub fn typed_tag(word: Str) -> Text? { word.strip_prefix("#").map(rest => fold(tag_key(rest))) }

pub spec fn is_under_typed(candidate: Note, key: [u8]) -> Bool {
  any own in candidate.tags { takes_in(key, fold(own)) }
}

pub fn has_typed_tag(candidate: Note, key: Str) -> Bool {
  claim result == is_under_typed(candidate, key)

  candidate.tags.any(own => is_within(fold(own), key))
}

// One word of a query, folded. `tag` is what it names if it starts with a #.
type Word { part: Text, tag: Text? }

type Query { whole: Text, words: List<Word> }

fn Query.new(typed: Str) -> Query {
  // The prover can't tell from `unicode.words` that an empty text has no words.
  if typed.is_empty() { return Query { whole: "", words: [] } }

  words = unicode.words(typed).map(word => Word { part: fold(word), tag: typed_tag(word) })
  Query { whole: fold(typed), words }
}

// A word fits if it's part of the title or a nickname, or is a #tag that the note is under.
spec fn is_fit(word: Word, candidate: Note) -> Bool {
  fold(candidate.title).contains(word.part)
    or any nickname in candidate.nicknames { fold(nickname).contains(word.part) }
    or (word.tag is some(key) and any own in candidate.tags { takes_in(key, fold(own)) })
}

// Returns 0 for an exact name, 1 for a name that starts so, and 2 for any other note that fits.
fn Query.rank(self, candidate: Note) -> Int? {
  claim (result is not none) == every word in @words { is_fit(word, candidate) }

  names = candidate.spoken_names().map(name => fold(name))
  fits = @words.all(word => {
    names.any(name => name.contains(word.part))
      or (word.tag is some(key) and has_typed_tag(candidate, key))
  })

  if not fits { return none }
  if names.has(@whole) { 0 } else if names.any(name => name.starts_with(@whole)) { 1 } else { 2 }
}

spec fn passes(candidate: Note, query: Query, tag: Str?) -> Bool {
  every word in query.words { is_fit(word, candidate) }
    and if tag is some(key) { is_under(candidate, key) }
}

// Returns the notes under `tag` that fit the query. The closest names come first.
pub fn matching(notes: [Note], typed: Str, tag: Str?) -> List<NoteId> {
  // It lists all the notes that pass, and no others, once each.
  claim every id in result { id < notes.size and passes(notes[id], Query.new(typed), tag) }
  claim every id in 0..notes.size {
    if passes(notes[id], Query.new(typed), tag) { result.has(id) }
  }

  claim every i in 0..result.size, j in 0..i { result[i] != result[j] }

  // With nothing typed, it lists as many notes as the tree counts for the tag.
  claim if Query.new(typed).words.is_empty() and tag is some(key) {
    result.size == notes.count(each => is_under(each, key))
  }

  query = Query.new(typed)
  var ranked = List<(Int, NoteId)>()
  for id, candidate in notes {
    invariant every each in ranked { each.1 < id and passes(notes[each.1], query, tag) }
    invariant every done in 0..id {
      if passes(notes[done], query, tag) {
        any each in ranked { each.1 == done }
      }
    }

    invariant every i in 0..ranked.size, j in 0..i { ranked[i].1 != ranked[j].1 }
    invariant if query.words.is_empty() and tag is some(key) {
      ranked.size == notes[..id].count(each => is_under(each, key))
    }

    if tag is some(key) and not candidate.tags.any(own => is_within(own, key)) { continue }
    ranked.push((query.rank(candidate) else continue, id))
  }

  ranked.sorted().map(each => each.1)
}

// Returns every note, in the order that the list has when nothing narrows it.
pub fn unfiltered(notes: [Note]) -> List<NoteId> {
  claim every id: NoteId { result.has(id) == (id < notes.size) }
  claim every i in 0..result.size, j in 0..i { result[i] != result[j] }

  matching(notes, "", none)
}
