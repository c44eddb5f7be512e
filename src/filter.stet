// Narrows the notes by title and nested tag.
import text_search
import unicode
import ./directory { NoteId }
import ./note { Note, tag_key }

// `note_count` includes the notes of the tags below it.
pub data Tag { key: Text, note_count: Size }

pub fn Tag.depth(self) -> Size { @key.count("/") }

pub fn Tag.name(self) -> Str { @key.cut_last('/').1 else @key }

// Returns every tag and its ancestors, each just before its children.
pub fn tag_tree(notes: [Note]) -> List<Tag> {
  var counts = Map<Text, Int>()
  for each in notes {
    for key in Set.of(each.tags.flat_map(tag => lineage(tag))) { counts.increment(key) }
  }

  counts
    .map((key, note_count) => Tag { key, note_count })
    .sorted_by(tag => tag.key.split('/').map(part => "{part}"))
}

// For "a/b", that's "a" and "a/b".
fn lineage(tag: Str) -> List<Text> {
  parts = tag.split('/').list()
  List.filled_by(parts.size, last => parts[..last + 1].join("/"))
}

// "a/b" is within "a" and "a/b", but "a-b" isn't within "a".
fn is_within(own: Str, tag: Str) -> Bool {
  own.strip_prefix(tag) is some(rest) and (rest.is_empty() or rest.starts_with("/"))
}

// The filter ignores case, spacing and accents.
fn folded(text: Str) -> Text { text_search.fold(unicode.words(text).join(" ")) }

// Returns the notes under `tag` that fit every word of the query. A word fits if it's part of the
// title or a nickname, or is a #tag that the note is under. The closest names come first.
pub fn matching(notes: [Note], query: Str, tag: Str?) -> List<NoteId> {
  words = unicode.words(query)
    .map(word => (folded(word), word.strip_prefix("#").map(rest => folded(tag_key(rest)))))
  typed = folded(query)
  var ranked = List<(Int, NoteId)>()
  for id, candidate in notes {
    if tag is some(key) and not candidate.tags.any(own => is_within(own, key)) { continue }
    names = candidate.spoken_names().map(name => folded(name))
    fits = words.all(((part, as_tag)) => {
      names.any(name => name.contains(part))
        or (as_tag is some(key) and candidate.tags.any(own => is_within(folded(own), key)))
    })

    if not fits { continue }

    rank = if names.has(typed) {
      0
    } else if names.any(name => name.starts_with(typed)) {
      1
    } else {
      2
    }

    ranked.push((rank, id))
  }

  ranked.sorted().map(each => each.1)
}
