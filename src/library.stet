// All the notes, and the references from each to the others. It doesn't change once it's built.
import ./blocks { Block }
import ./directory { Directory, NoteId }
import ./mentions { Vocabulary }
import ./names
import ./note { Note }
import ./prose { Link, Prose }
import ./sentences
import ./spans { Span }

// One block of one note.
pub data Place { note: NoteId, block: Size }

pub data Sentence { place: Place, span: Span }

pub type Kind = link | embed | mention

pub data Reference {
  kind: Kind,
  // The words that refer, in the text of the sentence's block.
  span: Span,
  sentence: Sentence,
  // The key of the name that's referred to. It's none in [[#Heading]], which means this note.
  name: Text?,
  heading: Text? = none,
}

pub type Library {
  // These are in order of title.
  pub readonly notes: List<Note>,
  pub readonly references: List<Reference>,
  link_names: Directory,
  spoken_names: Directory,
  mention_names: Directory,
  // Where each name is among the references. Those with no name are under "".
  positions_by_name: Map<Text, List<Size>>,
}
  claim has_positions(@positions_by_name, @references)
  // The references are in order of note, block and position.
  claim every i in 0..@references.size, j in 0..i { is_in_order(@references[j], @references[i]) }
  // A name leads to all the notes that have it, and to no others.
  claim every key: Text, id: NoteId {
    @link_names.notes_named(key).has(id) == (id < @notes.size and has_link_name(@notes[id], key))
  }
  claim every key: Text, id: NoteId {
    @spoken_names.notes_named(key).has(id)
      == (id < @notes.size and has_spoken_name(@notes[id], key))
  }
  claim every key: Text, id: NoteId {
    @mention_names.notes_named(key).has(id)
      == (id < @notes.size and has_mention_name(@notes[id], key))
  }

spec fn has_positions(positions: Map<Text, List<Size>>, references: [Reference]) -> Bool {
  every at, each in references {
    positions.get(each.name else "") is some(own) and own.has(at)
  }
}

pub spec fn has_link_name(note: Note, key: [u8]) -> Bool {
  any name in note.link_names() { names.key(name) == key }
}

pub spec fn has_spoken_name(note: Note, key: [u8]) -> Bool {
  names.key(note.title) == key or any name in note.nicknames { names.key(name) == key }
}

// A title or a nickname of more than 200 characters is never mentioned.
pub spec fn has_mention_name(note: Note, key: [u8]) -> Bool {
  (names.key(note.title) == key and names.length(note.title) <= 200)
    or any name in note.nicknames { names.key(name) == key and names.length(name) <= 200 }
}

spec fn is_in_order(first: Reference, second: Reference) -> Bool {
  (a, b) = (first.sentence.place, second.sentence.place)
  a.note < b.note
    or (a.note == b.note and a.block < b.block)
    or (a == b and first.span.start <= second.span.start)
}

// Says that a reference stands for this link, which is written at this place.
spec fn stands_for(reference: Reference, link: Link, place: Place, link_names: Directory) -> Bool {
  name = name_in(link.target, link_names)
  heading = link.target[name.size..].trim_prefix("#").trim()
  reference.sentence.place == place
    and (reference.heading is none) == heading.is_empty()
    and (if reference.heading is some(given) { given == heading })
    and reference.span == link.span
    and reference.kind == if link.is_embed { Kind.embed } else { Kind.link }
    and (reference.name is none) == name.is_empty()
    and if reference.name is some(key) { key == names.key(name) }
}

// Code holds no links.
spec fn links_in(block: Block) -> [Link] {
  if block.kind is :code { [] } else { block.prose.links }
}

spec fn has_links_of(
  references: [Reference],
  block: Block,
  place: Place,
  link_names: Directory,
) -> Bool {
  every link in links_in(block) {
    any each in references { stands_for(each, link, place, link_names) }
  }
}

spec fn is_written(reference: Reference, notes: [Note], link_names: Directory) -> Bool {
  place = reference.sentence.place
  place.note < notes.size
    and place.block < notes[place.note].blocks.size
    and (reference.kind is :mention or any link in links_in(notes[place.note].blocks[place.block]) {
      stands_for(reference, link, place, link_names)
    })
}

pub fn Library.new(unsorted: [Note]) -> Library {
  claim is_permutation(result.notes, unsorted)

  // Every link in every note has a reference, and any other reference is a mention.
  claim every id, note in result.notes {
    every index, block in note.blocks {
      has_links_of(result.references, block, Place { note: id, block: index }, result.link_names)
    }
  }

  claim every each in result.references { is_written(each, result.notes, result.link_names) }

  notes = unsorted.sorted_by(note => (names.key(note.title), note.path))
  link_names = Directory.new(notes.map(note => note.link_names().map(name => names.key(name))))
  spoken_keys = notes.map(note => note.spoken_names().map(name => names.key(name)))
  vocabulary = Vocabulary.new(notes.flat_map(note => note.mention_names()))
  var references = List<Reference>()
  for id, note in notes {
    invariant every i in 0..references.size, j in 0..i { is_in_order(references[j], references[i]) }
    invariant every each in references { each.sentence.place.note < id }
    invariant every each in references { is_written(each, notes, link_names) }
    invariant every done in 0..id {
      every index, block in notes[done].blocks {
        has_links_of(references, block, Place { note: done, block: index }, link_names)
      }
    }

    for index, block in note.blocks {
      invariant every i in 0..references.size, j in 0..i {
        is_in_order(references[j], references[i])
      }

      invariant every each in references {
        each.sentence.place.note < id
          or (each.sentence.place.note == id and each.sentence.place.block < index)
      }

      invariant every each in references { is_written(each, notes, link_names) }
      invariant every done in 0..id {
        every at, other in notes[done].blocks {
          has_links_of(references, other, Place { note: done, block: at }, link_names)
        }
      }

      invariant every at in 0..index {
        has_links_of(references, note.blocks[at], Place { note: id, block: at }, link_names)
      }

      if block.kind is :code { continue }
      references.append(
        find_references(block, Place { note: id, block: index }, link_names, vocabulary)
      )
    }
  }

  Library {
    positions_by_name: group_by_name(references),
    notes,
    references,
    link_names,
    spoken_names: Directory.new(spoken_keys),
    mention_names: Directory.new(notes.map(note => mention_keys(note))),
  }
}

fn group_by_name(references: [Reference]) -> Map<Text, List<Size>> {
  claim has_positions(result, references)

  var positions = Map<Text, List<Size>>()
  for at, each in references {
    invariant has_positions(positions, references[..at])

    positions.get_or_insert(each.name else "", []).push(at)
  }

  positions
}

fn mention_keys(note: Note) -> List<Text> {
  claim every key: Text { result.has(key) == has_mention_name(note, key) }

  note.mention_names().map(name => names.key(name))
}

fn find_references(
  block: Block,
  place: Place,
  link_names: Directory,
  vocabulary: Vocabulary,
) -> List<Reference> {
  claim every each in result { each.sentence.place == place }
  claim every link in block.prose.links {
    any each in result { stands_for(each, link, place, link_names) }
  }

  claim every each in result {
    each.kind is :mention
      or any link in block.prose.links { stands_for(each, link, place, link_names) }
  }

  claim every i in 0..result.size, j in 0..i { result[j].span.start <= result[i].span.start }

  // Where the sentences end depends on all the references, so each starts with the whole block.
  sentence = Sentence { place, span: Span { start: 0, end: block.prose.text.size } }
  links = block.prose.links.map(link => {
    (name, heading) = split_target(link.target, link_names)
    Reference {
      kind: if link.is_embed { :embed } else { :link },
      span: link.span,
      sentence,
      name,
      heading,
    }
  })

  mentioned = vocabulary.find(block.prose)
    .map(found => Reference { kind: :mention, span: found.span, sentence, name: found.name })

  var references = (links + mentioned).sorted_by(each => each.span.start)
  if references.is_empty() or block.is_one_sentence() { return references }
  for index, span in sentences.around(block.prose.text, references.map(each => each.span)) {
    references[index].sentence.span = span
  }

  references
}

// Returns the "Deploys" of "Deploys#Rollback". A name and a heading may each hold a # of their own,
// as in "C# style#Naming", so the longest name that some note has is taken.
fn name_in(target: Str, link_names: Directory) -> Str {
  claim is_cut(target, result.size) and result == target[..result.size]
  claim is_known(link_names, result) or not result.has('#')
  claim every end in result.size + 1..=target.size {
    if is_cut(target, end) { not is_known(link_names, target[..end]) }
  }

  var name = target
  while not is_known(link_names, name) and name.cut_last('#') is (before, some(_)) {
    invariant is_cut(target, name.size) and name == target[..name.size]

    name = before
  }

  name
}

fn is_known(link_names: Directory, name: Str) -> Bool {
  not link_names.notes_named(names.key(name)).is_empty()
}

spec fn is_cut(target: Str, end: Int) -> Bool { end == target.size or target.get(end) == '#' }

// Splits "Deploys#Rollback" into a name's key and a heading.
fn split_target(target: Str, link_names: Directory) -> (Text?, Text?) {
  name = name_in(target, link_names)
  heading = target[name.size..].trim_prefix("#").trim()
  (
    if name.is_empty() { none } else { names.key(name) },
    if heading.is_empty() { none } else { "{heading}" },
  )
}

// Says that a link which is written in the note `source` could mean the note `target`.
spec fn Library.leads_to(self, source: NoteId, link: Link, target: NoteId) -> Bool {
  name = name_in(link.target, @link_names)
  if name.is_empty() { return target == source }
  target < @notes.size and has_link_name(@notes[target], names.key(name))
}

pub spec fn Library.has_link_to(self, place: Place, target: NoteId) -> Bool {
  place.note < @notes.size
    and place.block < @notes[place.note].blocks.size
    and any link in links_in(@notes[place.note].blocks[place.block]) {
      @leads_to(place.note, link, target)
    }
}

// Returns the notes that a reference could mean. It resolves if there are any.
pub fn Library.targets(self, reference: Reference) -> List<NoteId> {
  claim every id: NoteId {
    result.has(id) == match reference.name {
      none => id == reference.sentence.place.note
      some(key) if reference.kind is :mention =>
        id < @notes.size and has_mention_name(@notes[id], key)
      some(key) => id < @notes.size and has_link_name(@notes[id], key)
    }
  }

  claim every i in 0..result.size, j in 0..i { result[j] < result[i] }

  name = reference.name else return [reference.sentence.place.note]
  if reference.kind is :mention {
    @mention_names.notes_named(name)
  } else {
    @link_names.notes_named(name)
  }
}

// Returns the positions, in order, of the references that have one of a note's names, or none.
pub fn Library.candidates_for(self, target: NoteId) -> List<Size> {
  // No reference that could mean it is left out.
  claim every at, each in @references {
    if @targets(each).has(target) { result.has(at) }
  }

  keys = referring_keys(@notes[target])
  var positions = List<Size>()
  for index, key in keys {
    invariant every at, each in @references {
      if keys[..index].has(each.name else "") { positions.has(at) }
    }

    if @positions_by_name.get(key) is some(own) { positions.extend(own) }
  }

  prove every each in @references {
    if @targets(each).has(target) { keys.has(each.name else "") }
  }

  positions.sorted()
}

fn referring_keys(note: Note) -> List<Text> {
  claim result.has("") and every key: Text {
    if has_link_name(note, key) or has_mention_name(note, key) { result.has(key) }
  }

  Set.of(note.link_names().map(name => names.key(name)) + [""]).keys()
}

pub fn Library.is_ambiguous(self, title: Str) -> Bool {
  @spoken_names.notes_named(names.key(title)).size > 1
}

pub fn Library.block(self, place: Place) -> read Block { @notes[place.note].blocks[place.block] }

pub fn Library.references_in(self, place: Place) -> [Reference] {
  claim result == @references.filter(each => each.sentence.place == place)

  start = @references.partition_point(each => each.sentence.place.comes_before(place))
  end = @references.partition_point(each => not place.comes_before(each.sentence.place))
  @references[start..end]
}

fn Place.comes_before(self, other: Place) -> Bool { (@note, @block) < (other.note, other.block) }
