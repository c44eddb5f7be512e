// A note as it's displayed, with the sections that it embeds filled in.
part page_rules, page_lemmas

import ./directory { NoteId }
import ./library { Library, Place, Reference }
import ./note { Section }

// Why an embed isn't filled in.
pub type Notice = embeds_itself | shown_above | no_such_note | no_such_section | ambiguous

// An `embed` comes after the block that it's written in, and before what it brings in.
pub type Content = block | embed(Reference) | notice(Notice)

// `depth` is how many embeds the line is inside.
pub data Line { place: Place, depth: Size, content: Content }

type Excerpt { note: NoteId, section: Section }

type ByteCount = Int where it > 0

// Thirty notes that each embed the next twice would make a billion lines. So every section is
// filled in the first time, but a page repeats only this much text, and after that points back.
const max_repeated_bytes = 200_000

// It keeps its own stack, since a chain of embeds can be as long as there are notes.
pub fn fill(library: Library, id: NoteId, max_repeated: Size = max_repeated_bytes) -> List<Line> {
  claim terminates

  // An embed gets the notice that it embeds itself just when it leads back to one that it's inside.
  // Any other that has a source is filled in, unless that source was filled in further up.
  claim has_due_notices(library, result)

  // The page is the note's own lines, with each embed's notice or source inside it, and nothing
  // else.
  claim level(result, 0) == own_lines(library, id, 0, library.notes[id].blocks.size, 0)
  claim has_contents(library, result, []) and is_nested(result)

  var page = List<Line>(), unshown = Set.of(all_excerpts(library))
  var bytes_left: Int = max_repeated, sizes = Map<Excerpt, ByteCount>()
  var pending =
    lines_of(library, Excerpt { note: id, section: library.notes[id].whole() }, 0).reversed()

  // Where the embeds that are being filled in are written, outermost first.
  var open_embeds = List<Place>()
  spec var open_lines = List<Int>()
  spec own = pending.reversed()
  proof level_of_run(own, [], 0)
  while pending.pop() is some(line) {
    decreases (unshown.size, bytes_left, pending.size)
    invariant bytes_left >= 0 and is_stacked(pending, page, open_embeds, open_lines)
    invariant level(page + pending.reversed(), 0) == own and is_nested(page)
    invariant has_contents(library, page, pending.reversed()) and has_due_notices(library, page)
    invariant has_filled_all_but(library, page, unshown)

    spec above = page
    spec rest = pending.reversed()
    proof next_line(library, above, line, [], rest, none)
    page.push(line)
    :embed(reference) = line.content else continue
    spec open_lines = open_lines[..line.depth] + [above.size]
    open_embeds.truncate(line.depth)
    open_embeds.push(line.place)
    proof leads_back_if_open(page, open_embeds, open_lines)

    {
      excerpt = excerpt_for(library, reference)
      if open_embeds.any(place => excerpt.has(place)) { fail Notice.embeds_itself }
      if not unshown.swap_remove(excerpt) {
        bytes = sizes.get_or_insert_by(excerpt, () => excerpt.bytes(library))
        if bytes > bytes_left { fail Notice.shown_above }
        bytes_left -= bytes
      }

      inside = lines_of(library, excerpt, line.depth + 1)
      prove is_due(library, page, reference, none)
      proof next_line(library, above, line, inside, rest, none)
      pending.append(inside.reversed())
      prove pending.reversed() == inside + rest
    } catch notice {
      stop = Line { place: line.place, depth: line.depth + 1, content: :notice(notice) }
      prove is_due(library, page, reference, notice)
      proof next_line(library, above, line, [stop], rest, notice)
      page.push(stop)
    }
  }

  page
}

fn excerpt_for(library: Library, reference: Reference) -> Excerpt {
  claim if succeeds {
    source_of(library, reference) == result and is_excerpt(library, result)
  }

  claim if fails Notice(notice) {
    source_of(library, reference) is none and notice == why_no_source(library, reference)
  }

  targets = library.targets(reference)
  [id] = targets else fail if targets.is_empty() { Notice.no_such_note } else { Notice.ambiguous }
  target = library.notes[id]
  heading = reference.heading else return Excerpt { note: id, section: target.whole() }
  Excerpt { note: id, section: target.section(heading) else fail Notice.no_such_section }
}

fn all_excerpts(library: Library) -> List<Excerpt> {
  claim every excerpt: Excerpt {
    if is_excerpt(library, excerpt) { result.has(excerpt) }
  }

  var excerpts = List<Excerpt>()
  for id, each in library.notes {
    excerpts.push(Excerpt { note: id, section: each.whole() })
    for _, section in each.sections { excerpts.push(Excerpt { note: id, section }) }
  }

  excerpts
}

fn Excerpt.has(self, place: Place) -> Bool {
  place.note == @note and @section.start <= place.block < @section.end
}

// Counts a line break before each block and after the last, so that nothing is free to repeat.
fn Excerpt.bytes(self, library: Library) -> ByteCount {
  1 + library.notes[@note].blocks[@section.start..@section.end].sum(
    block => block.prose.text.size + 1
  )
}

fn lines_of(library: Library, excerpt: Excerpt, depth: Size) -> List<Line> {
  claim result
    == own_lines(library, excerpt.note, excerpt.section.start, excerpt.section.end, depth)
  claim every line in result { line.depth == depth and line.content is not :notice(_) }

  var lines = List<Line>()
  for block in excerpt.section.start..excerpt.section.end {
    invariant lines == own_lines(library, excerpt.note, excerpt.section.start, block, depth)

    place = Place { note: excerpt.note, block }
    lines.push(Line { place, depth, content: :block })
    embeds = library.references_in(place).filter(each => each.kind is :embed)
    lines.append(embeds.map(each => Line { place, depth, content: :embed(each) }))
  }

  lines
}
