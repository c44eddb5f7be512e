// The terms in which `fill`'s claims describe a page. They read only its lines and their depths,
// and know nothing of the stacks that build it.
part of page

// Returns what an embed stands for, if that's one note or one section.
spec fn source_of(library: Library, reference: Reference) -> Excerpt? {
  [id] = library.targets(reference) else return none
  target = try library.notes.get(id)
  heading = reference.heading else return Excerpt { note: id, section: target.whole() }
  Excerpt { note: id, section: try target.section(heading) }
}

spec fn why_no_source(library: Library, reference: Reference) -> Notice {
  match library.targets(reference).size {
    0 => :no_such_note
    1 => :no_such_section
    else => :ambiguous
  }
}

// Says that line `at` is an embed that's still being filled in after the last of these lines.
spec fn is_open(lines: [Line], at: Int) -> Bool {
  0 <= at < lines.size
    and lines[at].content is :embed(_)
    and every later in at + 1..lines.size { lines[later].depth > lines[at].depth }
}

// Says that filling in the excerpt after these lines would bring back an embed that it's inside.
spec fn leads_back(lines: [Line], excerpt: Excerpt) -> Bool {
  any at in 0..lines.size {
    is_open(lines, at)
      and lines[at].place.note == excerpt.note
      and excerpt.section.start <= lines[at].place.block < excerpt.section.end
  }
}

// Returns the notice that's given in place of what the embed on line `at` would bring in.
spec fn notice_for(lines: [Line], at: Int) -> Notice? {
  if lines.get(at + 1)?.content is some(:notice(notice)) { notice } else { none }
}

spec fn is_filled(library: Library, lines: [Line], at: Int, excerpt: Excerpt) -> Bool {
  lines.get(at)?.content is some(:embed(reference))
    and source_of(library, reference) == excerpt
    and notice_for(lines, at) is none
}

// Says that an embed may get this notice, or none, when it's the last of these lines.
spec fn is_due(library: Library, lines: [Line], reference: Reference, notice: Notice?) -> Bool {
  opaque
  excerpt = source_of(library, reference) else return notice == why_no_source(library, reference)
  if leads_back(lines, excerpt) { return notice == :embeds_itself }
  notice is none
    or (notice == :shown_above
      and any at in 0..lines.size - 1 { is_filled(library, lines, at, excerpt) })
}

spec fn has_due_notices(library: Library, lines: [Line]) -> Bool {
  every at, line in lines {
    if line.content is :embed(reference) {
      is_due(library, lines[..at + 1], reference, notice_for(lines, at))
    }
  }
}

spec fn is_excerpt(library: Library, excerpt: Excerpt) -> Bool {
  note = library.notes.get(excerpt.note) else return false
  excerpt.section == note.whole() or any _, section in note.sections { section == excerpt.section }
}

// The blocks of a note from `start` to `end`, each followed by a line for every embed in it.
spec fn own_lines(library: Library, note: NoteId, start: Size, end: Size, depth: Size) -> [Line] {
  if end <= start { return [] }
  place = Place { note, block: end - 1 }
  embeds = library.references
    .filter(each => each.sentence.place == place)
    .filter(each => each.kind is :embed)
  own_lines(library, note, start, end - 1, depth)
    + [Line { place, depth, content: :block }]
    + embeds.map(each => Line { place, depth, content: :embed(each) })
}

// The lines at one depth, up to the first that's further out.
spec fn level(lines: [Line], depth: Int) -> [Line] {
  first = lines.first() else return []
  if first.depth < depth { return [] }
  if first.depth == depth { [first] + level(lines[1..], depth) } else { level(lines[1..], depth) }
}

// Says that the lines directly inside an embed are its notice alone, or else all of its source.
spec fn is_content(library: Library, line: Line, notice: Notice?, inside: [Line]) -> Bool {
  opaque
  :embed(reference) = line.content else return true
  depth = Size.of(line.depth + 1) else return false
  if notice is some(given) {
    return inside == [Line { place: line.place, depth, content: :notice(given) }]
  }

  source = source_of(library, reference) else return false
  inside == own_lines(library, source.note, source.section.start, source.section.end, depth)
}

// `to_come` has the lines that will follow, while a page is being built.
spec fn has_contents(library: Library, lines: [Line], to_come: [Line]) -> Bool {
  every at, line in lines {
    is_content(
      library,
      line,
      notice_for(lines, at),
      level(lines[at + 1..] + to_come, line.depth + 1),
    )
  }
}

// Says that only an embed is followed by a line that's further in, and then by one level.
spec fn is_nested(lines: [Line]) -> Bool {
  every at, line in lines {
    line.depth == 0
      or (at > 0
        and line.depth
          <= lines[at - 1].depth + if lines[at - 1].content is :embed(_) { 1 } else { 0 })
  }
}
