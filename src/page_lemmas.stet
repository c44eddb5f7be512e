// The invariants and lemmas that prove `fill`'s claims.
part of page

// Says that `places` and `at` give the place and the line of the open embed at each depth below
// this.
spec fn are_open(page: [Line], places: [Place], at: [Int], depth: Int) -> Bool {
  depth <= places.size == at.size and every outer in 0..depth {
    is_open(page, at[outer])
      and page[at[outer]].depth == outer
      and page[at[outer]].place == places[outer]
  }
}

// The deepest pending lines come out first, and each is inside the embeds that are open above it.
spec fn is_stacked(pending: [Line], page: [Line], places: [Place], at: [Int]) -> Bool {
  every i in 0..pending.size, j in 0..i { pending[j].depth <= pending[i].depth }
    and every each in pending {
      each.content is not :notice(_) and are_open(page, places, at, each.depth)
    }
}

spec fn has_filled_all_but(library: Library, page: [Line], unshown: Set<Excerpt>) -> Bool {
  every excerpt: Excerpt {
    if is_excerpt(library, excerpt) {
      unshown.has(excerpt) or any at in 0..page.size { is_filled(library, page, at, excerpt) }
    }
  }
}

// The stack has all the open embeds, so it's enough to look for a loop there.
proof fn leads_back_if_open(page: [Line], places: [Place], at: [Int]) {
  require not page.is_empty() and places.size == page[page.size - 1].depth + 1
  require are_open(page, places, at, places.size)
  claim every excerpt: Excerpt {
    leads_back(page, excerpt) == places.any(place => excerpt.has(place))
  }

  prove every line in 0..page.size {
    if is_open(page, line) {
      page[line].depth < places.size and line == at[page[line].depth]
    }
  }
}

proof fn level_of_run(run: [Line], rest: [Line], depth: Int) {
  require every each in run { each.depth == depth }
  require rest.is_empty() or rest[0].depth < depth
  claim level(run + rest, depth) == run

  if not run.is_empty() { level_of_run(run[1..], rest, depth) }
}

proof fn level_skips(deeper: [Line], rest: [Line], depth: Int) {
  require every each in deeper { each.depth > depth }
  claim level(deeper + rest, depth) == level(rest, depth)

  if not deeper.is_empty() { level_skips(deeper[1..], rest, depth) }
}

// Putting lines inside the last one changes no level that starts above them.
proof fn level_is_kept(above: [Line], inside: [Line], rest: [Line], depth: Int) {
  require not above.is_empty()
  require every each in inside { each.depth > above[above.size - 1].depth }
  claim level(above + (inside + rest), depth) == level(above + rest, depth)

  if above.size > 1 {
    level_is_kept(above[1..], inside, rest, depth)
  } else if above[0].depth >= depth {
    level_skips(inside, rest, depth)
  }
}

spec fn is_answer(
  library: Library,
  above: [Line],
  line: Line,
  inside: [Line],
  notice: Notice?,
) -> Bool {
  :embed(reference) = line.content else return notice is none
  is_due(library, above + [line], reference, notice) and is_content(library, line, notice, inside)
}

// One turn of `fill`'s loop, which adds `line` to the page and puts `inside` straight after it.
proof fn next_line(
  library: Library,
  above: [Line],
  line: Line,
  inside: [Line],
  rest: [Line],
  notice: Notice?,
) {
  require has_contents(library, above, [line] + rest) and has_due_notices(library, above)
  require line.content is not :notice(_) and (rest.is_empty() or rest[0].depth <= line.depth)
  require every each in inside { each.depth == line.depth + 1 }
  claim level(above + [line] + inside + rest, 0) == level(above + [line] + rest, 0)
  claim if is_answer(library, above, line, inside, notice) and notice is none {
    has_contents(library, above + [line], inside + rest)
      and has_due_notices(library, above + [line])
  }

  claim if is_answer(library, above, line, inside, notice) and notice is not none {
    has_contents(library, above + [line] + inside, rest)
      and has_due_notices(library, above + [line] + inside)
  }

  level_of_run(inside, rest, line.depth + 1)
  level_is_kept(above + [line], inside, rest, 0)
  prove every at in 0..above.size {
    level(above[at + 1..] + [line] + (inside + rest), above[at].depth + 1)
      == level(above[at + 1..] + ([line] + rest), above[at].depth + 1)
  } by {
    // The new lines are too deep to be directly inside any earlier embed.
    level_is_kept(above[at + 1..] + [line], inside, rest, above[at].depth + 1)
  }
}
