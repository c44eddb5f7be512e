// Lemmas for `fill`'s claims about what's inside each embed.
part of page

proof fn level_of_run(run: [Line], rest: [Line], depth: Int) {
  require every each in run { each.depth == depth }
  require rest.is_empty() or rest[0].depth < depth
  claim level(run + rest, depth) == run

  if not run.is_empty() { level_of_run(run[1..], rest, depth) }
}

proof fn level_skips(deeper: [Line], rest: [Line], depth: Int) {
  require every each in deeper { each.depth > depth }
  claim level(deeper + rest, depth) == level(rest, depth)

  if not deeper.is_empty() { level_skips(deeper[1..], rest, depth) }
}

// Putting lines inside the last one changes no level that starts above them.
proof fn level_is_kept(above: [Line], inside: [Line], rest: [Line], depth: Int) {
  require not above.is_empty()
  require every each in inside { each.depth > above[above.size - 1].depth }
  claim level(above + (inside + rest), depth) == level(above + rest, depth)

  if above.size > 1 {
    level_is_kept(above[1..], inside, rest, depth)
  } else if above[0].depth >= depth {
    level_skips(inside, rest, depth)
  }
}

// One turn of `fill`'s loop, which adds `line` to the page and puts `inside` straight after it.
proof fn next_line(
  library: Library,
  above: [Line],
  line: Line,
  inside: [Line],
  rest: [Line],
  notice: Notice?,
) {
  require has_contents(library, above, [line] + rest), line.content is not :notice(_)
  require every each in inside { each.depth == line.depth + 1 }
  require rest.is_empty() or rest[0].depth <= line.depth
  require is_content(library, line, notice, inside)
  claim level(above + [line] + inside + rest, 0) == level(above + [line] + rest, 0)
  claim if notice is none { has_contents(library, above + [line], inside + rest) }
  claim if inside is [only] and only.content is :notice(given) and notice == given {
    has_contents(library, above + [line] + inside, rest)
  }

  level_of_run(inside, rest, line.depth + 1)
  level_is_kept(above + [line], inside, rest, 0)
  prove every at in 0..above.size {
    level(above[at + 1..] + [line] + (inside + rest), above[at].depth + 1)
      == level(above[at + 1..] + ([line] + rest), above[at].depth + 1)
  } by {
    level_is_kept(above[at + 1..] + [line], inside, rest, above[at].depth + 1)
  }
}
