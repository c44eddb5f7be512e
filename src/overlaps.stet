// Decides between mentions that overlap.
import ./prose { Span }

// `length` is the name's, in characters, which doesn't depend on how it was typed in the text.
pub data Candidate { span: Span, name: Text, length: Size }

spec fn overlap(a: Candidate, b: Candidate) -> Bool {
  a.span.start < b.span.end and b.span.start < a.span.end
}

// Keeps the longest candidate, then the longest that doesn't overlap it, and so on. Of two that are
// as long, the one that's given first wins.
pub fn keep_longest(candidates: [Candidate], text_size: Size) -> List<Candidate> {
  require every each in candidates { each.span.start < each.span.end <= text_size }
  claim every kept in result { candidates.has(kept) }

  // No word is part of two mentions.
  claim every i in 0..result.size, j in 0..i { not overlap(result[i], result[j]) }

  // A candidate is dropped only for one that overlaps it and is at least as long.
  claim every each in candidates {
    any kept in result { overlap(kept, each) and kept.length >= each.length }
  }

  var winners = List<Candidate>(), is_taken = List.filled(text_size, false)
  for candidate in candidates.sorted_by(each => -each.length) {
    if is_taken[candidate.span.start..candidate.span.end].has(true) { continue }
    for at in candidate.span.start..candidate.span.end { is_taken[at] = true }
    winners.push(candidate)
  }

  winners
}
