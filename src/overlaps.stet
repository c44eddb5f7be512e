// Decides between mentions that overlap.
import ./spans { Span }

// `length` is the name's, in characters, which doesn't depend on how it was typed in the text.
pub data Candidate { span: Span, name: Text, length: Size }

spec fn overlap(a: Candidate, b: Candidate) -> Bool {
  a.span.start < b.span.end and b.span.start < a.span.end
}

spec fn covers(candidate: Candidate, at: Int) -> Bool {
  candidate.span.start <= at < candidate.span.end
}

// Keeps the longest candidate, then the longest that doesn't overlap it, and so on. Of two that are
// as long, the one that's given first wins.
pub fn keep_longest(candidates: [Candidate], text_size: Size) -> List<Candidate> {
  require every each in candidates { each.span.start < each.span.end <= text_size }
  claim every kept in result { candidates.has(kept) }

  // No word is part of two mentions.
  claim every i in 0..result.size, j in 0..i { not overlap(result[i], result[j]) }

  // A candidate is dropped only for one that overlaps it and is at least as long.
  claim every each in candidates {
    any kept in result { overlap(kept, each) and kept.length >= each.length }
  }

  longest_first = candidates.sorted_by(each => -each.length)
  var winners = List<Candidate>(), is_taken = List.filled(text_size, false)
  for index, candidate in longest_first {
    invariant every kept in winners {
      candidates.has(kept) and kept.span.start < kept.span.end <= text_size
    }

    invariant every kept in winners, at in 0..text_size {
      if covers(kept, at) { is_taken[at] }
    }

    invariant every at in 0..text_size {
      if is_taken[at] {
        any kept in winners { covers(kept, at) }
      }
    }

    invariant every kept in winners, next in index..longest_first.size {
      kept.length >= longest_first[next].length
    }

    invariant every done in 0..index {
      any kept in winners {
        overlap(kept, longest_first[done]) and kept.length >= longest_first[done].length
      }
    }

    if not is_free(is_taken, candidate.span) { continue }
    prove every kept in winners { not overlap(kept, candidate) } by {
      prove if overlap(kept, candidate) { is_taken[max(kept.span.start, candidate.span.start)] }
    }

    occupy(edit is_taken, candidate.span)
    winners.push(candidate)
  }

  winners
}

pub fn is_free(is_taken: [Bool], span: Span) -> Bool {
  require span.end <= is_taken.size
  claim result == every at in span.start..span.end { not is_taken[at] }

  for at in span.start..span.end {
    if is_taken[at] { return false }
  }

  true
}

pub fn occupy(edit is_taken: List<Bool>, span: Span) {
  require span.end <= is_taken.size
  claim is_taken.size == (old is_taken).size
  claim every at in 0..is_taken.size {
    is_taken[at] == ((old is_taken)[at] or span.start <= at < span.end)
  }

  for at in span.start..span.end { is_taken[at] = true }
}
