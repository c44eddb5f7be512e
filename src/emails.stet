// Says where e-mail addresses are.
import ./spans { Span }

const mailbox_bytes =
  ascii_set_where(c => c is 'a'..='z' | 'A'..='Z' | '0'..='9' | '.' | '_' | '%' | '+' | '-')

const label_bytes = ascii_set_where(c => c is 'a'..='z' | 'A'..='Z' | '0'..='9' | '-')

// Says that `text[start..end]` is an address with its @ at `sign`. That's a run of ASCII letters,
// digits and . _ % + -, then @, then two or more runs of letters, digits and hyphens, joined by
// dots.
spec fn is_address(text: [u8], start: Int, sign: Int, end: Int) -> Bool {
  0 <= start < sign < end <= text.size
    and (every at in start..sign {
      text[at] is 'a'..='z' | 'A'..='Z' | '0'..='9' | '.' | '_' | '%' | '+' | '-'
    })
    and text[sign] == '@'
    and (every at in sign + 1..end { text[at] is 'a'..='z' | 'A'..='Z' | '0'..='9' | '-' | '.' })
    and (any at in sign + 1..end { text[at] == '.' })
    and every at in sign + 1..end {
      if text[at] == '.' { sign + 1 < at < end - 1 and text[at + 1] != '.' }
    }
}

// Says that some address has bytes on both sides of this offset.
pub spec fn is_inside(text: [u8], offset: Int) -> Bool {
  any start in 0..offset, sign in 0..text.size, end in offset + 1..=text.size {
    is_address(text, start, sign, end)
  }
}

// Says of each offset, up to and including the text's size, whether it's inside an address.
pub fn insides(text: [u8]) -> List<Bool> {
  claim result.size == text.size + 1
  claim every offset in 0..=text.size { result[offset] == is_inside(text, offset) }

  var found = List.filled(text.size + 1, false)
  for sign in 0..text.size {
    invariant every start in 0..text.size, done in 0..sign, end in 0..=text.size {
      if is_address(text, start, done, end) {
        every offset in start + 1..end { found[offset] }
      }
    }

    address = longest_at(text, sign) else continue
    for offset in address.start + 1..address.end { found[offset] = true }
  }

  found
}

// Returns the longest address whose @ is at `sign`.
fn longest_at(text: [u8], sign: Size) -> Span? {
  claim if result is some(span) { is_address(text, span.start, sign, span.end) }
  claim every start in 0..sign, end in 0..=text.size {
    if is_address(text, start, sign, end) {
      result is some(span) and span.start <= start and end <= span.end
    }
  }

  if text[sign] != '@' { return none }
  var start = sign, end = sign + 1
  while start > 0 and mailbox_bytes.has(text[start - 1]) { start -= 1 }
  while is_label_at(text, end) or joins_labels(text, end) { end += 1 }
  if start < sign and text[sign + 1..end].has('.') { Span { start, end } } else { none }
}

fn is_label_at(text: [u8], at: Int) -> Bool { text.get(at) is some(byte) and label_bytes.has(byte) }

fn joins_labels(text: [u8], at: Int) -> Bool {
  text.get(at) == '.' and is_label_at(text, at - 1) and is_label_at(text, at + 1)
}
