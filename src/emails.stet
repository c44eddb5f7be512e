// Says where e-mail addresses are.

// Says that `text[start..end]` is an address with its @ at `sign`. That's a run of ASCII letters,
// digits and . _ % + -, then @, then two or more runs of letters, digits and hyphens, joined by dots.
spec fn is_address(text: [u8], start: Int, sign: Int, end: Int) -> Bool {
  0 <= start < sign < end <= text.size
    and (every at in start..sign {
      text[at] is 'a'..='z' | 'A'..='Z' | '0'..='9' | '.' | '_' | '%' | '+' | '-'
    })
    and text[sign] == '@'
    and (every at in sign + 1..end { text[at] is 'a'..='z' | 'A'..='Z' | '0'..='9' | '-' | '.' })
    and (any at in sign + 1..end { text[at] == '.' })
    and every at in sign + 1..end {
      if text[at] == '.' { sign + 1 < at < end - 1 and text[at + 1] != '.' }
    }
}

// Says that some address has bytes on both sides of this offset.
pub spec fn is_inside(text: [u8], offset: Int) -> Bool {
  any start in 0..offset, sign in 0..text.size, end in offset + 1..=text.size {
    is_address(text, start, sign, end)
  }
}
