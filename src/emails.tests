import ./mentions { Vocabulary }
import ./prose { Prose }
import ./samples { backlinks_of, mentioned, prices }
import ./words

const mail = """
  Write to support@example.org.

  Try ann+x@example.org or ann-marie@example.org.

  Or bob@support-desk.example.org.

  Ask @Ann today.

  Ann (ann@example.org) knows.
  """

test "part of an e-mail address is no mention" {
  expect backlinks_of([("Support.md", ""), ("Ann.md", ""), ("Mail.md", mail)]) == ([], [])
  expect backlinks_of([("Ann.md", ""), ("Support.md", ""), ("Mail.md", mail)])
    == ([], ["Ask @Ann today.", "Ann (ann@example.org) knows."])
}

test "a whole e-mail address may be a nickname" {
  desk = ("Desk.md", "---\nalias: support@example.org\n---")
  support = ("Support.md", "")
  expect backlinks_of([desk, support, ("Ann.md", ""), ("Mail.md", mail)])
    == ([], ["Write to support@example.org."])
  expect backlinks_of([support, desk, ("Ann.md", ""), ("Mail.md", mail)]) == ([], [])
}

test "a name that ends inside an e-mail address doesn't beat a shorter one" {
  expect mentioned(["Ask Ann", "Ask"], "Ask ann@example.org") == ["Ask"]
}

test "an e-mail address is mentioned whatever its parts are, unless it's in a URL" (
  is_www: [Bool; 4],
) {
  parts = is_www.map(each => if each { "www" } else { "ann" })
  email = "{parts[0]}.{parts[1]}@{parts[2]}.{parts[3]}.org"
  for (before, after) in [("", " "), ("\"", "\" "), ("**", "**,"), ("<", ">"), ("[", "];")] {
    written = "{before}{email}{after}"
    expect mentioned([email, "Cat"], "{written}{written}Cat") == [email, email, "Cat"]
  }

  for url in ["https://", "https://x.example/?to=", "www.x.example/"] {
    expect mentioned([email, "Cat"], "{url}{email}/cat").is_empty()
  }
}

fn is_run(text: Str, marks: Str) -> Bool {
  text.size > 0 and text.bytes.all(byte => byte.is_letter() or byte.is_digit() or marks.has(byte))
}

// A plain version, which asks of every stretch around the offset whether it's an e-mail address.
fn cuts_email(text: Str, offset: Size) -> Bool {
  any start in 0..offset, end in offset + 1..=text.size {
    text.slice(start, end)?.cut('@') is some((mailbox, some(domain)))
      and is_run(mailbox, "._%+-")
      and domain.has('.')
      and domain.split('.').all(label => is_run(label, "-"))
  }
}

const email_parts: List<Text> = [
  "Ann", "b2", "x.org", ".", "_", "%", "+", "-", "@", "'s", ",", "é", "ß", "東",
]

fn email_side(choices: [u8]) -> Text {
  choices.first_items(4).map(choice => email_parts[choice % email_parts.size]).join("")
}

test "whole words are a mention just when neither end is inside an e-mail address" (
  left: List<u8>,
  right: List<u8>,
) {
  for middle in ["@", "@x", "@x.org", "a@x.org"] {
    text = email_side(left) + middle + email_side(right)
    pieces = words.split(text)
    for index, first in pieces {
      for last in pieces[index..] {
        name = text[first.start..last.end]
        if not words.has_word(name) { continue }
        span = Span { start: first.start, end: last.end }
        found = Vocabulary.new([name]).find(Prose { text })
        if cuts_email(text, span.start) or cuts_email(text, span.end) {
          expect found.all(each => each.span != span)
        } else {
          // A name that repeats itself may be found a little earlier.
          expect found.any(each => each.span.overlaps(span))
        }
      }
    }
  }
}

test "a long run of @ signs or of an address's marks isn't read again for each" {
  expect mentioned(["Cat"], "{each("a@", "a-", "a@b.").repeat(100_000)}x@y.z cat") == ["cat"]
}

test "an e-mail address that has www. in it may be a nickname" {
  desk = ("Desk.md", "---\nalias: ann@www.example.org\n---")
  expect backlinks_of([desk, ("Ann.md", "Hello."), ("Prices.md", prices)])
    == ([], ["See ann@www.example.org now.", "Desk has them."])
}
