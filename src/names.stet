// How titles, nicknames, headings and tags are compared.
import unicode

// Two names are the same if their keys are. Case, spacing, the shape of an apostrophe and how an
// accent was typed don't count, but the accent itself does.
pub fn key(name: Str) -> Text {
  unicode.name_key(unicode.words(name).join(" ")).replace("’", "'")
}

// Counts a name's characters. Its key may have more, since that spells ß as ss.
pub fn length(name: Str) -> Size { unicode.nfc(unicode.words(name).join(" ")).char_count() }

expect length(" Maße\u{301}  b") == 6
expect key(" On \t Call ") == "on call"
expect key("CAFE\u{301}") == key("café") and key("café") != key("cafe")
expect key("Ann’s") == key("ann's")
