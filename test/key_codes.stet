// What a terminal sends for each key, for these scripts and for the tests in src/. Enter and Tab
// are just "\r" and "\t".

pub const up = "\x1b[A"
pub const down = "\x1b[B"
pub const page_up = "\x1b[5~"
pub const page_down = "\x1b[6~"
pub const home = "\x1b[H"
pub const end = "\x1b[F"
pub const escape = "\x1b"
pub const backspace = "\x7f"
pub const ctrl_c = "\x03"

// Ctrl-U, which empties the filter or the search's query.
pub const clear = "\x15"
